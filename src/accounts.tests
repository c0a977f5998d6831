import server/scenarios { anonymous }
import ./scene { hire, login_of, set_plot, with_server }

with scenarios

test "a hand can't set plots or add hands, and is shut out once removed" {
  with_server(() => {
    (owner, hand) = (scene.log_in("owner"), hire("gino"))
    expect set_plot(hand, "alta", "merlot", "1").status() == 403
    expect hand.post("/hands", login_of("pia")).status() == 403
    expect hand.get("/plots").status() == 200

    hands = owner.get("/hands")
    expect hands.int_at("items.size") == 1 and hands.text_at("items.0.name") == "gino"
    expect owner.delete("/hands/{hands.text_at("items.0.id")}").status() == 204
    expect hand.get("/plots").status() == 401
    expect anonymous().post("/login", login_of("gino")).status() == 401
  })
}

test "the owner can't remove their own account" {
  with_server(() => {
    id = anonymous().post("/login", login_of("owner")).text_at("id")
    expect scene.log_in("owner").delete("/hands/{id}").status() == 403
  })
}

test "a hand replaces the password that the owner chose" {
  with_server(() => {
    hand = hire("gino")
    passwords = `{"password":"gino password","new_password":"only gino knows"}`
    renewed = anonymous().with_login(hand.post("/password", passwords))
    expect anonymous().post("/login", login_of("gino")).status() == 401
    expect hand.get("/plots").status() == 401

    expect renewed.post("/logout", "").status() == 204
    expect renewed.get("/plots").status() == 401
  })
}

fn restart_as(name: Str) {
  scenarios.start(["OWNER_NAME={name}", "OWNER_PASSWORD={name} password"])
}

test "a new owner shuts the old one out, and no later start undoes that" {
  with_server(() => {
    (hand, first) = (scene.brunello_winery(), scene.log_in("owner"))
    _ = scene.press(first, "t1", "7000", scene.crop(first, "alta", 2025))

    // An empty setting is the same as none.
    for i, name in ["second", "", "gino", "owner"] {
      restart_as(name)
      expect first.get("/tanks").status() == 401
      expect anonymous().post("/login", login_of("owner")).status() == 401
      expect set_plot(scene.log_in("second"), "new-{i}", "merlot", "1").status() == 200
      expect set_plot(hand, "other", "merlot", "1").status() == 403
      expect hand.get("/records").text_at("items.0.recorded_by") == "owner"
    }
  })
}
