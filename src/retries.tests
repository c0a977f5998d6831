// Writes that are sent again with their Idempotency-Key.
import server/scenarios { TestClient, anonymous }
import ./scene { contents, fill, hire, login_of, lose, new_winery, refusal, with_server }

with scenarios

fn with_key(client: TestClient, key: Str) -> TestClient {
  client.with_header("idempotency-key", key)
}

test "a key is for one request from one account, and a hand who's added again has a new account" {
  with_server(() => {
    (hand, owner) = new_winery()
    fill(hand, "t1", "alta", 100)
    expect lose(with_key(hand, "k"), "t1", 10).status() == 201
    expect refusal(lose(with_key(hand, "k"), "t1", 11)) == "409 key_reused"
    expect lose(with_key(owner, "k"), "t1", 10).status() == 201

    expect owner.delete("/hands/{owner.get("/hands").text_at("items.0.id")}").status() == 204
    expect lose(with_key(hire("gino"), "k"), "t1", 10).status() == 201
    expect contents(owner, "t1") == "rank 1: 70.000000 of alta"
  })
}

test "adding a hand or changing a password is done once, though its retry gets another reply" {
  with_server(() => {
    (hand, owner) = new_winery()
    expect with_key(owner, "k").post("/hands", login_of("pia")).status() == 201
    expect refusal(with_key(owner, "k").post("/hands", login_of("pia"))) == "409 already_done"
    expect owner.get("/hands").int_at("items.size") == 2

    passwords = `{"password":"gino password","new_password":"only gino knows"}`
    expect with_key(hand, "k").post("/password", passwords).status() == 200
    expect with_key(hand, "k").post("/password", passwords).status() == 401
    expect anonymous().post("/login", `{"name":"gino","password":"only gino knows"}`).status()
      == 200
  })
}
