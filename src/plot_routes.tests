import server/scenarios { anonymous }
import ./scene {
  bottle, brunello_winery, crop, log_in, offered, press, refusal, set_plot, with_server,
}

with scenarios

test "the owner enters a plot" {
  with_server(() => {
    expect set_plot(log_in("owner"), "alta", "sangiovese", "1.25").body
      == `{"id":"alta","variety":"sangiovese","hectares":1.2500}`
    expect set_plot(anonymous(), "alta", "sangiovese", "9").status() == 401
  })
}

test "a plot needs some land, and has one spelling" {
  with_server(() => {
    owner = log_in("owner")
    for hectares in ["0", "-1", "0.00001", "100001"] {
      expect set_plot(owner, "alta", "merlot", hectares).text_at("field") == "hectares"
    }

    expect set_plot(owner, "alta", "Merlot", "1").text_at("field") == "variety"
    expect set_plot(owner, "Alta", "merlot", "1").status() == 404
  })
}

test "plots are listed a page at a time" {
  with_server(() => {
    owner = log_in("owner")
    for id in ["c", "a", "b"] { expect set_plot(owner, id, "merlot", "1").status() == 200 }

    first = owner.get("/plots?limit=2")
    expect first.int_at("items.size") == 2 and first.text_at("items.0.id") == "a"
    expect owner.get("/plots?from={first.text_at("next")}").body
      == `{"items":[{"id":"c","variety":"merlot","hectares":1.0000}],"next":null}`
  })
}

test "a harvested plot isn't resized or replanted under its wine, unless that's confirmed" {
  with_server(() => {
    (hand, owner) = (brunello_winery(), log_in("owner"))
    _ = press(hand, "t1", "7000", crop(hand, "alta", 2025))
    expect set_plot(owner, "alta", "sangiovese", "1").status() == 200

    for (variety, hectares) in [("sangiovese", "1.5"), ("merlot", "1")] {
      refused = set_plot(owner, "alta", variety, hectares)
      expect offered(hand, "t1", "brunello") == 7_200
      expect refusal(refused) == "409 plot_harvested"
      expect refused.text_at("message")
        == "Enter a replanted or resized plot as a new one, or confirm that you're correcting a typo."
    }

    expect set_plot(owner, "alta", "sangiovese", "1.1", confirm: true).status() == 200
    expect offered(hand, "t1", "brunello") == 7_920
    expect bottle(hand, "t1", "brunello", 7_920).status() == 201
    for confirm in [false, true] {
      expect refusal(set_plot(owner, "alta", "sangiovese", "1", confirm)) == "409 already_bottled"
    }
  })
}

test "a plot changes freely until its own first harvest, pressed or not" {
  with_server(() => {
    (hand, owner) = (brunello_winery(), log_in("owner"))
    _ = crop(hand, "alta", 2025)
    expect set_plot(owner, "bassa", "cabernet", "2").status() == 200

    _ = crop(hand, "bassa", 2025)
    expect set_plot(owner, "bassa", "cabernet", "2.0000").status() == 200
    expect refusal(set_plot(owner, "bassa", "cabernet", "1.9999")) == "409 plot_harvested"
    expect set_plot(hand, "bassa", "cabernet", "1.9999", confirm: true).status() == 403
  })
}
