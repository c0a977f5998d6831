import server/scenarios { TestClient }
import ./scene { add_tank, harvest, hire, log_in, press, set_plot, with_server }

with scenarios

// Returns a hand in a winery that has the plots alta and bassa, and the empty tanks a and b.
fn new_winery() -> TestClient {
  (owner, hand) = (log_in("owner"), hire("gino"))
  _ = set_plot(owner, "alta", "sangiovese", "1")
  _ = set_plot(owner, "bassa", "merlot", "1")
  for tank in ["a", "b"] { expect add_tank(hand, tank).status() == 201 }
  hand
}

test "a pressing is shared among its plots by the weight of their grapes" {
  with_server(() => {
    hand = new_winery()
    alta = harvest(hand, "alta", 2026, 1_000).text_at("id")
    bassa = harvest(hand, "bassa", 2026, 250).text_at("id")
    pressed = press(hand, "a", "700", [(bassa, 250), (alta, 750)])
    expect pressed.text_at("kind") == "pressing" and pressed.text_at("recorded_by") == "gino"
    expect hand.get("/records").json_at("items.0") == pressed.body
    expect hand.get("/tanks/a").json_at("lots")
      == `[{"plot":"alta","vintage":2026,"liters":525.000000},`
        + `{"plot":"bassa","vintage":2026,"liters":175.000000}]`
    expect hand.get("/harvests").int_at("items.1.unpressed_kilograms") == 250
  })
}

test "grapes are pressed only once, and a refused pressing changes nothing" {
  with_server(() => {
    hand = new_winery()
    id = harvest(hand, "alta", 2026, 100).text_at("id")
    expect press(hand, "a", "70", [(id, 60), (id, 41)]).text_at("error") == "not_enough_grapes"
    expect press(hand, "a", "100.000001", [(id, 100)]).text_at("error") == "too_much_wine"
    expect press(hand, "a", "1", []).text_at("error") == "too_much_wine"
    expect press(hand, "a", "0", [(id, 100)]).text_at("field") == "liters"
    expect press(hand, "c", "70", [(id, 100)]).text_at("error") == "unknown_tank"
    expect press(hand, "a", "70", [("other", 100)]).text_at("error") == "unknown_harvest"
    expect hand.get("/records").int_at("items.size") == 0

    expect press(hand, "a", "100", [(id, 60), (id, 40)]).status() == 201
    expect press(hand, "b", "1", [(id, 1)]).text_at("error") == "not_enough_grapes"
  })
}

test "adding a tank again doesn't empty it" {
  with_server(() => {
    hand = new_winery()
    _ = press(hand, "a", "70", [(harvest(hand, "alta", 2026, 100).text_at("id"), 100)])
    expect add_tank(hand, "a").text_at("error") == "taken"
    expect hand.get("/tanks").json_at("items.0.liters") == "70.000000"
  })
}
