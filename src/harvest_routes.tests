import server/scenarios
import ./scene { harvest, hire, log_in, set_plot, with_server }

with scenarios

test "a hand records harvests, which are listed newest first" {
  with_server(() => {
    _ = set_plot(log_in("owner"), "alta", "sangiovese", "1")
    hand = hire("gino")
    expect harvest(hand, "alta", 2025, 700).status() == 201
    expect harvest(hand, "alta", 2026, 800).status() == 201

    listed = hand.get("/harvests")
    expect listed.int_at("items.size") == 2 and listed.int_at("items.0.unpressed_kilograms") == 800
    expect listed.text_at("items.0.recorded_by") == "gino"
  })
}

test "a harvest needs a plot, some grapes and a vintage that has begun" {
  with_server(() => {
    owner = log_in("owner")
    _ = set_plot(owner, "alta", "sangiovese", "1")
    expect harvest(owner, "bassa", 2026, 1).text_at("error") == "unknown_plot"
    expect harvest(owner, "alta", 2026, 0).text_at("field") == "kilograms"

    // A scene begins in 2027.
    expect harvest(owner, "alta", 2027, 1).status() == 201
    expect harvest(owner, "alta", 2028, 1).text_at("error") == "future_vintage"
  })
}
