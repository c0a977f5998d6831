import tasks
import server/scenarios
import ./scene {
  cellar_book, harvest, hire, log_in, new_winery, press, refusal, set_plot, void_harvest,
  with_server,
}

with scenarios

test "a hand records harvests, which are listed newest first" {
  with_server(() => {
    _ = set_plot(log_in("owner"), "alta", "sangiovese", "1")
    hand = hire("gino")
    expect harvest(hand, "alta", 2025, 700).status() == 201
    expect harvest(hand, "alta", 2026, 800).status() == 201

    listed = hand.get("/harvests")
    expect listed.int_at("items.size") == 2 and listed.int_at("items.0.unpressed_kilograms") == 800
    expect listed.text_at("items.0.recorded_by") == "gino"
  })
}

test "a harvest needs a plot, some grapes and a vintage that has begun" {
  with_server(() => {
    owner = log_in("owner")
    _ = set_plot(owner, "alta", "sangiovese", "1")
    expect harvest(owner, "bassa", 2026, 1).text_at("error") == "unknown_plot"
    expect harvest(owner, "alta", 2026, 0).text_at("field") == "kilograms"

    // A scene begins in 2027.
    expect harvest(owner, "alta", 2027, 1).status() == 201
    expect harvest(owner, "alta", 2028, 1).text_at("error") == "future_vintage"
  })
}

test "the owner voids a harvest, which keeps its place and its fields" {
  with_server(() => {
    (hand, owner) = new_winery()
    entered = harvest(hand, "bassa", 2026, 10_000)
    (id, newer) = (entered.text_at("id"), harvest(hand, "alta", 2026, 500))
    expect void_harvest(hand, id).status() == 403
    for reason in [" "[..], "x".repeat(2_001)] {
      expect void_harvest(owner, id, reason).text_at("field") == "reason"
    }

    for unknown in ["other", "Other"] {
      expect refusal(void_harvest(owner, unknown)) == "404 not_found"
    }

    voided = void_harvest(owner, id, "1,000, not 10,000")
    at = voided.json_at("voided.recorded_at")
    mark = `{"reason":"1,000, not 10,000","recorded_at":` + at + `,"recorded_by":"owner"}`
    expect voided.status() == 200
    expect voided.body == entered.body.trim_suffix("}") + `,"voided":` + mark + "}"
    expect refusal(void_harvest(owner, id)) == "409 voided"
    expect hand.get("/harvests").json_at("items") == "[{newer.body},{voided.body}]"
  })
}

test "a voided harvest isn't pressed, and a pressed one isn't voided" {
  with_server(() => {
    (hand, owner) = new_winery()
    pressed = harvest(hand, "bassa", 2026, 10_000).text_at("id")
    voided = harvest(hand, "bassa", 2026, 10_000).text_at("id")
    expect press(hand, "t1", "1", [(pressed, 1)]).status() == 201
    expect void_harvest(owner, voided).status() == 200
    book = cellar_book(hand)

    expect refusal(void_harvest(owner, pressed)) == "409 already_pressed"
    for kilograms in [1, 20_000] {
      expect refusal(press(hand, "t1", "1", [(voided, kilograms)])) == "409 voided"
      expect refusal(press(hand, "t1", "1", [(pressed, kilograms), (voided, 1)])) == "409 voided"
    }

    expect cellar_book(hand) == book
  })
}

test "a plot changes unconfirmed once all its harvests are voided" {
  with_server(() => {
    (hand, owner) = new_winery()
    ids = [2025, 2026].map(vintage => harvest(hand, "bassa", vintage, 100).text_at("id"))
    for id in ids {
      expect refusal(set_plot(owner, "bassa", "merlot", "2")) == "409 plot_harvested"
      expect void_harvest(owner, id).status() == 200
    }

    expect set_plot(owner, "bassa", "merlot", "2").status() == 200
  })
}

test "when a harvest is voided just as it's pressed, only one of the two happens" {
  with_server(() => {
    (hand, owner) = new_winery()
    id = harvest(hand, "alta", 2026, 100).text_at("id")
    outcomes = simulate(only: [], () => tasks.map_index(2, i => {
      refusal(if i == 0 { void_harvest(owner, id) } else { press(hand, "t1", "7", [(id, 10)]) })
    }))

    expect outcomes == ["accepted", "409 voided"] or outcomes == ["409 already_pressed", "accepted"]
  })
}
