import server/scenarios
import ./scene {
  blend, bottle, contents, crop, declassify, fill, lose, new_winery, offered, press, refusal,
  set_name, set_plot, with_server,
}
import ./terms { Terms, at_least }

with scenarios

test "the report lists the names best first, with all that stands in the way of each" {
  with_server(() => {
    (hand, owner) = new_winery()
    vigna = Terms {
      rank: 1,
      plots: ["alta"],
      liters_per_hectare: 5_000,
      blend: [at_least(90, "sangiovese")],
      min_vintage_percent: 85,
    }

    expect set_name(owner, "vigna", vigna).status() == 200
    expect hand.get("/tanks/t1/names").json_at("names.0.obstacles") == `[{"kind":"empty"}]`
    expect hand.get("/tanks/t9/names").status() == 404

    fill(hand, "t1", "alta", 200)
    expect hand.get("/tanks/t1/names").json_at("names.1.qualifies") == "true"

    fill(hand, "t2", "bassa", 100, vintage: 2025)
    _ = declassify(owner, "t2", "toscana")
    _ = blend(owner, "t2", "t1", 100, confirm: true)
    report = hand.get("/tanks/t1/names")
    expect report.text_at("names.3.name") == "toscana"
    expect report.json_at("names.3.qualifies") == "true"
    expect report.json_at("names.1.qualifies") == "false"
    expect report.json_at("names.1.obstacles")
      == `[{"kind":"moved_down"},{"kind":"outside_plots","plots":["bassa"]},`
        + `{"kind":"blend","rule":{"varieties":["sangiovese"],"min_percent":90.00,`
        + `"max_percent":100.00},"percent":66.67},`
        + `{"kind":"mixed_vintages","main_vintage_percent":66.67}]`
  })
}

test "the report counts the whole bottles that each name allows" {
  with_server(() => {
    (hand, _) = new_winery()
    fill(hand, "t1", "alta", 7_000)
    expect hand.get("/tanks/t1/names").json_at("names")
      == `[{"name":"brunello","rank":1,"qualifies":true,"obstacles":[],"bottles":7200,`
        + `"limited_by":{"plot":"alta","vintage":2026}},`
        + `{"name":"rosso","rank":3,"qualifies":true,"obstacles":[],"bottles":8400,`
        + `"limited_by":{"plot":"alta","vintage":2026}},`
        + `{"name":"toscana","rank":5,"qualifies":true,"obstacles":[],"bottles":9333}]`
    expect hand.get("/tanks/t1/names?bottle_ml=1500").int_at("names.0.bottles") == 3_600
    expect hand.get("/tanks/t1/names?bottle_ml=0").status() == 400

    fill(hand, "t1", "bassa", 1, confirm: true)
    expect hand.get("/tanks/t1/names").int_at("names.0.bottles") == 0
  })
}

test "a name's allowance shows what each plot has left in a vintage" {
  with_server(() => {
    (hand, _) = new_winery()
    fill(hand, "t1", "alta", 1_000)
    _ = bottle(hand, "t1", "brunello", 400)
    expect hand.get("/names/brunello/allowance?vintage=2026").json_at("plots")
      == `[{"plot":"alta","allowed":5400.000000,"bottled":300.000000,"left":5100.000000},`
        + `{"plot":"colle","allowed":5400.000000,"bottled":0.000000,"left":5400.000000}]`
    expect hand.get("/names/brunello/allowance?vintage=2025").json_at("plots.0.left")
      == "5400.000000"
    expect hand.get("/names/toscana/allowance?vintage=2026").json_at("plots.0")
      == `{"plot":"alta","allowed":null,"bottled":0.000000,"left":null}`
    expect hand.get("/names/other/allowance?vintage=2026").status() == 404
  })
}

test "the balance shows where each lot's liters are" {
  with_server(() => {
    (hand, _) = new_winery()
    fill(hand, "t2", "bassa", 300)
    fill(hand, "t1", "alta", 800)
    _ = blend(hand, "t2", "t1", 200, confirm: true)
    _ = lose(hand, "t1", 50)
    _ = bottle(hand, "t1", "toscana", 400)

    balance = hand.get("/balance")
    expect balance.json_at("total")
      == `{"pressed":1100.000000,"in_tanks":750.000000,"bottled":300.000000,"lost":50.000000}`
    expect balance.json_at("lots.1")
      == `{"plot":"bassa","vintage":2026,`
        + `"pressed":300.000000,"in_tanks":230.000000,"bottled":60.000000,"lost":10.000000}`
  })
}

test "two tanks of one lot are each offered all that's left of its allowance" {
  with_server(() => {
    (hand, _) = new_winery()
    for tank in ["t1", "t2"] { fill(hand, tank, "alta", 6_000) }
    for tank in ["t1", "t2"] { expect offers(hand, tank) == [7_200, 8_000, 8_000] }

    expect bottle(hand, "t1", "brunello", 7_200).status() == 201
    expect hand.get("/tanks/t2/names").json_at("names.0.qualifies") == "true"
    expect offers(hand, "t2") == [0, 8_000, 8_000]

    expect bottle(hand, "t2", "rosso", 8_000).status() == 201
    expect offers(hand, "t1") == [0, 400, 800]
  })
}

// Returns how many bottles a tank is offered of brunello, rosso and toscana.
fn offers(client: scenarios.TestClient, tank: Str) -> List<Int> {
  ["brunello", "rosso", "toscana"].map(name => offered(client, tank, name))
}

test "rounding a lot to a microliter can cost a bottle in a single run" {
  with_server(() => {
    (hand, owner) = new_winery()
    expect set_plot(owner, "colle", "sangiovese", "2").status() == 200
    grapes = crop(hand, "alta", 2026) + crop(hand, "colle", 2026, kilograms: 20_000)
    expect press(hand, "t1", "20000", grapes).status() == 201
    expect contents(hand, "t1") == "rank 1: 6666.666667 of alta, 13333.333333 of colle"

    expect offered(hand, "t1", "brunello") == 21_599
    expect refusal(bottle(hand, "t1", "brunello", 21_600)) == "409 over_allowance"
    expect bottle(hand, "t1", "brunello", 21_599).status() == 201
  })
}
