import server/scenarios
import ./scene { blend, declassify, fill, log_in, new_winery, with_server }

with scenarios

test "the report lists the names best first, with all that stands in the way of each" {
  with_server(() => {
    (hand, owner) = (new_winery(), log_in("owner"))
    _ = owner.put(
      "/names/vigna",
      `{"rank":1,"plots":["alta"],"liters_per_hectare":5000,"min_vintage_percent":85,`
        + `"blend":[{"varieties":["sangiovese"],"min_percent":90}]}`,
    )
    expect hand.get("/tanks/a/names").json_at("names.0.obstacles") == `[{"kind":"empty"}]`
    expect hand.get("/tanks/c/names").status() == 404

    fill(hand, "a", "alta", 200)
    expect hand.get("/tanks/a/names").json_at("names.1.qualifies") == "true"

    fill(hand, "b", "bassa", 100, vintage: 2025)
    _ = declassify(owner, "b", "rosso")
    _ = blend(hand, "b", "a", 100)
    report = hand.get("/tanks/a/names")
    expect report.text_at("names.2.name") == "rosso"
    expect report.json_at("names.2.qualifies") == "true"
    expect report.json_at("names.1.qualifies") == "false"
    expect report.json_at("names.1.obstacles")
      == `[{"kind":"moved_down"},{"kind":"outside_plots","plots":["bassa"]},`
        + `{"kind":"blend","rule":{"varieties":["sangiovese"],"min_percent":90.00,`
        + `"max_percent":100.00},"percent":66.67},`
        + `{"kind":"mixed_vintages","main_vintage_percent":66.67}]`
  })
}

test "the report counts the whole bottles that each name allows" {
  with_server(() => {
    hand = new_winery()
    fill(hand, "a", "alta", 7_000)
    expect hand.get("/tanks/a/names").json_at("names")
      == `[{"name":"riserva","rank":1,"qualifies":true,"obstacles":[],"bottles":7200,`
        + `"limited_by":{"plot":"alta","vintage":2026}},`
        + `{"name":"rosso","rank":2,"qualifies":true,"obstacles":[],"bottles":9333}]`
    expect hand.get("/tanks/a/names?bottle_ml=1500").int_at("names.0.bottles") == 3_600
    expect hand.get("/tanks/a/names?bottle_ml=0").status() == 400

    fill(hand, "a", "bassa", 1)
    expect hand.get("/tanks/a/names").int_at("names.0.bottles") == 0
  })
}
