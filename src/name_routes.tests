import server/scenarios
import ./scene { log_in, set_plot, with_server }

with scenarios

test "the owner enters a name, and may change all but its rank" {
  with_server(() => {
    owner = log_in("owner")
    _ = set_plot(owner, "alta", "sangiovese", "1")
    terms = `{"rank":1,"plots":["alta"],"liters_per_hectare":5400,`
      + `"vintage_limits":[{"vintage":2026,"liters_per_hectare":4900}],`
      + `"blend":[{"varieties":["sangiovese"],"min_percent":85.00,"max_percent":100.00}],`
      + `"min_vintage_percent":85.00}`
    expect owner.put("/names/riserva", terms).status() == 200
    expect owner.get("/names").json_at("items.0") == `{"id":"riserva",` + terms[1..]

    unlimited = owner.put("/names/riserva", `{"rank":1,"plots":[],"liters_per_hectare":null}`)
    expect unlimited.json_at("liters_per_hectare") == "null"
    reranked = owner.put("/names/riserva", `{"rank":2,"plots":[],"liters_per_hectare":null}`)
    expect reranked.text_at("error") == "rank_is_fixed"
  })
}

test "a name whose terms are unclear is refused" {
  with_server(() => {
    owner = log_in("owner")
    limit = `{"vintage":2026,"liters_per_hectare":1}`
    for (terms, field) in [
      (`"blend":[]`, "liters_per_hectare"),
      (`"liters_per_hectare":-1`, "liters_per_hectare"),
      (`"liters_per_hectare":1,"vintage_limits":[` + "{limit},{limit}]", "vintage_limits"),
      (`"liters_per_hectare":1,"blend":[{"varieties":[]}]`, "blend[0].varieties"),
      (
        `"liters_per_hectare":1,"blend":[{"varieties":["a"],"min_percent":2,"max_percent":1}]`,
        "blend[0]",
      ),
    ] {
      expect owner.put("/names/a", `{"rank":1,"plots":[],` + terms + "}").text_at("field") == field
    }

    stray = owner.put("/names/a", `{"rank":1,"plots":["nowhere"],"liters_per_hectare":1}`)
    expect stray.text_at("error") == "unknown_plot"
    expect owner.get("/names").int_at("items.size") == 0
  })
}
