import tasks
import server/scenarios
import ./scene {
  bottle, crop, harvest, log_in, montalcino_winery, offered, press, press_crop, refusal, set_name,
  set_plot, void_harvest, with_server, declassify, lose, rosso_terms, toscana_terms, void_record,
}

with scenarios

test "the owner enters a name, and may change all of it" {
  with_server(() => {
    owner = log_in("owner")
    _ = set_plot(owner, "alta", "sangiovese", "1")
    terms = `{"rank":1,"plots":["alta"],"liters_per_hectare":5400,`
      + `"vintage_limits":[{"vintage":2026,"liters_per_hectare":4900}],`
      + `"blend":[{"varieties":["sangiovese"],"min_percent":85.00,"max_percent":100.00}],`
      + `"min_vintage_percent":85.00}`
    expect owner.put("/names/riserva", terms).status() == 200
    expect owner.get("/names").json_at("items.0") == `{"id":"riserva",` + terms[1..]

    lifted = `{"rank":1,"plots":[],"liters_per_hectare":null}`
    unlimited = set_name(owner, "riserva", lifted, confirm: true)
    expect unlimited.json_at("liters_per_hectare") == "null"
    reranked = owner.put("/names/riserva", `{"rank":2,"plots":[],"liters_per_hectare":null}`)
    expect reranked.int_at("rank") == 2
  })
}

test "a name whose terms are unclear is refused" {
  with_server(() => {
    owner = log_in("owner")
    limit = `{"vintage":2026,"liters_per_hectare":1}`
    for (terms, field) in [
      (`"blend":[]`, "liters_per_hectare"),
      (`"liters_per_hectare":-1`, "liters_per_hectare"),
      (`"liters_per_hectare":1,"vintage_limits":[` + "{limit},{limit}]", "vintage_limits"),
      (`"liters_per_hectare":1,"blend":[{"varieties":[]}]`, "blend[0].varieties"),
      (
        `"liters_per_hectare":1,"blend":[{"varieties":["a"],"min_percent":2,"max_percent":1}]`,
        "blend[0]",
      ),
    ] {
      expect owner.put("/names/a", `{"rank":1,"plots":[],` + terms + "}").text_at("field") == field
    }

    stray = owner.put("/names/a", `{"rank":1,"plots":["nowhere"],"liters_per_hectare":1}`)
    expect stray.text_at("error") == "unknown_plot"
    expect owner.get("/names").int_at("items.size") == 0
  })
}

// `more` is any further fields, each after a comma.
fn chianti(more: Str = "") -> Text {
  `{"rank":2,"plots":["alta","bassa"],"liters_per_hectare":null` + more + "}"
}

// A `blend` field, which allows each of these varieties at most its percentage.
fn at_most(limits: [(Str, Int)]) -> Text {
  rules = limits.map(((variety, percent)) => {
    "\{\"varieties\":[\"{variety}\"],\"max_percent\":{percent}}"
  })

  ",\"blend\":[{rules.join(",")}]"
}

fn brunello(liters_per_hectare: Str, more: Str = "") -> Text {
  `{"rank":1,"plots":["alta","colle"],"liters_per_hectare":` + liters_per_hectare + more + "}"
}

const all_sangiovese = `,"blend":[{"varieties":["sangiovese"],"min_percent":100}]`

test "a slip doesn't lift a blend or vintage requirement, unless it's confirmed" {
  with_server(() => {
    (hand, owner) = (montalcino_winery(), log_in("owner"))
    misspelled = set_name(owner, "chianti", chianti(at_most([("merlo", 10)])))
    expect refusal(misspelled) == "409 loose_terms" and misspelled.contains("No plot grows merlo.")
    expect not owner.get("/names").contains("chianti")
    expect set_name(owner, "chianti", chianti(at_most([("merlot", 10)]))).status() == 200

    _ = press_crop(hand, "t1", "bassa", 3_000)
    for terms in [chianti(), chianti(at_most([("merlot", 20)]))] {
      expect refusal(set_name(owner, "chianti", terms)) == "409 loose_terms"
      expect offered(hand, "t1", "chianti") == 0
    }

    expect set_name(owner, "chianti", chianti(at_most([("merlot", 5)]))).status() == 200

    both = chianti(at_most([("merlot", 5), ("cabernet", 5)]))
    expect refusal(set_name(owner, "chianti", both)) == "409 loose_terms"
    expect set_name(hand, "chianti", both, confirm: true).status() == 403
    expect set_name(owner, "chianti", both, confirm: true).status() == 200

    reordered = at_most([("cabernet", 5), ("merlot", 5)])
    for more in [reordered, reordered + `,"min_vintage_percent":85`] {
      expect set_name(owner, "chianti", chianti(more)).status() == 200
    }

    expect refusal(set_name(owner, "chianti", chianti(reordered))) == "409 loose_terms"
  })
}

test "a harvested vintage's limit isn't raised, unless that's confirmed" {
  with_server(() => {
    (hand, owner) = (montalcino_winery(), log_in("owner"))
    _ = press(hand, "t1", "7000", crop(hand, "alta", 2025))
    _ = bottle(hand, "t1", "brunello", 7_200)
    for confirm in [false, true] {
      expect refusal(set_name(owner, "brunello", brunello("5000"), confirm))
        == "409 already_bottled"
    }

    refused = set_name(owner, "brunello", brunello("6300"))
    expect refusal(refused) == "409 loose_terms"
    expect refused.contains("sangiovese") and refused.contains("2025")

    kept = all_sangiovese + `,"vintage_limits":[{"vintage":2025,"liters_per_hectare":5400}]`
    expect set_name(owner, "brunello", brunello("6300", kept)).status() == 200
    expect offered(hand, "t1", "brunello") == 0

    raised = brunello("6300", all_sangiovese)
    expect refusal(set_name(owner, "brunello", raised)) == "409 loose_terms"
    expect set_name(owner, "brunello", raised, confirm: true).status() == 200
    expect offered(hand, "t1", "brunello") == 1_200
  })
}

test "a refusal gives each way in which the terms are loose, and any plot's harvest counts" {
  with_server(() => {
    (hand, owner) = (montalcino_winery(), log_in("owner"))
    strict = brunello("5400", all_sangiovese + `,"min_vintage_percent":85`)
    expect set_name(owner, "brunello", strict).status() == 200
    id = harvest(hand, "bassa", 2024, 1).text_at("id")

    loose = brunello("null", at_most([("merlo", 10)]))
    expect set_name(owner, "brunello", loose).text_at("message")
      == "No plot grows merlo. A blend requirement on sangiovese would be dropped or widened. "
        + "The min_vintage_percent would go down from 85.00 to 0.00. "
        + "The yield limit of 2024, which has a harvest, would be raised or removed. "
        + "Confirm to set these terms anyway."

    expect void_harvest(owner, id).status() == 200
    expect set_name(owner, "brunello", strict.replace("5400", "null")).status() == 200
  })
}

test "a blend requirement is kept only by one on the same set of varieties, as strict at both ends" {
  (rules, is_kept) = each(
    (`{"varieties":["sangiovese","merlot","merlot"],"min_percent":20,"max_percent":80}`, true),
    (`{"varieties":["merlot","sangiovese"],"min_percent":20.01,"max_percent":79.99}`, true),
    (`{"varieties":["merlot","sangiovese"],"min_percent":19.99,"max_percent":70}`, false),
    (`{"varieties":["merlot","sangiovese"],"min_percent":30,"max_percent":80.01}`, false),
    (`{"varieties":["merlot"],"min_percent":20,"max_percent":80}`, false),
    (
      `{"varieties":["merlot","sangiovese"],"min_percent":20},{"varieties":["merlot","sangiovese"],"max_percent":80}`,
      false,
    ),
  )
  with_server(() => {
    _ = montalcino_winery()
    owner = log_in("owner")
    first = `,"blend":[{"varieties":["merlot","sangiovese"],"min_percent":20,"max_percent":80}]`
    expect set_name(owner, "chianti", chianti(first)).status() == 200
    expect refusal(set_name(owner, "chianti", chianti(",\"blend\":[{rules}]")))
      == if is_kept { "accepted" } else { "409 loose_terms" }
  })
}

test "a mistyped rank is mended, unless the name is in use or wine would get it back" {
  with_server(() => {
    (hand, owner) = (montalcino_winery(), log_in("owner"))
    expect set_name(owner, "rosso", rosso_terms(rank: 30)).status() == 200
    _ = press_crop(hand, "t1", "alta", 7_000)
    _ = declassify(owner, "t1", "toscana")
    bottling = bottle(hand, "t1", "rosso", 100).text_at("id")
    expect refusal(set_name(owner, "rosso", rosso_terms(rank: 3))) == "409 rank_is_fixed"

    expect void_record(owner, bottling).status() == 200
    expect set_name(owner, "rosso", rosso_terms(rank: 3)).status() == 200
    expect offered(hand, "t1", "rosso") == 0
    expect set_name(owner, "rosso", rosso_terms(rank: 4)).status() == 200

    // A void could bring the wine back after it's lost.
    for is_lost in [false, true] {
      if is_lost { expect lose(hand, "t1", 7_000).status() == 201 }
      for (name, terms) in [
        ("rosso"[..], rosso_terms(rank: 5)),
        ("rosso", rosso_terms(rank: 30)),
        ("toscana", toscana_terms(rank: 4)),
      ] {
        for confirm in [false, true] {
          expect refusal(set_name(owner, name, terms, confirm)) == "409 rank_is_fixed"
        }
      }
    }
  })
}

test "a name that's added after a declassification doesn't move down to that wine either" {
  with_server(() => {
    (hand, owner) = (montalcino_winery(), log_in("owner"))
    _ = press_crop(hand, "t1", "alta", 7_000)
    _ = declassify(owner, "t1", "rosso")
    expect set_name(owner, "vigna", toscana_terms(rank: 2)).status() == 200
    expect refusal(set_name(owner, "vigna", toscana_terms(rank: 3))) == "409 rank_is_fixed"

    // The wine never lost toscana, which may go anywhere, but can't come back once it's above it.
    for rank in [9, 3, 4, 2] {
      expect set_name(owner, "toscana", toscana_terms(rank)).status() == 200
    }

    expect refusal(set_name(owner, "toscana", toscana_terms(rank: 5))) == "409 rank_is_fixed"
  })
}

test "when a rank is mended just as moved-down wine takes that name, only one of the two happens" {
  with_server(() => {
    (hand, owner) = (montalcino_winery(), log_in("owner"))
    expect set_name(owner, "rosso", rosso_terms(rank: 30)).status() == 200
    _ = press_crop(hand, "t1", "alta", 750)
    _ = declassify(owner, "t1", "toscana")
    outcomes = simulate(only: [], () => tasks.map_index(2, i => {
      refusal(
        if i == 0 {
          bottle(hand, "t1", "rosso", 1)
        } else {
          set_name(owner, "rosso", rosso_terms(rank: 3))
        }
      )
    }))

    expect outcomes == ["accepted", "409 rank_is_fixed"]
      or outcomes == ["409 moved_down", "accepted"]
  })
}

test "a name with several faults is refused for the first of them, and stays as it was" {
  with_server(() => {
    (hand, owner) = (montalcino_winery(), log_in("owner"))
    _ = press_crop(hand, "t1", "alta", 5_400)
    expect bottle(hand, "t1", "brunello", 7_200).status() == 201
    listed = owner.get("/names").body

    for (terms, expected) in [
      (
        `{"rank":2,"plots":["alta","colle","nowhere"],"liters_per_hectare":5000}`,
        "422 unknown_plot",
      ),
      (`{"rank":2,"plots":["alta","colle"],"liters_per_hectare":5000}`, "409 rank_is_fixed"),
      (brunello("5000"), "409 already_bottled"),
      (brunello("5400"), "409 loose_terms"),
    ] {
      expect refusal(set_name(owner, "brunello", terms)) == expected
      expect owner.get("/names").body == listed
    }
  })
}
