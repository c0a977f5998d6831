import tasks
import server/scenarios
import ./scene {
  bottle, declassify, fill, harvest, log_in, lose, new_winery, offered, refusal, set_name, set_plot,
  void_harvest, void_record, with_server,
}
import ./terms { Rule, Terms, VintageLimit, at_most, brunello, chianti, rosso, toscana }

with scenarios

test "the owner enters a name, and may change all of it" {
  with_server(() => {
    owner = log_in("owner")
    _ = set_plot(owner, "alta", "sangiovese", "1")
    terms = `{"rank":1,"plots":["alta"],"liters_per_hectare":5400,`
      + `"vintage_limits":[{"vintage":2026,"liters_per_hectare":4900}],`
      + `"blend":[{"varieties":["sangiovese"],"min_percent":85.00,"max_percent":100.00}],`
      + `"min_vintage_percent":85.00}`
    expect owner.put("/names/riserva", terms).status() == 200
    expect owner.get("/names").json_at("items.0") == `{"id":"riserva",` + terms[1..]

    unlimited = set_name(owner, "riserva", Terms { rank: 1, plots: [] }, confirm: true)
    expect unlimited.json_at("liters_per_hectare") == "null"
    expect set_name(owner, "riserva", Terms { rank: 2, plots: [] }).int_at("rank") == 2
  })
}

test "a name whose terms are unclear is refused" {
  with_server(() => {
    owner = log_in("owner")
    limit = `{"vintage":2026,"liters_per_hectare":1}`
    for (terms, field) in [
      (`"blend":[]`, "liters_per_hectare"),
      (`"liters_per_hectare":-1`, "liters_per_hectare"),
      (`"liters_per_hectare":1,"vintage_limits":[` + "{limit},{limit}]", "vintage_limits"),
      (`"liters_per_hectare":1,"blend":[{"varieties":[]}]`, "blend[0].varieties"),
      (
        `"liters_per_hectare":1,"blend":[{"varieties":["a"],"min_percent":2,"max_percent":1}]`,
        "blend[0]",
      ),
    ] {
      expect owner.put("/names/a", `{"rank":1,"plots":[],` + terms + "}").text_at("field") == field
    }

    stray = owner.put("/names/a", `{"rank":1,"plots":["nowhere"],"liters_per_hectare":1}`)
    expect stray.text_at("error") == "unknown_plot"
    expect owner.get("/names").int_at("items.size") == 0
  })
}

// Returns chianti's terms, with these blend requirements in place of its own.
fn blended(blend: List<Rule>) -> Terms { Terms { ..chianti, blend } }

test "a slip doesn't lift a blend or vintage requirement, unless it's confirmed" {
  with_server(() => {
    (hand, owner) = new_winery()
    misspelled = set_name(owner, "chianti", blended([at_most(10, "merlo")]))
    expect refusal(misspelled) == "409 loose_terms" and misspelled.contains("No plot grows merlo.")
    expect not owner.get("/names").contains("chianti")
    expect set_name(owner, "chianti", blended([at_most(10, "merlot")])).status() == 200

    fill(hand, "t1", "bassa", 3_000)
    for terms in [blended([]), blended([at_most(20, "merlot")])] {
      expect refusal(set_name(owner, "chianti", terms)) == "409 loose_terms"
      expect offered(hand, "t1", "chianti") == 0
    }

    expect set_name(owner, "chianti", blended([at_most(5, "merlot")])).status() == 200

    both = blended([at_most(5, "merlot"), at_most(5, "cabernet")])
    expect refusal(set_name(owner, "chianti", both)) == "409 loose_terms"
    expect set_name(hand, "chianti", both, confirm: true).status() == 403
    expect set_name(owner, "chianti", both, confirm: true).status() == 200

    reordered = blended([at_most(5, "cabernet"), at_most(5, "merlot")])
    for terms in [reordered, Terms { ..reordered, min_vintage_percent: 85 }] {
      expect set_name(owner, "chianti", terms).status() == 200
    }

    expect refusal(set_name(owner, "chianti", reordered)) == "409 loose_terms"
  })
}

test "a harvested vintage's limit isn't raised, unless that's confirmed" {
  with_server(() => {
    (hand, owner) = new_winery()
    fill(hand, "t1", "alta", 7_000, vintage: 2025)
    _ = bottle(hand, "t1", "brunello", 7_200)
    lowered = Terms { ..brunello, liters_per_hectare: 5_000, blend: [] }
    for confirm in [false, true] {
      expect refusal(set_name(owner, "brunello", lowered, confirm)) == "409 already_bottled"
    }

    raised = Terms { ..brunello, liters_per_hectare: 6_300 }
    refused = set_name(owner, "brunello", Terms { ..raised, blend: [] })
    expect refusal(refused) == "409 loose_terms"
    expect refused.contains("sangiovese") and refused.contains("2025")

    kept = VintageLimit { vintage: 2025, liters_per_hectare: 5_400 }
    expect set_name(owner, "brunello", Terms { ..raised, vintage_limits: [kept] }).status() == 200
    expect offered(hand, "t1", "brunello") == 0

    expect refusal(set_name(owner, "brunello", raised)) == "409 loose_terms"
    expect set_name(owner, "brunello", raised, confirm: true).status() == 200
    expect offered(hand, "t1", "brunello") == 1_200
  })
}

test "a refusal gives each way in which the terms are loose, and any plot's harvest counts" {
  with_server(() => {
    (hand, owner) = new_winery()
    strict = Terms { ..brunello, min_vintage_percent: 85 }
    expect set_name(owner, "brunello", strict).status() == 200
    id = harvest(hand, "bassa", 2024, 1).text_at("id")

    loose = Terms { ..brunello, liters_per_hectare: none, blend: [at_most(10, "merlo")] }
    expect set_name(owner, "brunello", loose).text_at("message")
      == "No plot grows merlo. A blend requirement on sangiovese would be dropped or widened. "
        + "The min_vintage_percent would go down from 85.00 to 0.00. "
        + "The yield limit of 2024, which has a harvest, would be raised or removed. "
        + "Confirm to set these terms anyway."

    expect void_harvest(owner, id).status() == 200
    expect set_name(owner, "brunello", Terms { ..strict, liters_per_hectare: none }).status() == 200
  })
}

test "a blend requirement is kept only by one on the same set of varieties, as strict at both ends" {
  first = Rule { varieties: ["merlot", "sangiovese"], min_percent: 20, max_percent: 80 }
  (rules, is_kept): (List<Rule>, Bool) = each(
    ([Rule { ..first, varieties: ["sangiovese", "merlot", "merlot"] }], true),
    ([Rule { ..first, min_percent: 20.01, max_percent: 79.99 }], true),
    ([Rule { ..first, min_percent: 19.99, max_percent: 70 }], false),
    ([Rule { ..first, min_percent: 30, max_percent: 80.01 }], false),
    ([Rule { ..first, varieties: ["merlot"] }], false),
    ([Rule { ..first, max_percent: none }, Rule { ..first, min_percent: none }], false),
  )
  with_server(() => {
    (_, owner) = new_winery()
    expect set_name(owner, "chianti", blended([first])).status() == 200
    expect refusal(set_name(owner, "chianti", blended(rules)))
      == if is_kept { "accepted" } else { "409 loose_terms" }
  })
}

test "a mistyped rank is mended, unless the name is in use or wine would get it back" {
  with_server(() => {
    (hand, owner) = new_winery()
    expect set_name(owner, "rosso", Terms { ..rosso, rank: 30 }).status() == 200
    fill(hand, "t1", "alta", 7_000)
    _ = declassify(owner, "t1", "toscana")
    bottling = bottle(hand, "t1", "rosso", 100).text_at("id")
    expect refusal(set_name(owner, "rosso", rosso)) == "409 rank_is_fixed"

    expect void_record(owner, bottling).status() == 200
    expect set_name(owner, "rosso", rosso).status() == 200
    expect offered(hand, "t1", "rosso") == 0
    expect set_name(owner, "rosso", Terms { ..rosso, rank: 4 }).status() == 200

    // A void could bring the wine back after it's lost.
    for is_lost in [false, true] {
      if is_lost { expect lose(hand, "t1", 7_000).status() == 201 }
      for (name, terms) in [
        ("rosso"[..], Terms { ..rosso, rank: 5 }),
        ("rosso", Terms { ..rosso, rank: 30 }),
        ("toscana", Terms { ..toscana, rank: 4 }),
      ] {
        for confirm in [false, true] {
          expect refusal(set_name(owner, name, terms, confirm)) == "409 rank_is_fixed"
        }
      }
    }
  })
}

test "a name that's added after a declassification doesn't move down to that wine either" {
  with_server(() => {
    (hand, owner) = new_winery()
    fill(hand, "t1", "alta", 7_000)
    _ = declassify(owner, "t1", "rosso")
    expect set_name(owner, "vigna", Terms { ..toscana, rank: 2 }).status() == 200
    expect refusal(set_name(owner, "vigna", Terms { ..toscana, rank: 3 })) == "409 rank_is_fixed"

    // The wine never lost toscana, which may go anywhere, but can't come back once it's above it.
    for rank in [9, 3, 4, 2] {
      expect set_name(owner, "toscana", Terms { ..toscana, rank }).status() == 200
    }

    expect refusal(set_name(owner, "toscana", toscana)) == "409 rank_is_fixed"
  })
}

test "when a rank is mended just as moved-down wine takes that name, only one of the two happens" {
  with_server(() => {
    (hand, owner) = new_winery()
    expect set_name(owner, "rosso", Terms { ..rosso, rank: 30 }).status() == 200
    fill(hand, "t1", "alta", 750)
    _ = declassify(owner, "t1", "toscana")
    outcomes = simulate(only: [], () => tasks.map_index(2, i => {
      refusal(if i == 0 { bottle(hand, "t1", "rosso", 1) } else { set_name(owner, "rosso", rosso) })
    }))

    expect outcomes == ["accepted", "409 rank_is_fixed"]
      or outcomes == ["409 moved_down", "accepted"]
  })
}

test "a name with several faults is refused for the first of them, and stays as it was" {
  with_server(() => {
    (hand, owner) = new_winery()
    fill(hand, "t1", "alta", 5_400)
    expect bottle(hand, "t1", "brunello", 7_200).status() == 201
    listed = owner.get("/names").body

    loose = Terms { ..brunello, blend: [] }
    lowered = Terms { ..loose, liters_per_hectare: 5_000 }
    reranked = Terms { ..lowered, rank: 2 }
    for (terms, expected) in [
      (Terms { ..reranked, plots: ["alta", "colle", "nowhere"] }, "422 unknown_plot"),
      (reranked, "409 rank_is_fixed"),
      (lowered, "409 already_bottled"),
      (loose, "409 loose_terms"),
    ] {
      expect refusal(set_name(owner, "brunello", terms)) == expected
      expect owner.get("/names").body == listed
    }
  })
}

test "new terms can't lower an allowance below what's been bottled" {
  with_server(() => {
    (hand, owner) = new_winery()
    fill(hand, "t1", "alta", 2_700)
    _ = bottle(hand, "t1", "brunello", 3_600)
    in_2026 = VintageLimit { vintage: 2026, liters_per_hectare: 2_699 }
    for lower in [
      Terms { ..brunello, liters_per_hectare: 2_699 },
      Terms { ..brunello, plots: ["bassa"], liters_per_hectare: none },
      Terms { ..brunello, liters_per_hectare: none, vintage_limits: [in_2026] },
    ] {
      expect set_name(owner, "brunello", lower).text_at("error") == "already_bottled"
    }
  })
}
