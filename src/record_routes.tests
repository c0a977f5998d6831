import json
import tasks
import server/scenarios
import ./scene {
  blend, bottle, declassify, fill, harvest, hire_by, ids_in, lose, new_winery, press, refusal,
  set_name, six_records, with_server,
}
import ./terms { Terms, at_most }

with scenarios

test "a pressing is shared among its plots by the weight of their grapes" {
  with_server(() => {
    (hand, _) = new_winery()
    alta = harvest(hand, "alta", 2026, 1_000).text_at("id")
    bassa = harvest(hand, "bassa", 2026, 250).text_at("id")
    pressed = press(hand, "t1", "700", [(bassa, 250), (alta, 750)])
    expect pressed.text_at("kind") == "pressing" and pressed.text_at("recorded_by") == "gino"
    expect hand.get("/records").json_at("items.0") == pressed.body
    expect hand.get("/tanks/t1").json_at("lots")
      == `[{"plot":"alta","vintage":2026,"liters":525.000000},`
        + `{"plot":"bassa","vintage":2026,"liters":175.000000}]`
    expect hand.get("/harvests").int_at("items.1.unpressed_kilograms") == 250
  })
}

test "grapes are pressed only once, and a refused pressing changes nothing" {
  with_server(() => {
    (hand, _) = new_winery()
    id = harvest(hand, "alta", 2026, 100).text_at("id")
    expect press(hand, "t1", "70", [(id, 60), (id, 41)]).text_at("error") == "not_enough_grapes"
    expect press(hand, "t1", "100.000001", [(id, 100)]).text_at("error") == "too_much_wine"
    expect press(hand, "t1", "1", []).text_at("error") == "too_much_wine"
    expect press(hand, "t1", "0", [(id, 100)]).text_at("field") == "liters"
    expect press(hand, "t9", "70", [(id, 100)]).text_at("error") == "unknown_tank"
    expect press(hand, "t1", "70", [("other", 100)]).text_at("error") == "unknown_harvest"
    expect hand.get("/records").int_at("items.size") == 0

    // The first of its grapes that can't be pressed gives the refusal.
    (too_many, unknown) = ([(id, 60), (id, 41)], [(Text("other"), 1)])
    expect refusal(press(hand, "t1", "1", too_many[..] + unknown)) == "409 not_enough_grapes"
    expect refusal(press(hand, "t1", "1", unknown[..] + too_many)) == "422 unknown_harvest"

    expect press(hand, "t1", "100", [(id, 60), (id, 40)]).status() == 201
    expect press(hand, "t2", "1", [(id, 1)]).text_at("error") == "not_enough_grapes"
  })
}

test "a pressing that lists a harvest twice is told what that harvest really has left" {
  with_server(() => {
    (hand, _) = new_winery()
    id = harvest(hand, "alta", 2026, 2).text_at("id")
    refused = press(hand, "t1", "1", [(id, 2), (id, 1)])
    expect refusal(refused) == "409 not_enough_grapes"
    expect refused.text_at("message") == "A harvest has only 2 kilograms left to press."
    expect press(hand, "t1", "1", [(id, 1), (id, 1)]).status() == 201
  })
}

test "blends and losses carry each plot's share" {
  with_server(() => {
    (hand, _) = new_winery()
    fill(hand, "t1", "alta", 900)
    fill(hand, "t2", "bassa", 400, vintage: 2025)
    expect blend(hand, "t2", "t1", 100, confirm: true).text_at("into") == "t1"
    expect hand.get("/tanks/t2").json_at("liters") == "300.000000"

    expect lose(hand, "t1", 50).json_at("lots")
      == `[{"plot":"alta","vintage":2026,"liters":45.000000},`
        + `{"plot":"bassa","vintage":2025,"liters":5.000000}]`
    expect blend(hand, "t1", "t2", 950).status() == 201
    expect hand.get("/tanks/t1").int_at("lots.size") == 0
    expect hand.get("/tanks/t2").json_at("lots")
      == `[{"plot":"alta","vintage":2026,"liters":855.000000},`
        + `{"plot":"bassa","vintage":2025,"liters":395.000000}]`
  })
}

test "a refused blend or loss leaves the wine where it was" {
  with_server(() => {
    (hand, _) = new_winery()
    fill(hand, "t1", "alta", 100)
    expect blend(hand, "t1", "t2", 101).text_at("message") == "The tank has only 100.000000 liters."
    expect blend(hand, "t2", "t1", 1).text_at("error") == "not_enough_wine"
    expect blend(hand, "t1", "t1", 1).text_at("error") == "same_tank"
    expect blend(hand, "t1", "t9", 1).text_at("error") == "unknown_tank"
    expect lose(hand, "t1", 101).text_at("error") == "not_enough_wine"
    expect lose(hand, "t1", -1).text_at("field") == "liters"
    expect lose(hand, "t1", 1, reason: " ").text_at("field") == "reason"
    expect hand.get("/tanks/t1").json_at("liters") == "100.000000"
  })
}

test "when two hands take the same wine at once, only one gets it" {
  with_server(() => {
    (gino, owner) = new_winery()
    pia = hire_by(owner, "pia")
    fill(gino, "t1", "alta", 100)
    statuses = simulate(only: [], () => tasks.map_index(2, i => {
      if i == 0 { blend(gino, "t1", "t2", 60).status() } else { lose(pia, "t1", 60).status() }
    }))

    expect statuses.has(201) and statuses.has(409)
    expect gino.get("/tanks/t1").json_at("liters") == "40.000000"
  })
}

test "wine that's moved down stays down, and takes with it what it's blended into" {
  with_server(() => {
    (hand, owner) = new_winery()
    expect declassify(owner, "t1", "toscana").text_at("error") == "not_enough_wine"
    for tank in ["t1", "t2"] { fill(hand, tank, "alta", 100) }
    expect declassify(hand, "t1", "toscana").status() == 403
    expect declassify(owner, "t1", "other").text_at("error") == "unknown_name"
    expect declassify(owner, "t1", "toscana").text_at("name") == "toscana"
    expect declassify(owner, "t1", "brunello").text_at("error") == "moved_down"

    fill(owner, "t1", "alta", 9_000, confirm: true)
    expect hand.get("/tanks/t1").int_at("best_rank") == 5
    expect hand.get("/tanks/t2").int_at("best_rank") == 1
    _ = blend(owner, "t1", "t2", 1, confirm: true)
    expect hand.get("/tanks/t2").int_at("best_rank") == 5
  })
}

test "the surplus has to take a humbler name, whichever tank it's in" {
  with_server(() => {
    (hand, _) = new_winery()
    for tank in ["t1", "t2"] { fill(hand, tank, "alta", 3_000) }
    expect bottle(hand, "t1", "brunello", 4_001).text_at("error") == "not_enough_wine"
    expect bottle(hand, "t1", "brunello", 4_000).json_at("liters") == "3000.000000"
    expect bottle(hand, "t2", "brunello", 3_201).text_at("message")
      == "The name allows only 3200 more bottles."
    expect bottle(hand, "t2", "brunello", 3_200).status() == 201
    expect bottle(hand, "t2", "brunello", 1).text_at("error") == "over_allowance"
    expect bottle(hand, "t2", "toscana", 800).status() == 201

    // Another vintage has its own allowance.
    fill(hand, "t1", "alta", 3_000, vintage: 2025)
    expect bottle(hand, "t1", "brunello", 4_000).status() == 201
  })
}

test "wine that doesn't qualify isn't bottled" {
  with_server(() => {
    (hand, owner) = new_winery()
    expect bottle(hand, "t1", "toscana", 1).text_at("error") == "not_enough_wine"
    fill(hand, "t1", "bassa", 10)
    expect bottle(hand, "t1", "brunello", 1).text_at("error") == "outside_plots"
    expect bottle(hand, "t1", "other", 1).text_at("error") == "unknown_name"
    fill(hand, "t2", "alta", 10)
    _ = declassify(owner, "t2", "toscana")
    expect bottle(hand, "t2", "brunello", 1).text_at("error") == "moved_down"
  })
}

test "wine that misses a blend or vintage requirement is bottled only once it's blended to meet it" {
  with_server(() => {
    (hand, owner) = new_winery()
    vigna = Terms {
      rank: 1,
      plots: ["alta", "bassa"],
      blend: [at_most(20, "merlot")],
      min_vintage_percent: 85,
    }

    expect set_name(owner, "vigna", vigna).status() == 200
    fill(hand, "t1", "bassa", 15, vintage: 2025)
    fill(hand, "t1", "alta", 59, confirm: true)
    expect bottle(hand, "t1", "vigna", 1).text_at("error") == "blend"
    fill(hand, "t1", "alta", 1)
    expect bottle(hand, "t1", "vigna", 1).text_at("error") == "mixed_vintages"
    fill(hand, "t1", "alta", 25, confirm: true)
    expect bottle(hand, "t1", "vigna", 1).status() == 201
  })
}

test "the reported number of bottles can be filled in any size, and not one more" {
  with_server(() => {
    (hand, _) = new_winery()
    fill(hand, "t1", "alta", 7_000)
    (bottle_ml, bottles) = each((187, 28_877), (1_500, 3_600), (100_000, 54))
    expect hand.get("/tanks/t1/names?bottle_ml={bottle_ml}").int_at("names.0.bottles") == bottles

    order = json.object().put("tank", "t1").put("name", "brunello").put("bottle_ml", bottle_ml)
    too_many = hand.post("/bottlings", order.put("bottles", bottles + 1).finish())
    expect too_many.text_at("error") == "over_allowance"
    filled = hand.post("/bottlings", order.put("bottles", bottles).finish())
    expect filled.int_at("bottles") == bottles and filled.int_at("bottle_ml") == bottle_ml
    expect filled.json_at("liters") == if bottle_ml == 187 { "5399.999000" } else { "5400.000000" }
  })
}

test "when wine is bottled just as it's moved down, it gets the better name only if it was first" {
  with_server(() => {
    (hand, owner) = new_winery()
    fill(hand, "t1", "alta", 100)
    statuses = simulate(only: [], () => tasks.map_index(2, i => {
      reply = if i == 0 {
        bottle(hand, "t1", "brunello", 40)
      } else {
        declassify(owner, "t1", "toscana")
      }

      reply.status()
    }))

    newest = hand.get("/records")
    expect statuses[1] == 201 and newest.text_at("items.0.kind") == "declassification"
    moved_down = newest.json_at("items.0.liters")
    expect (statuses[0] == 201 and moved_down == "70.000000")
      or (statuses[0] == 409 and moved_down == "100.000000")
  })
}

test "when two hands bottle from one allowance at once, it isn't exceeded" {
  with_server(() => {
    (gino, owner) = new_winery()
    hands = [gino, hire_by(owner, "pia")]
    tanks = ["t1", "t2"]
    for tank in tanks { fill(hands[0], tank, "alta", 3_000) }
    statuses = simulate(only: [], () => {
      tasks.map_index(2, i => bottle(hands[i], tanks[i], "brunello", 4_000).status())
    })

    expect statuses.has(201) and statuses.has(409)
  })
}

test "the records that mention one tank are listed newest first, a page at a time" {
  with_server(() => {
    (hand, _) = new_winery()
    expect hand.get("/records?tank=t1").body == `{"items":[],"next":null}`

    (a, b, c, d, e, f) = six_records(hand)
    expect ids_in(hand.get("/records?tank=t1")) == [d, a]
    expect ids_in(hand.get("/records?tank=t2")) == [e, d, c, b]
    expect ids_in(hand.get("/records?tank=")) == [f, e, d, c, b, a]

    first = hand.get("/records?tank=t2&limit=2")
    last = hand.get("/records?tank=t2&limit=2&from={first.text_at("next")}")
    expect ids_in(first) == [e, d] and ids_in(last) == [c, b] and last.json_at("next") == "null"

    for unknown in ["t4"[..], "T1", "t".repeat(10_000)] {
      expect refusal(hand.get("/records?tank={unknown}")) == "404 not_found"
    }
  })
}
