import tasks
import server/scenarios
import ./scene {
  blend, bottle, cellar_book, crop, declassify, fill, harvest, hire_by, new_winery, offered, press,
  refusal, set_name, set_plot, with_server,
}
import ./terms { Terms, chianti }

with scenarios

test "dregs whose allowance is spent don't take the next wine's name" {
  with_server(() => {
    (hand, _) = new_winery()
    fill(hand, "t1", "alta", 7_000, vintage: 2025)
    _ = bottle(hand, "t1", "brunello", 7_200)
    _ = bottle(hand, "t1", "toscana", 2_133)
    grapes = crop(hand, "alta", 2026)
    book = cellar_book(hand)

    refused = press(hand, "t1", "5000", grapes)
    expect refusal(refused) == "409 costs_bottles"
    expect refused.text_at("message")
      == "For brunello, the wines allow 6666 bottles apart and 0 mixed. "
        + "The tank already has 0.250000 liters. Confirm to mix them anyway."
    expect cellar_book(hand) == book

    expect hand.post("/losses", `{"tank":"t1","liters":0.25,"reason":"dregs"}`).status() == 201
    expect press(hand, "t1", "5000", grapes).status() == 201
    expect offered(hand, "t1", "brunello") == 6_666
  })
}

test "declassified dregs move the next wine down only if the owner confirms it" {
  with_server(() => {
    (hand, owner) = new_winery()
    fill(hand, "t1", "alta", 7_000, vintage: 2025)
    _ = declassify(owner, "t1", "toscana")
    _ = bottle(hand, "t1", "toscana", 9_333)
    (alta, bassa) = (crop(hand, "alta", 2026), crop(hand, "bassa", 2026))
    book = cellar_book(hand)

    for (client, grapes) in [(hand, alta), (owner, alta), (hand, bassa), (owner, bassa)] {
      refused = press(client, "t1", "5000", grapes)
      expect refusal(refused) == "409 would_move_down"
      expect refused.text_at("message")
        == "The poured wine has rank 1, and the 0.250000 liters already in the tank have rank 5. "
          + "Mixing them moves the better one down, which only the owner can confirm."
          + if grapes == alta {
            " " + costs([("brunello", 6_666, 0), ("rosso", 6_666, 0)])
          } else {
            ""
          }
    }

    expect press(hand, "t1", "5000", alta, confirm: true).status() == 403
    expect cellar_book(hand) == book

    expect press(owner, "t1", "5000", alta, confirm: true).status() == 201
    expect hand.get("/tanks/t1").int_at("best_rank") == 5
    expect offered(hand, "t1", "brunello") == 0 and offered(hand, "t1", "toscana") == 6_667
  })
}

test "topping up from the wrong tank is refused, if it costs either wine more than a bottle" {
  with_server(() => {
    (hand, _) = new_winery()
    fill(hand, "t1", "alta", 5_000)
    fill(hand, "t2", "bassa", 1_000)
    expect refusal(blend(hand, "t2", "t1", 2_000)) == "409 not_enough_wine"

    topped_up = blend(hand, "t2", "t1", 20)
    expect refusal(topped_up) == "409 costs_bottles"
    expect topped_up.contains(costs([("brunello", 6_666, 0)]))

    poured = hand.post("/blends", `{"tank":"t1","into":"t2","liters":1.5}`)
    expect refusal(poured) == "409 costs_bottles"
    expect poured.contains(costs([("brunello", 2, 0)]))
    expect blend(hand, "t1", "t2", 1).status() == 201
  })
}

test "a hand may confirm a mixture that costs bottles" {
  with_server(() => {
    (hand, owner) = new_winery()
    expect set_plot(owner, "alta", "sangiovese", "1.0003").status() == 200
    fill(hand, "t1", "alta", 7_000, vintage: 2025)
    _ = bottle(hand, "t1", "brunello", 7_202)
    _ = bottle(hand, "t1", "toscana", 2_131)
    grapes = crop(hand, "alta", 2026)

    refused = press(hand, "t1", "5000", grapes)
    expect refusal(refused) == "409 costs_bottles"
    expect refused.contains(costs([("brunello", 6_666, 3_200)]))
    expect press(hand, "t1", "5000", grapes, confirm: true).status() == 201
    expect offered(hand, "t1", "brunello") == 3_200
  })
}

test "mixing that costs nothing needs no confirmation" {
  with_server(() => {
    (hand, owner) = new_winery()
    for liters in ["5000", "2000"] {
      expect press(hand, "t1", liters, crop(hand, "alta", 2026)).status() == 201
    }

    expect offered(hand, "t1", "brunello") == 7_200
    _ = declassify(owner, "t1", "toscana")
    for liters in [3_000, 1_000] { expect blend(hand, "t1", "t2", liters).status() == 201 }
    expect hand.get("/tanks/t2").int_at("best_rank") == 5
  })
}

test "only the owner blends wines of different ranks, whichever is poured, and even all of it" {
  ((from, into), liters) = (each(("t1", "t2"), ("t2", "t1")), each(1, 100))
  with_server(() => {
    (hand, owner) = new_winery()
    for tank in ["t1", "t2"] { fill(hand, tank, "alta", 100) }
    _ = declassify(owner, "t1", "toscana")
    expect refusal(blend(owner, from, into, liters)) == "409 would_move_down"
    expect refusal(blend(hand, from, into, 101, confirm: true)) == "409 not_enough_wine"
    expect blend(hand, from, into, liters, confirm: true).status() == 403
    expect blend(owner, from, into, liters, confirm: true).status() == 201
    expect hand.get("/tanks/{into}").int_at("best_rank") == 5
  })
}

test "a refusal gives the names that would lose bottles best first, and breaks a tie by id" {
  with_server(() => {
    (hand, owner) = new_winery()
    for (name, rank) in [("c", 2), ("a", 3), ("b", 2)] {
      expect set_name(owner, name, Terms { rank, plots: ["bassa"] }).status() == 200
    }

    fill(hand, "t1", "bassa", 75)
    expect press(hand, "t1", "1", crop(hand, "alta", 2026))
      .contains(costs([("b", 100, 0), ("c", 100, 0), ("a", 100, 0)]))
  })
}

test "when two hands press different wines into one empty tank at once, the second is refused" {
  with_server(() => {
    (gino, owner) = new_winery()
    hands = [gino, hire_by(owner, "pia")]
    grapes = ["alta", "bassa"].map(plot => crop(hands[0], plot, 2026))
    replies = simulate(only: [], () => {
      tasks.map_index(2, i => refusal(press(hands[i], "t1", "5000", grapes[i])))
    })

    expect replies.sorted() == ["409 costs_bottles", "accepted"]
  })
}

// What a refusal says of each name, given its bottles apart and mixed.
fn costs(counts: [(Str, Int, Int)]) -> Text {
  counts
    .map(((name, apart, mixed)) => {
      "For {name}, the wines allow {apart} bottles apart and {mixed} mixed."
    })
    .join(" ")
}

test "mixing is weighed against what both wines would fill apart" {
  with_server(() => {
    (hand, _) = new_winery()
    fill(hand, "t1", "alta", 7_000)
    fill(hand, "t2", "colle", 5_000)
    grapes = crop(hand, "colle", 2026)
    book = cellar_book(hand)

    for refused in [blend(hand, "t2", "t1", 5_000), press(hand, "t1", "5000", grapes)] {
      expect refusal(refused) == "409 costs_bottles"
      expect refused.text_at("message")
        == costs([("brunello", 13_866, 12_342), ("rosso", 15_066, 14_400)])
          + " The tank already has 7000.000000 liters. Confirm to mix them anyway."
    }

    expect cellar_book(hand) == book
    expect blend(hand, "t2", "t1", 5_000, confirm: true).status() == 201
    expect offered(hand, "t1", "brunello") == 12_342
  })
}

test "two wines that share an allowance aren't each counted all of it" {
  with_server(() => {
    (hand, _) = new_winery()
    for tank in ["t1", "t2"] { fill(hand, tank, "alta", 5_000) }
    expect blend(hand, "t2", "t1", 5_000).status() == 201
    expect offered(hand, "t1", "brunello") == 7_200 and offered(hand, "t1", "rosso") == 8_400
  })
}

test "two wines are counted in the order that fills more, whichever is poured" {
  (from, into) = each(("t1", "t2"), ("t2", "t1"))
  with_server(() => {
    (hand, _) = new_winery()
    fill(hand, "t1", "alta", 5_400)
    grapes = ["alta", "colle"].map(plot => (harvest(hand, plot, 2026, 5_000).text_at("id"), 5_000))
    expect press(hand, "t2", "5400", grapes).status() == 201

    refused = blend(hand, from, into, 5_400)
    expect refusal(refused) == "409 costs_bottles"
    expect refused.contains(costs([("brunello", 10_800, 9_600), ("rosso", 12_000, 11_200)]))
  })
}

test "a move down is refused with every name that it would cost" {
  with_server(() => {
    (hand, owner) = new_winery()
    fill(hand, "t1", "alta", 5_000)
    fill(hand, "t2", "bassa", 20)
    _ = declassify(owner, "t2", "rosso")

    refused = blend(hand, "t2", "t1", 20)
    expect refusal(refused) == "409 would_move_down"
    expect refused.text_at("message")
      == "The poured wine has rank 3, and the 5000.000000 liters already in the tank have rank 1. "
        + "Mixing them moves the better one down, which only the owner can confirm. "
        + costs([("brunello", 6_666, 0), ("rosso", 6_666, 0)])
  })
}

test "a refusal gives ten names at most, in full however long their ids are" {
  is_moved_down = each(false, true)
  with_server(() => {
    (hand, owner) = new_winery()
    ids = List.filled_by(11, i => "name-" + i.zero_pad(59))
    for i, id in ids {
      expect set_name(owner, id, Terms { rank: 20 - i, plots: ["bassa"] }).status() == 200
    }

    fill(hand, "t1", "bassa", 75)
    if is_moved_down { _ = declassify(owner, "t1", "toscana") }
    message = press(hand, "t1", "1", crop(hand, "alta", 2026)).text_at("message")
    places = ids[1..].reversed().filter_map(id => message.find_bytes(id))
    expect places.size == 10 and places.is_sorted() and not message.contains(ids[0])
    expect message.count("100 bottles apart and 0 mixed.") == 10
  })
}

test "a microliter that tips a blend below its rounded minimum costs all of its bottles" {
  with_server(() => {
    (hand, owner) = new_winery()
    expect set_name(owner, "chianti", chianti).status() == 200
    grapes =
      crop(hand, "alta", 2026, kilograms: 16_999) + crop(hand, "bassa", 2026, kilograms: 3_001)
    expect press(hand, "t1", "20000", grapes).status() == 201
    expect offered(hand, "t1", "chianti") == 26_666

    merlot = crop(hand, "bassa", 2026)
    refused = press(hand, "t1", "0.000001", merlot)
    expect refusal(refused) == "409 costs_bottles"
    expect refused.text_at("message")
      == costs([("chianti", 26_666, 0)])
        + " The tank already has 20000.000000 liters. Confirm to mix them anyway."

    expect press(hand, "t1", "0.000001", merlot, confirm: true).status() == 201
    expect hand.get("/tanks/t1/names").json_at("names.1")
      == `{"name":"chianti","rank":2,"qualifies":false,"obstacles":[{"kind":"blend","rule":`
        + `{"varieties":["sangiovese"],"min_percent":85.00,"max_percent":100.00},"percent":84.99}],`
        + `"bottles":0}`
  })
}
