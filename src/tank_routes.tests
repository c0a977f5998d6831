import tasks
import server/scenarios { anonymous }
import ./scene {
  add_tank, blend, bottle, cellar_book, contents, crop, declassify, fill, followers, harvest,
  ids_in, lose, new_winery, offered, press, refusal, remove_tank, set_name, void_record,
  with_server,
}
import ./terms { Terms, brunello }

with scenarios

test "only the owner removes a tank, which is then unknown" {
  with_server(() => {
    (hand, owner) = new_winery()
    expect remove_tank(anonymous(), "t3").status() == 401
    expect remove_tank(hand, "t3").status() == 403
    removed = remove_tank(owner, "t3")
    expect removed.status() == 204 and removed.body == ""

    expect ids_in(hand.get("/tanks")) == ["t1", "t2"]
    for path in ["/tanks/t3", "/tanks/t3/names", "/records?tank=t3"] {
      expect refusal(hand.get(path)) == "404 not_found"
    }

    for id in ["t3", "t9", "T1"] { expect refusal(remove_tank(owner, id)) == "404 not_found" }
  })
}

test "a removed tank's records stay in the book as they were" {
  restarts = each(false, true)
  with_server(() => {
    (hand, owner) = new_winery()
    a = fill(hand, "t1", "alta", 6_000)
    b = blend(hand, "t1", "t2", 6_000).text_at("id")
    paths: List<Text> = [
      "/records",
      "/records?tank=t1",
      "/records/{a}",
      "/records/{b}",
      "/tanks/t2",
    ]
    shown = paths.map(path => Text(hand.get(path).body))
    expect remove_tank(owner, "t1").status() == 204
    if restarts {
      scenarios.power_loss()
      scenarios.start([])
    }

    expect ids_in(hand.get("/tanks")) == ["t2", "t3"]
    expect paths.map(path => Text(hand.get(path).body)) == shown
    for path in ["/records", "/records?tank=t1"] { expect ids_in(hand.get(path)) == [b, a] }
    expect followers(hand, a) == [b]
    expect contents(hand, "t2") == "rank 1: 6000.000000 of alta"
    expect offered(hand, "t2", "brunello") == 7_200 and offered(hand, "t2", "toscana") == 8_000
  })
}

test "a removed tank is known by a voided record, even one that only blended into it" {
  with_server(() => {
    (hand, owner) = new_winery()
    fill(hand, "t1", "alta", 100)
    mistyped = blend(hand, "t1", "t3", 10).text_at("id")
    expect void_record(owner, mistyped).status() == 200
    for tank in ["t2", "t3"] { expect remove_tank(owner, tank).status() == 204 }

    expect ids_in(hand.get("/records?tank=t3")) == [mistyped]
    expect refusal(hand.get("/records?tank=t2")) == "404 not_found"
  })
}

test "a list goes on to its next page after a tank on the first is removed" {
  with_server(() => {
    (hand, owner) = new_winery()
    pressed = fill(hand, "t1", "alta", 100)
    _ = lose(hand, "t1", 100)
    next_tank = hand.get("/tanks?limit=1").text_at("next")
    next_record = hand.get("/records?tank=t1&limit=1").text_at("next")
    expect remove_tank(owner, "t1").status() == 204

    expect ids_in(hand.get("/tanks?from={next_tank}")) == ["t2", "t3"]
    expect ids_in(hand.get("/records?tank=t1&from={next_record}")) == [pressed]
  })
}

test "what was bottled from a removed tank still counts" {
  with_server(() => {
    (hand, owner) = new_winery()
    fill(hand, "t1", "alta", 3_000)
    expect bottle(hand, "t1", "brunello", 4_000).status() == 201
    expect remove_tank(owner, "t1").status() == 204

    expect hand.get("/names/brunello/allowance?vintage=2026").json_at("plots.0")
      == `{"plot":"alta","allowed":5400.000000,"bottled":3000.000000,"left":2400.000000}`
    expect hand.get("/balance").json_at("total")
      == `{"pressed":3000.000000,"in_tanks":0.000000,"bottled":3000.000000,"lost":0.000000}`
    lower = Terms { ..brunello, liters_per_hectare: 2_000 }
    expect refusal(set_name(owner, "brunello", lower)) == "409 already_bottled"
  })
}

test "work that names a removed tank is refused, as for one that there never was" {
  tank = each("t3", "t9")
  with_server(() => {
    (hand, owner) = new_winery()
    fill(hand, "t1", "alta", 1_000)
    expect remove_tank(owner, "t3").status() == 204

    for reply in [
      press(hand, tank, "500", crop(hand, "alta", 2026)),
      blend(hand, "t1", tank, 100),
      blend(hand, tank, "t1", 100),
      lose(hand, tank, 1),
      declassify(owner, tank, "toscana"),
      bottle(hand, tank, "toscana", 1),
    ] {
      expect refusal(reply) == "422 unknown_tank"
    }

    expect contents(hand, "t1") == "rank 1: 1000.000000 of alta"
    expect hand.get("/records").int_at("items.size") == 1
  })
}

test "a new tank may take a removed one's id, and starts afresh" {
  with_server(() => {
    (hand, owner) = new_winery()
    fill(hand, "t1", "alta", 1_000)
    _ = declassify(owner, "t1", "toscana")
    _ = bottle(hand, "t1", "toscana", 1_000)
    _ = lose(hand, "t1", 250)
    expect remove_tank(owner, "t1").status() == 204

    added = add_tank(hand, "t1")
    expect added.status() == 201
    expect added.body == `{"id":"t1","liters":0.000000,"best_rank":1,"lots":[]}`
    fill(hand, "t1", "alta", 3_000)
    expect offered(hand, "t1", "brunello") == 4_000
    expect hand.get("/records?tank=t1").int_at("items.size") == 5
  })
}

test "a retried removal doesn't remove the tank that has taken the id" {
  with_server(() => {
    (hand, owner) = new_winery()
    keyed = owner.with_header("idempotency-key", "once")
    expect remove_tank(keyed, "t3").status() == 204
    expect add_tank(hand, "t3").status() == 201
    expect remove_tank(keyed, "t3").status() == 204
    expect ids_in(hand.get("/tanks")) == ["t1", "t2", "t3"]
  })
}

test "a tank isn't removed while it has any wine" {
  with_server(() => {
    (hand, owner) = new_winery()
    pressed = press(hand, "t1", "0.000001", crop(hand, "alta", 2026)).text_at("id")
    book = cellar_book(hand)
    refused = remove_tank(owner, "t1")
    expect refusal(refused) == "409 not_empty" and cellar_book(hand) == book
    expect refused.text_at("message") == "The tank still has 0.000001 liters."

    expect void_record(owner, pressed).status() == 200
    expect remove_tank(owner, "t1").status() == 204
    expect refusal(void_record(owner, pressed)) == "409 voided"
  })
}

type Emptying = blended | lost | bottled

test "wine goes back to a removed tank only once that's added again, and at its old rank" {
  emptying = each(Emptying.all)
  with_server(() => {
    (hand, owner) = new_winery()
    pressed = fill(hand, "t1", "alta", 751)
    _ = declassify(owner, "t1", "toscana")
    earlier = lose(hand, "t1", 1).text_at("id")
    last = match emptying {
      :blended => blend(hand, "t1", "t2", 750)
      :lost => lose(hand, "t1", 750)
      :bottled => bottle(hand, "t1", "toscana", 1_000)
    }

    expect remove_tank(owner, "t1").status() == 204
    book = cellar_book(hand)
    expect refusal(void_record(owner, pressed)) == "409 moved_down"
    expect refusal(void_record(owner, earlier)) == "409 has_followers"
    expect refusal(void_record(owner, last.text_at("id"))) == "409 tank_removed"
    expect cellar_book(hand) == book

    // Work in the new tank follows the old one's.
    expect add_tank(hand, "t1").status() == 201
    newer = fill(hand, "t1", "alta", 10)
    expect refusal(void_record(owner, last.text_at("id"))) == "409 has_followers"
    for id in [newer, last.text_at("id")] { expect void_record(owner, id).status() == 200 }
    expect contents(hand, "t1") == "rank 5: 750.000000 of alta"
    expect contents(hand, "t2") == "rank 1: empty"
  })
}

test "when a tank is removed just as wine goes into it, only one of the two happens" {
  is_void = each(false, true)
  with_server(() => {
    (hand, owner) = new_winery()
    fill(hand, "t1", "alta", 100)
    moved = blend(hand, "t1", "t2", 100).text_at("id")
    outcomes = simulate(only: [], () => tasks.map_index(2, i => {
      if i == 0 { return refusal(remove_tank(owner, "t1")) }
      refusal(if is_void { void_record(owner, moved) } else { blend(hand, "t2", "t1", 100) })
    }))

    too_late = if is_void { "409 tank_removed" } else { "422 unknown_tank" }
    expect outcomes == ["accepted", too_late] or outcomes == ["409 not_empty", "accepted"]
    holder = if outcomes[0] == "accepted" { "t2" } else { "t1" }
    expect contents(hand, holder) == "rank 1: 100.000000 of alta"
  })
}

test "whatever fails, a removal that's sent twice at once and then retried is done once" {
  set_time_limit(5m)
  with_server(() => {
    (hand, owner) = new_winery()
    keyed = owner.with_header("idempotency-key", "once")
    replies = simulate(() => tasks.map_index(2, _ => remove_tank(keyed, "t3")))
    expect not replies.any(reply => reply.end is :status(404))
    if replies.any(reply => reply.end is :status(204)) {
      expect hand.get("/tanks/t3").status() == 404
    }

    expect remove_tank(keyed, "t3").status() == 204
    expect ids_in(hand.get("/tanks")) == ["t1", "t2"]
  })
}

test "adding a tank again doesn't empty it" {
  with_server(() => {
    (hand, _) = new_winery()
    _ = press(hand, "t1", "70", [(harvest(hand, "alta", 2026, 100).text_at("id"), 100)])
    expect add_tank(hand, "t1").text_at("error") == "taken"
    expect hand.get("/tanks").json_at("items.0.liters") == "70.000000"
  })
}

test "a tank that has been emptied starts afresh" {
  with_server(() => {
    (hand, owner) = new_winery()
    fill(hand, "t1", "alta", 100)
    _ = declassify(owner, "t1", "toscana")
    _ = blend(hand, "t1", "t2", 100)
    fill(hand, "t1", "alta", 100)
    expect hand.get("/tanks/t1").int_at("best_rank") == 1
    expect hand.get("/tanks/t2").int_at("best_rank") == 5
  })
}
