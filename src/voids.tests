// The owner's own cases of voiding a record.
import tasks
import server/scenarios
import ./scene {
  blend, bottle, cellar_book, contents, crop, declassify, fill, followers, harvest, ids_in,
  is_final, lose, new_winery, offered, press, refusal, set_name, set_plot, six_records,
  void_harvest, void_record, with_server,
}
import ./terms { Terms, brunello, chianti }

with scenarios

test "a pressing of 700 liters that's typed as 7,000 is voided and entered again" {
  with_server(() => {
    (hand, owner) = new_winery()
    expect set_name(owner, "chianti", chianti).status() == 200
    fill(hand, "t1", "bassa", 300)
    grapes = crop(hand, "alta", 2026)
    mistyped = press(hand, "t1", "7000", grapes, confirm: true)
    id = mistyped.text_at("id")
    expect offered(hand, "t1", "chianti") == 9_733
    expect void_record(hand, id).status() == 403
    for reason in [" "[..], "x".repeat(2_001)] {
      expect void_record(owner, id, reason).status() == 400
    }

    voided = void_record(owner, id, "700, not 7,000")
    expect voided.status() == 200
    expect contents(hand, "t1") == "rank 1: 300.000000 of bassa"
    expect hand.get("/harvests").int_at("items.0.unpressed_kilograms") == 10_000
    balance = hand.get("/balance")
    expect balance.int_at("lots.size") == 1 and balance.text_at("lots.0.plot") == "bassa"

    at = voided.json_at("voided.recorded_at")
    mark = `"voided":{"reason":"700, not 7,000","recorded_at":` + at + `,"recorded_by":"owner"}`
    expect voided.body == mistyped.body.replace(`"grapes"`, mark + `,"grapes"`)
    expect hand.get("/records").json_at("items.0") == voided.body
    expect refusal(void_record(owner, id)) == "409 voided"

    expect press(hand, "t1", "700", grapes, confirm: true).status() == 201
    expect offered(hand, "t1", "chianti") == 0 and offered(hand, "t1", "toscana") == 1_333
  })
}

test "a voided bottling uses no allowance, and its retry records nothing" {
  restarts = each(false, true)
  with_server(() => {
    (hand, owner) = new_winery()
    lower = Terms { ..brunello, liters_per_hectare: 5_000 }
    fill(hand, "t1", "alta", 7_000)
    keyed = hand.with_header("idempotency-key", "once")
    mistyped = bottle(keyed, "t1", "brunello", 7_200)
    expect refusal(set_name(owner, "brunello", lower)) == "409 already_bottled"

    expect void_record(owner, mistyped.text_at("id")).status() == 200
    if restarts {
      scenarios.power_loss()
      scenarios.start([])
    }

    expect offered(hand, "t1", "brunello") == 7_200
    expect hand.get("/names/brunello/allowance?vintage=2026").json_at("plots.0")
      == `{"plot":"alta","allowed":5400.000000,"bottled":0.000000,"left":5400.000000}`
    expect hand.get("/balance").json_at("total.bottled") == "0.000000"

    retried = bottle(keyed, "t1", "brunello", 7_200)
    expect retried.status() == 201 and retried.body == mistyped.body
    expect contents(hand, "t1") == "rank 1: 7000.000000 of alta"

    expect set_name(owner, "brunello", lower).status() == 200
    expect bottle(hand, "t1", "brunello", 720).status() == 201
    expect offered(hand, "t1", "brunello") == 5_946
  })
}

test "a record's followers are voided first" {
  with_server(() => {
    (hand, owner) = new_winery()
    (a, b, c, d, e, _) = six_records(hand)
    book = cellar_book(hand)
    refused = void_record(owner, a)
    expect refusal(refused) == "409 has_followers" and cellar_book(hand) == book
    expect refused.text_at("message")
      == "Void the record's followers first, of which it has 2. The newest is {e}."

    for id in [e, d, a] { expect void_record(owner, id).status() == 200 }
    expect contents(hand, "t1") == "rank 1: empty"
    expect contents(hand, "t2") == "rank 1: 990.000000 of bassa"
    expect followers(hand, b) == [c]
    expect ids_in(hand.get("/records?tank=t1")) == [d, a]
    expect ids_in(hand.get("/records?tank=t2")) == [e, d, c, b]

    // Later work doesn't follow a voided record, even if it's final.
    _ = declassify(owner, "t2", "toscana")
    expect followers(hand, d).is_empty() and not is_final(hand, d)
    expect refusal(void_record(owner, d)) == "409 voided"
  })
}

test "wine that was moved down comes back at that rank, even to a tank that was emptied" {
  with_server(() => {
    (hand, owner) = new_winery()
    a = fill(hand, "t1", "alta", 7_000)
    b = declassify(owner, "t1", "toscana").text_at("id")
    c = lose(hand, "t1", 7_000).text_at("id")
    for id in [a, b] {
      expect is_final(hand, id) and refusal(void_record(owner, id)) == "409 moved_down"
    }

    expect void_record(owner, c).status() == 200
    expect contents(hand, "t1") == "rank 5: 7000.000000 of alta"
    expect offered(hand, "t1", "brunello") == 0

    expect void_record(owner, blend(hand, "t1", "t2", 7_000).text_at("id")).status() == 200
    expect contents(hand, "t1") == "rank 5: 7000.000000 of alta"
    expect contents(hand, "t2") == "rank 1: empty"
  })
}

test "a blend of two ranks isn't voided, but a bottling under a humbler name is" {
  with_server(() => {
    (hand, owner) = new_winery()
    a = fill(hand, "t1", "alta", 5_000)
    fill(hand, "t2", "bassa", 1_000)
    _ = declassify(owner, "t2", "toscana")
    mixed = blend(owner, "t2", "t1", 20, confirm: true).text_at("id")
    for id in [mixed, a] { expect refusal(void_record(owner, id)) == "409 moved_down" }

    fill(hand, "t3", "alta", 2_000)
    expect void_record(owner, bottle(hand, "t3", "toscana", 2_000).text_at("id")).status() == 200
    expect contents(hand, "t3") == "rank 1: 2000.000000 of alta"
    expect offered(hand, "t3", "brunello") == 2_666
  })
}

test "a harvest is voided once its pressing is" {
  with_server(() => {
    (hand, owner) = new_winery()
    id = harvest(hand, "bassa", 2026, 10_000).text_at("id")
    pressed = press(hand, "t1", "2800", [(id, 4_000)]).text_at("id")
    expect refusal(void_harvest(owner, id)) == "409 already_pressed"
    expect void_record(owner, pressed).status() == 200 and void_harvest(owner, id).status() == 200
    expect hand.get("/harvests").text_at("items.0.voided.reason") == "typo"

    for kilograms in [1, 20_000] {
      expect refusal(press(hand, "t1", "1", [(id, kilograms)])) == "409 voided"
    }

    expect refusal(void_harvest(owner, id)) == "409 voided"
    expect set_plot(owner, "bassa", "merlot", "2").status() == 200
    expect refusal(void_record(owner, id)) == "404 not_found"
    expect refusal(void_harvest(owner, pressed)) == "404 not_found"
  })
}

test "when a pressing is voided just as its wine is bottled, only one of the two happens" {
  with_server(() => {
    (hand, owner) = new_winery()
    id = fill(hand, "t1", "alta", 5_000)
    outcomes = simulate(only: [], () => tasks.map_index(2, i => {
      refusal(if i == 0 { void_record(owner, id) } else { bottle(hand, "t1", "brunello", 100) })
    }))

    left = contents(hand, "t1")
    expect (outcomes == ["accepted", "409 not_enough_wine"] and left == "rank 1: empty")
      or (outcomes == ["409 has_followers", "accepted"] and left == "rank 1: 4925.000000 of alta")
  })
}

test "whatever fails, a void that's sent twice at once and then retried is done once" {
  set_time_limit(5m)
  is_harvest = each(false, true)
  with_server(() => {
    (hand, owner) = new_winery()
    fill(hand, "t1", "alta", 100)
    entry = if is_harvest { harvest(hand, "alta", 2026, 5) } else { lose(hand, "t1", 10) }
    path = "/{if is_harvest { "harvests" } else { "records" }}/{entry.text_at("id")}/void"
    client = owner.with_header("idempotency-key", "once")
    replies = simulate(() => tasks.map_index(2, _ => client.post(path, `{"reason":"typo"}`)))

    retried = client.post(path, `{"reason":"typo"}`)
    expect retried.status() == 200
    for reply in replies {
      if reply.end is :status(200) { expect reply.body == retried.body }
    }

    expect contents(hand, "t1") == "rank 1: 100.000000 of alta"
  })
}
