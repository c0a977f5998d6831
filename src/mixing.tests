import server/scenarios
import ./scene {
  blend, bottle, brunello_winery, cellar_book, crop, declassify, log_in, offered, press, refusal,
  with_server,
}

with scenarios

test "dregs whose allowance is spent don't take the next wine's name" {
  with_server(() => {
    hand = brunello_winery()
    _ = press(hand, "t1", "7000", crop(hand, "alta", 2025))
    _ = bottle(hand, "t1", "brunello", 7_200)
    _ = bottle(hand, "t1", "toscana", 2_133)
    grapes = crop(hand, "alta", 2026)
    book = cellar_book(hand)

    refused = press(hand, "t1", "5000", grapes)
    expect refusal(refused) == "409 costs_bottles"
    expect refused.text_at("message")
      == "One of these wines allows 6666 bottles of brunello alone, but the mixture would allow 0. "
        + "The tank already has 0.250000 liters. Confirm to mix them anyway."
    expect cellar_book(hand) == book

    expect hand.post("/losses", `{"tank":"t1","liters":0.25,"reason":"dregs"}`).status() == 201
    expect press(hand, "t1", "5000", grapes).status() == 201
    expect offered(hand, "t1", "brunello") == 6_666
  })
}

test "declassified dregs don't move the next wine down" {
  with_server(() => {
    (hand, owner) = (brunello_winery(), log_in("owner"))
    _ = press(hand, "t1", "7000", crop(hand, "alta", 2025))
    _ = declassify(owner, "t1", "toscana")
    _ = bottle(hand, "t1", "toscana", 9_333)
    (alta, bassa) = (crop(hand, "alta", 2026), crop(hand, "bassa", 2026))
    book = cellar_book(hand)

    for (client, grapes) in [(hand, alta), (owner, alta), (hand, bassa), (owner, bassa)] {
      refused = press(client, "t1", "5000", grapes)
      expect refusal(refused) == "409 would_move_down"
      expect refused.text_at("message")
        == "The poured wine has rank 1, and the 0.250000 liters already in the tank have rank 5. "
          + "Mixing them moves the better one down, which only the owner can confirm."
    }

    expect cellar_book(hand) == book
  })
}

test "topping up from the wrong tank is refused, if it costs either wine more than a bottle" {
  with_server(() => {
    hand = brunello_winery()
    _ = press(hand, "t1", "5000", crop(hand, "alta", 2026))
    _ = press(hand, "t2", "1000", crop(hand, "bassa", 2026))
    expect refusal(blend(hand, "t2", "t1", 2_000)) == "409 not_enough_wine"

    topped_up = blend(hand, "t2", "t1", 20)
    expect refusal(topped_up) == "409 costs_bottles"
    expect topped_up.contains("6666 bottles of brunello alone, but the mixture would allow 0.")

    poured = hand.post("/blends", `{"tank":"t1","into":"t2","liters":1.5}`)
    expect refusal(poured) == "409 costs_bottles"
    expect poured.contains(" 2 bottles of brunello alone, but the mixture would allow 0.")
    expect blend(hand, "t1", "t2", 1).status() == 201
  })
}
