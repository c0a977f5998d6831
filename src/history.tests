import server/scenarios
import ./scene {
  blend, bottle, crop, declassify, fill, followers, is_final, lose, new_winery, press, refusal,
  six_records, with_server,
}

with scenarios

test "a record is shown as it's listed, with the later work on its tanks" {
  with_server(() => {
    (hand, _) = new_winery()
    (a, b, c, d, e, f) = six_records(hand)
    expect followers(hand, a) == [e, d] and followers(hand, b) == [e, d, c]
    expect [a, b, c, d, e, f].all(id => not is_final(hand, id))

    listed = hand.get("/records").json_at("items.0")
    expect hand.get("/records/{f}").body
      == listed.replace(`"grapes"`, `"final":false,"followers":[],"grapes"`)
    for unknown in ["other"[..], "Other", hand.get("/harvests").text_at("items.0.id")] {
      expect refusal(hand.get("/records/{unknown}")) == "404 not_found"
    }
  })
}

test "followers are found through either tank of a blend, but only from then on" {
  with_server(() => {
    (hand, _) = new_winery()
    a = fill(hand, "t1", "alta", 100)
    fill(hand, "t2", "alta", 100)
    _ = blend(hand, "t2", "t3", 10)
    joined = blend(hand, "t2", "t1", 10).text_at("id")
    _ = lose(hand, "t3", 1)
    lost = lose(hand, "t2", 1).text_at("id")
    expect followers(hand, a) == [lost, joined]
  })
}

test "a declassification is final, and so is the work before it, but not the work after it" {
  name = each("toscana", "brunello")
  with_server(() => {
    (hand, owner) = new_winery()
    pressed = fill(hand, "t1", "alta", 7_000)
    moved = blend(hand, "t1", "t2", 7_000).text_at("id")
    declassified = declassify(owner, "t2", name).text_at("id")
    expect [pressed, moved, declassified].all(id => is_final(hand, id))

    // None of these mixes two ranks, since a tank that's empty has none.
    later = [
      blend(hand, "t2", "t3", 10).text_at("id"),
      blend(hand, "t2", "t3", 10).text_at("id"),
      lose(hand, "t2", 6_980).text_at("id"),
      fill(hand, "t2", "alta", 100),
      bottle(hand, "t2", "toscana", 4).text_at("id"),
    ]
    expect later.all(id => not is_final(hand, id))
  })
}

type Mixture = into_humbler | into_better | pressed_onto_humbler

test "work that mixed two ranks is final, whichever way it was poured" {
  mixture = each(Mixture.all)
  with_server(() => {
    (hand, owner) = new_winery()
    fill(hand, "t2", "alta", 100)
    _ = declassify(owner, "t2", "toscana")
    fill(owner, "t1", "alta", 100)
    lost = lose(owner, "t2", 1).text_at("id")
    expect not is_final(owner, lost)

    mixed = match mixture {
      :into_humbler => blend(owner, "t1", "t2", 100, confirm: true)
      :into_better => blend(owner, "t2", "t1", 99, confirm: true)
      :pressed_onto_humbler => press(owner, "t2", "1", crop(owner, "alta", 2026), confirm: true)
    }

    expect is_final(owner, mixed.text_at("id")) and is_final(owner, lost)
  })
}
