// These tests break each rule in `State.rules` on purpose. The routes never do, so nothing else
// would notice if a rule were weakened or removed.

import ./vineyard { Plot }
import ./voids
import ./wine

fn name_at(rank: names.Rank) -> Name {
  Name { rank, plots: Set.of(["alta"]), liters_per_hectare: 10 }
}

const alta = wine.Lot { plot: "alta", vintage: 2026 }

const older = wine.Lot { plot: "alta", vintage: 2025 }

fn liters(count: Int, of_older: Int = 0) -> wine.Wine {
  var made = wine.Wine()
  made.add_lot(alta, count * wine.liter)
  made.add_lot(older, of_older * wine.liter)
  made
}

// The sample's wine has been moved down to rank 2.
fn tank_of(count: Int, rank: names.Rank = 2, of_older: Int = 0) -> Batch {
  var batch = Batch(liters(count, of_older))
  batch.move_down(rank)
  batch
}

fn record(tank: Str, count: Int, event: records.Event) -> Record {
  Record { at: Moment.epoch(), by: "gino", tank, wine: liters(count), event }
}

// Each of `grapes` is a harvest's id and the kilograms from it.
fn pressing_of(grapes: [(Str, Int)]) -> records.Event {
  listed = grapes.map(((harvest, kilograms)) => records.Grapes { harvest, kilograms })
  :pressing(records.Pressing { grapes: listed })
}

const pressing = pressing_of([("first", 10)])
const loss = records.Event.loss(records.Loss { reason: "lees" })

fn blend_into(into: Str) -> records.Event { :blend(records.Blend { into }) }

fn bottling_of(name: Str, bottles: Int, bottle_ml: Int = 1_000) -> records.Event {
  :bottling(records.Bottling { name, bottles, bottle_ml })
}

fn harvest_of(lot: wine.Lot, unpressed_kilograms: Int = 100) -> Harvest {
  Harvest {
    plot: lot.plot,
    vintage: lot.vintage,
    kilograms: 100,
    unpressed_kilograms,
    recorded_at: Moment.epoch(),
    recorded_by: "gino",
  }
}

// Tank a ends up with 30 liters, and rosso has 5 of the 10 that it allows. Tank b is empty, and
// tank c has 20 liters of two vintages, which haven't been moved down.
fn sample() -> State {
  var state = State {}
  state.plots.put("alta", Plot { variety: "sangiovese", hectares: 1 })
  state.names.put("riserva", name_at(1))
  state.names.put("rosso", name_at(2))
  state.names.put("tavola", name_at(3))
  state.harvests.put("first", harvest_of(alta, unpressed_kilograms: 50))
  state.harvests.put("older", harvest_of(older, unpressed_kilograms: 50))
  state.records.put("first", record("a", 35, pressing_of([("first", 50)])))
  state.tanks.put("a", tank_of(35))
  state.tanks.put("b", Batch())
  state.tanks.put("c", tank_of(10, rank: 1, of_older: 10))
  bottle(edit state, "earlier", "rosso", 5)
  state
}

// Moves wine from tank a into bottles, with no checks.
fn bottle(edit state: State, id: Str, name: Str, count: Int) {
  _ = state.tanks.update("a", tank => { _ = tank.draw(count * wine.liter) })
  var bottled = state.bottled_wine(name)
  bottled.add(liters(count))
  state.bottled.put(name, bottled)
  state.records.put(id, record("a", count, bottling_of(name, count)))
}

// Records a pressing into tank b, and takes these kilograms out of their harvests, with no checks.
fn press(edit state: State, pressed: wine.Wine, event: records.Event, taken: [(Str, Int)]) {
  state.records.put("new", Record { ..record("b", 1, event), wine: pressed })
  state.tanks.put("b", Batch(pressed))
  for (id, kilograms) in taken {
    _ = state.harvests.update(id, harvest => harvest.unpressed_kilograms -= kilograms)
  }
}

// Records that a tank was moved down to a name, and gives it any rank.
fn declassify(edit state: State, tank: Str, name: Str, rank: names.Rank) {
  _ = state.tanks.update(tank, batch => batch.move_down(rank))
  held = state.tanks.get(tank)?.wine else panic("the sample has that tank")
  event = records.Event.declassification(records.Declassification { name })
  state.records.put("new", Record { ..record(tank, 1, event), wine: held })
}

const typo = voids.Void { reason: "typo", recorded_at: Moment.epoch(), recorded_by: "owner" }

const in_2027 = Moment.from_seconds(1_800_000_000)

// Returns the name of the rule that this edit to the sample breaks, if there is one.
fn broken_rule(make_edit: fn(edit State), role: Int = owner_role) -> Text? {
  broken_rule_from(sample(), make_edit, role)
}

fn broken_rule_from(
  before: State,
  make_edit: fn(edit State),
  role: Int = owner_role,
  who: Str = "someone",
) -> Text? {
  var after = copy before, tx = saved_state.fake_tx(who, in_2027, role)
  make_edit(edit after)
  saved_state.run_rules(before, after, edit tx)
  tx.broken_rule.map(rule => "{rule}")
}

test "only the owner sets plots and names" {
  rule = "only the owner sets plots and names"
  plot = Plot { variety: "merlot", hectares: 1 }
  expect broken_rule(state => state.plots.put("new", plot)) is none
  expect broken_rule(state => state.plots.put("new", plot), role: 0) == rule
  expect broken_rule(state => state.names.put("new", name_at(1))) is none
  expect broken_rule(state => state.names.put("new", name_at(1)), role: 0) == rule
}

test "only the winery's people record anything" {
  (who, change) = (each("gino", ""), each(0..3))
  broken = broken_rule_from(sample(), role: 0, who: who, state => match change {
    0 => state.harvests.put("new", harvest_of(alta))
    1 => state.tanks.put("new", Batch())
    else => bottle(edit state, "new", "rosso", 1)
  })

  expect if who == "" {
    broken == "only the winery's people record anything"
  } else {
    broken is none
  }
}

test "only the owner declassifies" {
  expect broken_rule(state => declassify(edit state, "c", "rosso", rank: 2), role: 0)
    == "only the owner declassifies"
}

test "only the owner moves wine down by mixing it" {
  // Five liters are pressed or blended into tank a, which has 30 or none.
  (role, is_pressing, held) = (each(0, owner_role), each(true, false), each(0, 30))
  held_rank: names.Rank = if held == 0 { 1 } else { each(1, 2) }
  poured_rank: names.Rank = if is_pressing { 1 } else { each(1, 2) }
  var before = sample()
  before.tanks.put("a", if held == 0 { Batch() } else { tank_of(held, held_rank) })
  before.tanks.put("b", if is_pressing { Batch() } else { tank_of(5, poured_rank) })

  broken = broken_rule_from(before, role: role, state => {
    if is_pressing { press(edit state, liters(5), pressing, [("first", 10)]) }
    made = if is_pressing { record("a", 5, pressing) } else { record("b", 5, blend_into("a")) }
    state.records.put("new", made)
    state.tanks.put("a", tank_of(held + 5, max(held_rank, poured_rank)))
    state.tanks.put("b", Batch())
  })

  expect if role == owner_role or held == 0 or held_rank == poured_rank {
    broken is none
  } else {
    broken == "only the owner moves wine down by mixing it"
  }
}

test "a name is never removed" {
  expect broken_rule(state => state.names.remove("tavola")) == "a name is never removed"
}

test "a name keeps its rank while a standing record mentions it" {
  rule = "a name keeps its rank while a standing record mentions it"
  expect broken_rule(state => state.names.put("rosso", name_at(1))) == rule
  expect broken_rule(state => state.names.put("tavola", name_at(1))) is none

  var before = sample()
  _ = before.records.update("earlier", record => record.voided = typo)
  expect broken_rule_from(before, state => state.names.put("rosso", name_at(1))) is none

  declassify(edit before, "c", "rosso", rank: 2)
  expect broken_rule_from(before, state => state.names.put("rosso", name_at(1))) == rule
}

test "no new rank gives wine a name back, whether or not it's still in a tank" {
  // Wine was moved down to rank 3. It's either in a tank, or only in the book.
  (is_in_book, was, now) = (each(true, false), each(1..=4), each(1..=4))
  var before = sample()
  before.names.put("vigna", name_at(was))
  declassify(edit before, "a", "tavola", rank: 3)
  if is_in_book { before.tanks.put("a", Batch()) } else { before.records.remove("new") }

  broken = broken_rule_from(before, state => state.names.put("vigna", name_at(now)))
  expect if was >= 3 or now < 3 {
    broken is none
  } else if is_in_book {
    broken == "no new rank gives declassified wine a name back"
  } else {
    broken == "no new rank gives a tank a name back"
  }
}

test "a plot is never removed" {
  expect broken_rule(state => state.plots.remove("alta")) == "a plot is never removed"
}

test "a new harvest is unpressed, of a plot and a begun vintage" {
  rule = "a new harvest is unpressed, of a plot and a begun vintage"
  fair = Harvest { ..harvest_of(alta), vintage: 2027 }
  expect broken_rule(state => state.harvests.put("new", fair)) is none

  unfair = each(
    Harvest { ..fair, vintage: 2028 },
    Harvest { ..fair, plot: "nowhere" },
    Harvest { ..fair, unpressed_kilograms: 99 },
    Harvest { ..fair, voided: typo },
  )
  expect broken_rule(state => state.harvests.put("new", unfair)) == rule
}

test "no standing harvest is outside its plot's vintages" {
  // The sample has harvests of 2025 and 2026.
  rule = "no standing harvest is outside its plot's vintages"
  plot = Plot { variety: "sangiovese", hectares: 1, first_vintage: 2025, last_vintage: 2026 }
  narrower = each(Plot { ..plot, first_vintage: 2026 }, Plot { ..plot, last_vintage: 2025 })
  expect broken_rule(state => state.plots.put("alta", narrower)) == rule

  var before = sample()
  before.harvests.put("typo", Harvest { ..harvest_of(alta), vintage: 1926, voided: typo })
  expect broken_rule_from(before, state => state.plots.put("alta", plot)) is none

  before.plots.put("alta", plot)
  for (vintage, is_allowed) in [(2024, false), (2025, true), (2026, true), (2027, false)] {
    added = Harvest { ..harvest_of(alta), vintage }
    broken = broken_rule_from(before, state => state.harvests.put("new", added))
    expect if is_allowed { broken is none } else { broken == rule }
  }
}

fn rule_broken_by_harvest(change: fn(edit Harvest)) -> Text? {
  broken_rule(state => { _ = state.harvests.update("first", change) })
}

test "a harvest changes only by being pressed or voided" {
  rule = "a harvest changes only by being pressed or voided"
  expect broken_rule(state => press(edit state, liters(1), pressing, [("first", 10)])) is none
  expect rule_broken_by_harvest(harvest => harvest.unpressed_kilograms = 51) == rule
  expect rule_broken_by_harvest(harvest => harvest.vintage = 2025) == rule
  expect broken_rule(state => state.harvests.remove("first")) == rule
}

test "a harvest is voided only by the owner, only while it's unpressed, and for good" {
  rule = "a harvest changes only by being pressed or voided"
  expect rule_broken_by_harvest(harvest => harvest.voided = typo) == rule

  var before = sample()
  voided = Harvest { ..harvest_of(alta), voided: typo }
  before.harvests.put("spare", harvest_of(alta))
  expect broken_rule_from(before, state => state.harvests.put("spare", voided)) is none
  expect broken_rule_from(before, state => state.harvests.put("spare", voided), role: 0)
    == "only the owner voids"

  rewritten = Harvest { ..voided, vintage: 2025 }
  expect broken_rule_from(before, state => state.harvests.put("spare", rewritten)) == rule

  before.harvests.put("spare", voided)
  for later in [
    harvest_of(alta),
    Harvest { ..voided, voided: voids.Void { ..typo, reason: "other" } },
    Harvest { ..voided, unpressed_kilograms: 90 },
  ] {
    expect broken_rule_from(before, state => state.harvests.put("spare", later)) == rule
  }
}

test "a record changes only by being voided" {
  rule = "a record changes only by being voided"
  expect broken_rule(state => state.records.put("first", record("b", 35, pressing))) == rule
  expect broken_rule(state => state.records.remove("first")) == rule
}

test "every pressed liter is accounted for" {
  rule = "every pressed liter is accounted for"
  expect broken_rule(state => state.tanks.put("a", tank_of(31))) == rule
  expect broken_rule(state => state.tanks.remove("a")) == rule
  expect broken_rule(state => state.records.put("new", record("a", 1, pressing))) == rule
  expect broken_rule(state => {
    press(edit state, liters(1), pressing, [("first", 10)])
    state.records.put("new", record("a", 1, pressing))
    state.tanks.put("a", tank_of(31))
    state.tanks.put("b", Batch())
  }) is none
}

test "wine leaves the tanks only with a record of as much" {
  for (lost, is_allowed) in [(1, false), (2, true), (3, false)] {
    broken = broken_rule(state => {
      state.records.put("new", record("a", lost, loss))
      state.tanks.put("a", tank_of(28))
    })

    expect (broken is none) == is_allowed
  }
}

// Like `broken_rule`, for the rules on ranks alone. An edit that has no record breaks an earlier
// one.
fn broken_rank_rule(make_edit: fn(edit State)) -> Text? {
  var after = sample(), tx = saved_state.fake_tx("someone", in_2027, owner_role)
  make_edit(edit after)
  tx.skip_proof()
  rank_rules(sample(), after, edit tx)
  tx.broken_rule.map(rule => "{rule}")
}

test "wine never moves back up" {
  rule = "wine never moves back up"
  expect broken_rank_rule(state => state.tanks.put("a", tank_of(30, rank: 1))) == rule
  expect broken_rule(state => {
    state.records.put("new", record("a", 1, loss))
    state.tanks.put("a", tank_of(29, rank: 1))
  }) == rule

  expect broken_rule(state => declassify(edit state, "a", "tavola", rank: 3)) is none

  rank: names.Rank = each(1, 2)
  broken = broken_rule(state => {
    state.records.put("new", record("a", 30, blend_into("b")))
    state.tanks.put("a", Batch())
    state.tanks.put("b", tank_of(30, rank))
  })

  expect if rank == 1 { broken == rule } else { broken is none }
}

test "wine doesn't move back up by being swapped for as much of another" {
  expect broken_rank_rule(state => {
    state.tanks.put("a", tank_of(25, rank: 2, of_older: 5))
    state.tanks.put("c", tank_of(15, rank: 1, of_older: 5))
  }) == "wine never moves back up"
}

test "wine isn't bottled under a name that it has been moved down from" {
  expect broken_rule(state => bottle(edit state, "new", "riserva", 1)) == "wine never moves back up"
}

test "every bottling counts against its name" {
  rule = "every bottling counts against its name"
  expect broken_rule(state => state.bottled.remove("rosso")) == rule
  expect broken_rule(state => {
    bottle(edit state, "new", "rosso", 1)
    state.bottled.put("rosso", liters(5))
  }) == rule
}

test "a change makes or voids at most one record" {
  rule = "a change makes or voids at most one record"
  expect broken_rule(state => {
    for id in ["new", "again"] { state.records.put(id, record("a", 5, blend_into("b"))) }
    state.tanks.put("a", tank_of(25))
    state.tanks.put("b", tank_of(5))
  }) == rule

  // A swap of wine from one lot leaves the tanks as they were, so only its records show it.
  expect broken_rule(state => {
    state.records.put("there", record("a", 5, blend_into("c")))
    state.records.put("back", record("c", 5, blend_into("a")))
  }) == rule
}

test "a tank changes only with a record" {
  rule = "a tank changes only with a record"
  expect broken_rule(state => state.tanks.put("new", Batch())) is none
  expect broken_rule(state => state.tanks.remove("b")) is none
  expect broken_rule(state => state.tanks.put("a", tank_of(30, rank: 3))) == rule
  expect broken_rule(state => {
    state.tanks.put("a", tank_of(25))
    state.tanks.put("b", tank_of(5))
  }) == rule

  expect broken_rule(state => {
    state.records.put("new", record("c", 5, loss))
    state.tanks.put("a", tank_of(25))
  }) == rule
}

test "only the owner removes a tank" {
  expect broken_rule(state => state.tanks.remove("b"), role: 0) == "only the owner removes a tank"
}

test "a tank that has wine isn't removed, even if another gains as much" {
  expect broken_rule(state => {
    state.tanks.remove("a")
    state.tanks.put("b", tank_of(30))
  }) == "a tank changes only with a record"
}

test "removing a tank changes no other tank, and no record" {
  // Each of these would be allowed by itself. Tank c is empty, and in no record.
  (change, removes) = (each(0..4), each(false, true))
  broken = broken_rule_from(book(), state => {
    if removes { state.tanks.remove("c") }
    match change {
      0 => state.tanks.put("new", Batch())
      1 => state.tanks.remove("a")
      2 => strike_loss(edit state)
      // This keeps the tank's rank, so only the book changes.
      else => declassify(edit state, "b", "riserva", rank: 1)
    }
  })

  expect if removes {
    broken == "removing a tank changes no other tank, and no record"
  } else {
    broken is none
  }
}

test "a record doesn't cover a tank that it doesn't mention" {
  (event, other) = (each(loss, blend_into("b")), each("c", "new"))
  expect broken_rule(state => {
    // One more liter than the record says leaves tank a, for the other tank.
    state.records.put("new", record("a", 5, event))
    state.tanks.put("a", tank_of(24))
    if event is :blend(_) { state.tanks.put("b", tank_of(5)) }
    state.tanks.put(other, if other == "c" { tank_of(11, of_older: 10) } else { tank_of(1) })
  }) == "a tank changes only with a record"
}

test "a record is about a tank that's there before and after it" {
  rule = "wine goes where its record says"
  expect broken_rule(state => {
    state.records.put("new", record("new", 1, pressing))
    state.tanks.put("new", tank_of(1, rank: 1))
  }) == rule

  expect broken_rule(state => {
    state.records.put("new", record("a", 30, loss))
    state.tanks.remove("a")
  }) == rule
}

test "a declassification records all of its tank's wine" {
  declassification = records.Event.declassification(records.Declassification { name: "tavola" })
  expect broken_rule(state => {
    state.records.put("new", record("a", 29, declassification))
    state.tanks.put("a", tank_of(30, rank: 3))
  }) == "wine goes where its record says"
}

test "wine goes where its record says" {
  rule = "wine goes where its record says"
  for event in [blend_into("b"), blend_into("a"), blend_into("nowhere")] {
    expect broken_rule(state => state.records.put("new", record("a", 5, event))) == rule
  }

  expect broken_rule(state => state.records.put("new", record("a", 0, loss))) == rule

  // A blend of five liters, whose wine may leave or arrive as another vintage.
  (left, arrived) = (each(0, 1), each(0, 1))
  broken = broken_rule(state => {
    state.records.put("new", record("a", 5, blend_into("b")))
    state.tanks.put("a", tank_of(25 - left, of_older: left))
    state.tanks.put("b", tank_of(5 - arrived, of_older: arrived))
  })

  expect if left + arrived == 0 { broken is none } else { broken == rule }
}

test "a pressing, a loss or a declassification doesn't change wine's vintage" {
  declassification = records.Event.declassification(records.Declassification { name: "rosso" })
  for (event, recorded, left) in [(pressing, 1, 30), (loss, 1, 28), (declassification, 30, 29)] {
    expect broken_rule(state => {
      state.records.put("new", record("a", recorded, event))
      state.tanks.put("a", tank_of(left, of_older: 1))
    }) == "wine goes where its record says"
  }
}

test "a declassification gives its tank the name's rank" {
  rule = "a tank has the rank that its record gives it"
  rank: names.Rank = each(1, 2, 3)
  broken = broken_rule(state => declassify(edit state, "c", "rosso", rank))
  expect if rank == 2 { broken is none } else { broken == rule }
  expect broken_rule(state => declassify(edit state, "c", "unknown", rank)) == rule
}

test "a blend or a loss doesn't move wine further down" {
  rule = "a tank has the rank that its record gives it"
  expect broken_rule(state => {
    state.records.put("new", record("a", 5, blend_into("b")))
    state.tanks.put("a", tank_of(25))
    state.tanks.put("b", tank_of(5, rank: 3))
  }) == rule

  expect broken_rule(state => {
    state.records.put("new", record("a", 5, blend_into("b")))
    state.tanks.put("a", tank_of(25, rank: 3))
    state.tanks.put("b", tank_of(5))
  }) == rule

  expect broken_rule(state => {
    state.records.put("new", record("a", 5, loss))
    state.tanks.put("a", tank_of(25, rank: 3))
  }) == rule
}

test "harvests lose just what's pressed" {
  rule = "harvests lose just what's pressed"
  expect rule_broken_by_harvest(harvest => harvest.unpressed_kilograms = 49) == rule

  // The pressing lists 10 kilograms of the first harvest.
  (event, of_first, of_older) =
    (each(pressing, pressing_of([("first", 5), ("first", 5)])), each(0, 5, 10, 11), each(0, 5, 10))
  broken = broken_rule(state => {
    press(edit state, liters(1), event, [("first", of_first), ("older", of_older)])
  })

  expect if of_first == 10 and of_older == 0 { broken is none } else { broken == rule }
}

test "pressed wine comes from its grapes" {
  rule = "pressed wine comes from its grapes"
  expect broken_rule(state => press(edit state, liters(500), pressing_of([]), [])) == rule

  grapes = [("first"[..], 30), ("older"[..], 10)]
  for (count, of_older, is_allowed) in [
    (30, 10, true),
    (3, 1, true),
    (33, 11, false),
    (4, 0, false),
    (2, 2, false),
  ] {
    pressed = liters(count, of_older)
    broken = broken_rule(state => press(edit state, pressed, pressing_of(grapes), grapes))
    expect if is_allowed { broken is none } else { broken == rule }
  }

  expect broken_rule(state => press(edit state, liters(0, 1), pressing, [("first", 10)])) == rule
}

test "wine leaves a tank evenly mixed" {
  // Tank c has as much of one vintage as of the other, and this takes four liters of it.
  (event, of_older) = (each(loss, blend_into("b"), bottling_of("rosso", 4)), each(0, 1, 2, 3))
  drawn = liters(4 - of_older, of_older)
  broken = broken_rule(state => {
    state.records.put("new", Record { ..record("c", 4, event), wine: drawn })
    state.tanks.put("c", tank_of(6 + of_older, rank: 1, of_older: 10 - of_older))
    if event is :blend(_) { state.tanks.put("b", Batch(drawn)) }
    if event is :bottling(_) {
      _ = state.bottled.update("rosso", bottled => bottled.add(drawn))
    }
  })

  expect if of_older == 2 { broken is none } else { broken == "wine leaves a tank evenly mixed" }
}

test "a bottling takes what its bottles hold" {
  for (bottles, bottle_ml, is_allowed) in [
    (2, 500, true),
    (1_000, 750, false),
    (1, 1_001, false),
    (1, 999, false),
  ] {
    broken = broken_rule(state => {
      bottle(edit state, "new", "rosso", 1)
      state.records.put("new", record("a", 1, bottling_of("rosso", bottles, bottle_ml)))
    })

    expect if is_allowed {
      broken is none
    } else {
      broken == "a bottling takes what its bottles hold"
    }
  }
}

test "no name is over its allowance" {
  rule = "no name is over its allowance"
  expect broken_rule(state => bottle(edit state, "new", "rosso", 5)) is none
  expect broken_rule(state => bottle(edit state, "new", "rosso", 6)) == rule

  smaller = Plot { variety: "sangiovese", hectares: 0.4999 }
  expect broken_rule(state => state.plots.put("alta", smaller)) == rule
  stricter = Name { ..name_at(2), liters_per_hectare: 4 }
  expect broken_rule(state => state.names.put("rosso", stricter)) == rule
}

test "bottled wine qualifies for its name" {
  // Tank c is all sangiovese, and half of it is from each of two vintages.
  plain = name_at(1)
  at_most = names.BlendRule { varieties: ["sangiovese"], max_percent: 99 }
  at_least = names.BlendRule { varieties: ["merlot"], min_percent: 1 }
  for (terms, is_allowed) in [
    (Name { ..plain, min_vintage_percent: 50 }, true),
    (Name { ..plain, min_vintage_percent: 50.01 }, false),
    (Name { ..plain, blend: [at_most] }, false),
    (Name { ..plain, blend: [at_least] }, false),
  ] {
    var before = sample()
    before.names.put("riserva", terms)
    broken = broken_rule_from(before, state => {
      drawn = liters(1, of_older: 1)
      state.records.put("new", Record { ..record("c", 2, bottling_of("riserva", 2)), wine: drawn })
      state.tanks.put("c", tank_of(9, rank: 1, of_older: 9))
      state.bottled.put("riserva", drawn)
    })

    expect if is_allowed { broken is none } else { broken == "bottled wine qualifies for its name" }
  }
}

// Tank a was pressed (1), moved down to rank 2 (2) and lost whole (3). Tank b was pressed (4), and
// has had 5 liters bottled (5). Unlike the sample's, these records add up to the tanks.
fn book() -> State {
  var state = sample()
  state.records.clear()
  state.tanks.put("a", Batch())
  state.tanks.put("b", tank_of(15, rank: 1))
  state.tanks.put("c", Batch())
  state.records.put("1", record("a", 30, pressing_of([("first", 30)])))
  state.records.put("2", record("a", 30, :declassification(records.Declassification {
    name: "rosso",
  })))

  state.records.put("3", record("a", 30, loss))
  state.records.put("4", record("b", 20, pressing_of([("first", 20)])))
  state.records.put("5", record("b", 5, bottling_of("rosso", 5)))
  state
}

// Marks a record void, and sets these tanks, with no checks.
fn strike(edit state: State, id: Str, tanks: [(Str, Batch)]) {
  _ = state.records.update(id, record => record.voided = typo)
  for (tank_id, batch) in tanks { state.tanks.put(tank_id, batch) }
}

fn strike_loss(edit state: State) { strike(edit state, "3", [("a", tank_of(30))]) }

fn strike_bottling(edit state: State) {
  strike(edit state, "5", [("b", tank_of(20, rank: 1))])
  state.bottled.put("rosso", wine.Wine())
}

test "only the owner voids a record" {
  expect broken_rule_from(book(), strike_loss) is none
  expect broken_rule_from(book(), strike_loss, role: 0) == "only the owner voids"
}

test "a void changes nothing else of its record, and is for good" {
  rule = "a record changes only by being voided"
  expect broken_rule_from(book(), state => {
    strike_loss(edit state)
    _ = state.records.update("3", record => record.by = "pia")
  }) == rule

  var before = book()
  strike_loss(edit before)
  mark: voids.Void? = each(none, some(voids.Void { ..typo, reason: "other" }))
  expect broken_rule_from(before, state => {
    _ = state.records.update("3", record => record.voided = mark)
  }) == rule

  born_void = Record { ..record("b", 1, loss), voided: typo }
  expect broken_rule_from(book(), state => state.records.put("6", born_void)) == rule
}

test "a void is a change of its own" {
  expect broken_rule_from(book(), state => {
    strike_loss(edit state)
    state.records.put("6", record("a", 30, loss))
    state.tanks.put("a", Batch())
  }) == "a change makes or voids at most one record"
}

test "a void takes back just its record's wine" {
  expect broken_rule_from(book(), state => strike(edit state, "3", [("a", tank_of(29))]))
    == "every pressed liter is accounted for"
  expect broken_rule_from(book(), state => strike(edit state, "3", [("c", tank_of(30))]))
    == "a tank changes only with a record"
  expect broken_rule_from(book(), state => strike(edit state, "3", [
    ("a", tank_of(29, of_older: 1)),
  ])) == "a void takes back just its record's wine"
}

test "a voided bottling gives back its allowance" {
  expect broken_rule_from(book(), strike_bottling) is none
  expect broken_rule_from(book(), state => strike(edit state, "5", [("b", tank_of(20, rank: 1))]))
    == "every bottling counts against its name"
}

test "a voided pressing gives back just its grapes" {
  var before = book()
  strike_bottling(edit before)
  (of_first, of_older) = (each(0, 19, 20, 21), each(0, 1))
  broken = broken_rule_from(before, state => {
    strike(edit state, "4", [("b", Batch())])
    _ = state.harvests.update("first", harvest => harvest.unpressed_kilograms += of_first)
    _ = state.harvests.update("older", harvest => harvest.unpressed_kilograms += of_older)
  })

  expect if of_first == 20 and of_older == 0 {
    broken is none
  } else {
    broken == "harvests lose just what's pressed"
  }
}

test "a void changes no wine's rank" {
  expect broken_rule_from(book(), state => {
    strike_bottling(edit state)
    state.tanks.put("b", tank_of(20, rank: 2))
  }) == "a void changes no wine's rank"
}

test "wine that comes back to an empty tank has the rank that it had" {
  rank: names.Rank = each(1, 3)
  expect broken_rule_from(book(), state => strike(edit state, "3", [("a", tank_of(30, rank))]))
    == "a void leaves the ranks that the standing records give"
}

test "a move down isn't voided, whichever ranks that leaves" {
  var before = book()
  strike_loss(edit before)
  expect broken_rule_from(before, state => strike(edit state, "2", []))
    == "a declassification is never voided"

  // All of tank b is blended into tank a, which moves it down.
  before.records.put("6", record("b", 15, blend_into("a")))
  before.tanks.put("a", tank_of(45))
  before.tanks.put("b", Batch())
  for (rank, rule) in [
    (1, "wine never moves back up"[..]),
    (2, "a void leaves the ranks that the standing records give"),
    (3, "a void changes no wine's rank"),
  ] {
    expect broken_rule_from(before, state => {
      strike(edit state, "6", [("a", tank_of(30)), ("b", tank_of(15, rank))])
    }) == rule
  }
}

test "a pressing onto wine that was moved down isn't voided" {
  var before = book()
  strike_loss(edit before)
  before.records.put("6", record("a", 5, pressing))
  before.tanks.put("a", tank_of(35))
  expect broken_rule_from(before, state => {
    strike(edit state, "6", [("a", tank_of(30))])
    _ = state.harvests.update("first", harvest => harvest.unpressed_kilograms += 10)
  }) == "work that mixed two ranks is never voided"
}

test "a record is voided only after its followers" {
  // Five liters are blended from tank b into tank c, and then one of the tanks gains a liter.
  tank = each("a", "b", "c")
  var before = book()
  before.records.put("6", record("b", 5, blend_into("c")))
  before.records.put("7", record(tank, 1, pressing))
  before.tanks.put("b", tank_of(10, rank: 1))
  before.tanks.put("c", tank_of(5, rank: 1))
  _ = before.tanks.update(tank, batch => batch.add(Batch(liters(1))))

  broken = broken_rule_from(before, state => {
    strike(edit state, "6", [])
    _ = state.tanks.update("b", batch => batch.add(Batch(liters(5))))
    _ = state.tanks.update("c", batch => { _ = batch.draw(5 * wine.liter) })
  })

  expect if tank == "a" {
    broken is none
  } else {
    broken == "a record is voided only after its followers"
  }
}
