// What the winery's people can do to the stored data. A function that fails may have made some of
// its edits, and relies on the store to discard them.
import error
import time
import server/saved_state { Tx }
import server/store
import ./allowance
import ./audit
import ./batch { Batch }
import ./history
import ./liters
import ./mixing { Confirmation }
import ./names { Rank }
import ./offers
import ./qualifying { Obstacle }
import ./records { Blend, Bottling, Declassification, Event, Grapes, Loss, Pressing, Record }
import ./refusals { find_name, find_tank }
import ./state { State }
import ./vineyard { Harvest, Kilograms, Vintage }
import ./voids { Void }
import ./wine { Lot, Part, Wine }

// The id of a new record, and when and by whom it's made.
pub data Stamp { id: Text, at: Moment, by: Text }

pub fn stamp(edit tx: Tx) -> Stamp { Stamp { id: tx.new_id(), at: tx.now, by: caller_name(tx) } }

pub fn void_mark(tx: Tx, reason: Str) -> Void {
  Void { reason, recorded_at: tx.now, recorded_by: caller_name(tx) }
}

// An entry keeps the caller's name and not their id, since it outlasts their account.
fn caller_name(tx: Tx) -> Text {
  member = tx.members.get(tx.user_id) else panic("the store has checked the caller")
  member.name
}

pub fn add_harvest(
  edit state: State,
  stamp: Stamp,
  plot: Str,
  vintage: Vintage,
  kilograms: Kilograms,
) -> Harvest {
  land = state.plots.get(plot) else fail refusals.unknown("plot")

  // Otherwise this year's surplus could be bottled under next year's allowance.
  if vintage > time.date(stamp.at).year {
    fail error.new(422, "That vintage hasn't begun.", code: "future_vintage")
  }

  if not land.has_vintage(vintage) {
    fail error.conflict("That's outside the plot's vintages.", code: "outside_vintages")
  }

  harvest = Harvest {
    plot,
    vintage,
    kilograms,
    unpressed_kilograms: kilograms,
    recorded_at: stamp.at,
    recorded_by: stamp.by,
  }

  state.harvests.insert(stamp.id, harvest)
  harvest
}

pub fn void_harvest(edit state: State, id: Str, void: Void) -> Harvest {
  claim succeeds
    == ((old state).harvests.row(id) is some(was)
      and was.voided is none
      and was.unpressed_kilograms == was.kilograms)
  claim if succeeds { state.harvests.row(id) == result and result.voided == void }

  var harvest = error.found(state.harvests.get(id))
  if harvest.voided is not none { fail refusals.voided("harvest") }

  if harvest.unpressed_kilograms < harvest.kilograms {
    fail error.conflict("A standing pressing uses some of that harvest.", code: "already_pressed")
  }

  harvest.voided = void
  state.harvests.put(id, harvest)
  harvest
}

pub fn add_tank(edit state: State, id: Str) {
  if state.tanks.has(id) {
    fail error.conflict("There's already such a tank.", code: "taken")
  }

  state.tanks.insert(id, Batch())
}

// Its records stay in the book. A tank that has wine is kept, since that wine would be nowhere.
pub fn remove_tank(edit state: State, id: Str) {
  claim succeeds == ((old state).tanks.row(id) is some(was) and was.wine.volume == 0)
  claim if succeeds { state.tanks.row(id) is none }

  volume = error.found(state.tanks.read(id, tank => tank.wine.volume))
  if volume > 0 {
    fail error.conflict("The tank still has {liters.of(volume)} liters.", code: "not_empty")
  }

  state.tanks.remove(id)
}

// This is the only way that wine gets into a tank, except that a void puts it back.
fn pour_into(edit state: State, tank_id: Str, poured: Batch, confirmed: Confirmation) {
  claim if succeeds and confirmed is :unconfirmed and has_wine(old state, tank_id, 1) {
    (old state).tanks.row(tank_id) is some(was)
      and state.tanks.row(tank_id) is some(now)
      and mixing.keeps_bottles(old state, was, poured, now)
  }

  held = find_tank(state, tank_id)
  var mixed = copy held
  mixed.add(poured)
  mixing.check(state, held, poured, mixed, confirmed)
  spec checked = mixed
  state.tanks.put(tank_id, mixed)
  prove (old state).tanks.row(tank_id) is some(was) and identical(was, held)
  prove state.tanks.row(tank_id) is some(now) and identical(now, checked)
}

fn draw_from(edit state: State, tank_id: Str, volume: Part) -> Batch {
  var tank = find_tank(state, tank_id)
  if volume > tank.wine.volume {
    fail error.conflict(
      "The tank has only {liters.of(tank.wine.volume)} liters.",
      code: "not_enough_wine",
    )
  }

  drawn = tank.draw(volume)
  state.tanks.put(tank_id, tank)
  drawn
}

fn write_down(edit state: State, stamp: Stamp, tank: Str, wine: Wine, event: Event) -> Record {
  record = Record { at: stamp.at, by: stamp.by, tank, wine, event }
  state.records.insert(stamp.id, record)
  record
}

spec fn is_saved(state: State, stamp: Stamp, record: Record) -> Bool {
  state.records.row(stamp.id) is some(saved) and identical(saved, record)
}

spec fn has_grapes(state: State, grapes: [Grapes]) -> Bool {
  every used in grapes {
    state.harvests.row(used.harvest) is some(harvest)
      and harvest.voided is none
      and records.weight_from(used.harvest, grapes) <= harvest.unpressed_kilograms
  }
}

spec fn has_wine(state: State, tank_id: Str, volume: Int) -> Bool {
  state.tanks.row(tank_id) is some(tank) and tank.wine.volume >= volume
}

pub fn press(
  edit state: State,
  stamp: Stamp,
  tank_id: Str,
  volume: Part,
  grapes: [Grapes],
  confirmed: Confirmation,
) -> Record {
  // Only `mixing.check` can refuse a pressing that's possible, and it comes last.
  spec is_possible = (old state).tanks.row(tank_id) is not none
    and has_grapes(old state, grapes)
    and volume <= 1_000_000 * grapes.sum(used => used.kilograms)
  claim is_possible == (mixing.check called)
  claim succeeds == (is_possible and mixing.check(confirmed: confirmed) returned _)
  claim if succeeds {
    is_saved(state, stamp, result)
      and result.tank == tank_id
      and result.wine.volume == volume
      and result.event is :pressing(pressing)
      and pressing.grapes == grapes
  }

  claim if succeeds { audit.is_shared_by_weight(result.wine, old state, grapes) }

  if grapes.any(used => state.harvests.get(used.harvest)?.voided is not none) {
    fail refusals.voided("harvest")
  }

  // Grapes can't give more than a liter for each kilogram. Drawing from that much shares the
  // pressing among its lots by weight.
  var most = Wine()
  for done, used in grapes {
    invariant audit.is_most_wine(most, old state, grapes[..done])
    invariant every i in 0..done { (old state).harvests.row(grapes[i].harvest) is not none }
    invariant every id: Text {
      match ((old state).harvests.row(id), state.harvests.row(id)) {
        (some(was), some(now)) => (now.plot, now.vintage) == (was.plot, was.vintage)
          and was.unpressed_kilograms - now.unpressed_kilograms
            == records.weight_from(id, grapes[..done])
        (was, now) => was is none and now is none
      }
    }

    most.add_lot(
      use_grapes(edit state.harvests, used, earlier: grapes[..done]),
      used.kilograms * wine.liter,
    )
  }

  if volume > most.volume {
    fail error.new(422, "That's more than a liter for each kilogram.", code: "too_much_wine")
  }

  pressed = most.draw(volume)
  pour_into(edit state, tank_id, Batch(pressed), confirmed)
  write_down(edit state, stamp, tank_id, pressed, :pressing(Pressing { grapes }))
}

// Takes the grapes out of their harvest, and returns the lot that they belong to. The pressing's
// `earlier` grapes have been taken already, but a refusal gives them back.
fn use_grapes(edit harvests: store.Table<Text, Harvest>, grapes: Grapes, earlier: [Grapes]) -> Lot {
  var harvest = harvests.get(grapes.harvest) else fail refusals.unknown("harvest")
  if grapes.kilograms > harvest.unpressed_kilograms {
    taken = earlier.sum(used => if used.harvest == grapes.harvest { used.kilograms } else { 0 })
    fail error.conflict(
      "A harvest has only {harvest.unpressed_kilograms + taken} kilograms left to press.",
      code: "not_enough_grapes",
    )
  }

  harvest.unpressed_kilograms -= grapes.kilograms
  harvests.put(grapes.harvest, harvest)
  Lot { plot: harvest.plot, vintage: harvest.vintage }
}

pub fn blend(
  edit state: State,
  stamp: Stamp,
  from: Str,
  into: Str,
  volume: Part,
  confirmed: Confirmation,
) -> Record {
  // Only `mixing.check` can refuse a blend that's possible, and it comes last.
  spec is_possible =
    from != into and has_wine(old state, from, volume) and has_wine(old state, into, 0)
  claim is_possible == (mixing.check called)
  claim succeeds == (is_possible and mixing.check(confirmed: confirmed) returned _)
  claim if succeeds {
    is_saved(state, stamp, result)
      and result.tank == from
      and result.wine.volume == volume
      and result.event is :blend(moved)
      and moved.into == into
  }

  if from == into {
    fail error.new(422, "A blend takes two tanks.", code: "same_tank")
  }

  moved = draw_from(edit state, from, volume)
  pour_into(edit state, into, moved, confirmed)
  write_down(edit state, stamp, from, moved.wine, :blend(Blend { into }))
}

pub fn lose(edit state: State, stamp: Stamp, tank_id: Str, volume: Part, reason: Str) -> Record {
  claim succeeds == has_wine(old state, tank_id, volume)
  claim if succeeds {
    is_saved(state, stamp, result)
      and result.tank == tank_id
      and result.wine.volume == volume
      and result.event is :loss(loss)
      and loss.reason == reason
  }

  lost = draw_from(edit state, tank_id, volume)
  write_down(edit state, stamp, tank_id, lost.wine, :loss(Loss { reason }))
}

// Moves all of a tank's wine down to a name's rank. It needn't qualify for that name yet, since it
// may still be blended.
pub fn declassify(edit state: State, stamp: Stamp, tank_id: Str, name_id: Str) -> Record {
  claim succeeds
    == ((old state).tanks.row(tank_id) is some(held)
      and (old state).names.row(name_id) is some(name)
      and held.wine.volume > 0
      and name.rank >= held.best_rank)
  claim if succeeds {
    is_saved(state, stamp, result)
      and result.tank == tank_id
      and result.event is :declassification(moved)
      and moved.name == name_id
  }

  var tank = find_tank(state, tank_id)
  rank = find_name(state, name_id).rank
  if tank.wine.volume == 0 { fail refusal(:empty) }

  if rank < tank.best_rank { fail refusal(:moved_down) }

  tank.move_down(rank)
  state.tanks.put(tank_id, tank)
  event = Event.declassification(Declassification { name: name_id })
  write_down(edit state, stamp, tank_id, tank.wine, event)
}

// This goes by `offers.offer`, so that it can't disagree with the report.
pub fn bottle(edit state: State, stamp: Stamp, tank_id: Str, bottling: Bottling) -> Record {
  spec microliters = bottling.bottles * bottling.bottle_ml * 1_000
  claim succeeds
    == ((old state).tanks.row(tank_id) is some(tank)
      and offers.may_bottle(old state, tank, bottling.name, microliters))
  claim if succeeds {
    is_saved(state, stamp, result)
      and result.tank == tank_id
      and result.event == :bottling(bottling)
  }

  offered = offers.offer(state, find_tank(state, tank_id), bottling.name, bottling.bottle_ml)
  if offered.obstacles.first() is some(obstacle) { fail refusal(obstacle) }
  if bottling.bottles > offered.bottles {
    if offered.limited_by is none {
      fail error.conflict(
        "There's wine for only {offered.bottles} bottles.",
        code: "not_enough_wine",
      )
    }

    fail error.conflict(
      "The name allows only {offered.bottles} more bottles.",
      code: "over_allowance",
    )
  }

  drawn = draw_from(edit state, tank_id, bottling.bottles * bottling.bottle_ml * wine.milliliter)
  var bottled = state.bottled_as(bottling.name)
  proof allowance.fair_draw_is_allowed(
    find_name(state, bottling.name),
    state.plots,
    bottled,
    find_tank(old state, tank_id).wine,
    offered.bottles * bottling.bottle_ml * 1_000,
    drawn.wine,
  )
  bottled.add(drawn.wine)
  state.bottled.put(bottling.name, bottled)
  write_down(edit state, stamp, tank_id, drawn.wine, :bottling(bottling))
}

// Undoes a record's work, and strikes it through.
pub fn void_record(edit state: State, id: Str, void: Void) -> Record {
  claim succeeds
    == ((old state).records.row(id) is some(was)
      and was.voided is none
      and not history.trace(old state, id).is_final
      and history.trace(old state, id).followers.is_empty()
      and (old state).tanks.row(was.tank) is not none)
  claim if succeeds { state.records.row(id) == result and result.voided == void }

  var record = error.found(state.records.get(id))
  if record.voided is not none { fail refusals.voided("record") }

  traced = history.trace(state, id)
  if traced.is_final {
    fail error.conflict(
      "Wine was moved down by that record or by work that follows it.",
      code: "moved_down",
    )
  }

  if traced.followers.first() is some(newest) { fail has_followers(traced.followers.size, newest) }

  // A tank that the record poured into still has that wine, so it can't have been removed.
  if not state.tanks.has(record.tank) {
    fail error.conflict(
      "The wine would go back to a tank that has been removed. Add that tank again first.",
      code: "tank_removed",
    )
  }

  undo(edit state, record, traced.rank)
  record.voided = void
  state.records.put(id, record)
  record
}

fn has_followers(count: Int, newest_id: Str) -> error.Error {
  // The store made this id, so it's safe in a reply or the log.
  newest = error.any_text("The newest is {newest_id}")
  error.conflict(
    "Void the record's followers first, of which it has {count}. {newest}.",
    code: "has_followers",
  )
}

// The record has to be the last work on its tanks, and not a move down. `rank` is what its tank had
// just before it.
fn undo(edit state: State, record: Record, rank: Rank) {
  match record.event {
    :pressing(pressing) => {
      _ = take_back(edit state, record.tank, record.wine)
      return_grapes(edit state.harvests, pressing.grapes)
    }
    :blend(blend) => {
      if blend.into == record.tank { panic("a blend takes two tanks") }
      moved = take_back(edit state, blend.into, record.wine)
      put_back(edit state, record.tank, moved)
    }
    :loss(_) => put_back(edit state, record.tank, at_rank(record.wine, rank))
    :bottling(bottling) => {
      return_allowance(edit state, bottling.name, record.wine)
      put_back(edit state, record.tank, at_rank(record.wine, rank))
    }
    :declassification(_) => panic("a declassification is final")
  }
}

fn at_rank(wine: Wine, rank: Rank) -> Batch {
  var batch = Batch(wine)
  batch.move_down(rank)
  batch
}

fn take_back(edit state: State, tank_id: Str, poured: Wine) -> Batch {
  var tank = state.tanks.get(tank_id) else panic("a tank that has wine is never removed")
  taken = tank.take_back(poured)
  state.tanks.put(tank_id, tank)
  taken
}

fn put_back(edit state: State, tank_id: Str, drawn: Batch) {
  var tank = state.tanks.get(tank_id) else panic("a void has checked that its tank is there")
  tank.put_back(drawn)
  state.tanks.put(tank_id, tank)
}

fn return_allowance(edit state: State, name_id: Str, unbottled: Wine) {
  claim if (old state).obeys_allowances() { state.obeys_allowances() }

  var bottled = state.bottled.get(name_id) else panic("every bottling counts against its name")
  bottled.take_back(unbottled)
  state.bottled.put(name_id, bottled)
}

fn return_grapes(edit harvests: store.Table<Text, Harvest>, grapes: [Grapes]) {
  claim have_regained(old harvests, harvests, grapes)

  for done, used in grapes {
    invariant have_regained(old harvests, harvests, grapes[..done])

    var harvest = harvests.get(used.harvest) else panic("a harvest is never removed")
    if harvest.voided is not none { panic("a harvest that's pressed isn't voided") }

    harvest.unpressed_kilograms += used.kilograms
    harvests.put(used.harvest, harvest)
  }
}

// Only the listed harvests differ. They're standing, and have gained just the listed kilograms.
spec fn have_regained(
  before: store.Table<Text, Harvest>,
  after: store.Table<Text, Harvest>,
  grapes: [Grapes],
) -> Bool {
  grapes.all(used => before.row(used.harvest) is not none) and every id: Text {
    if grapes.any(used => used.harvest == id) {
      before.row(id) is some(was)
        and after.row(id) is some(now)
        and was.voided is none
        and now == Harvest { ..was, unpressed_kilograms: now.unpressed_kilograms }
        and now.unpressed_kilograms - was.unpressed_kilograms == records.weight_from(id, grapes)
    } else {
      identical(after.row(id), before.row(id))
    }
  }
}

fn refusal(obstacle: Obstacle) -> error.Error {
  match obstacle {
    :empty => error.conflict("The tank is empty.", code: "not_enough_wine")
    :moved_down => error.conflict("The wine has been moved to a humbler name.", code: "moved_down")
    :outside_plots(_) =>
      error.conflict("Some of the wine is from other plots.", code: "outside_plots")
    :blend(_) => error.conflict("The wine misses a blend requirement.", code: "blend")
    :mixed_vintages(_) =>
      error.conflict("Too little of the wine is from one vintage.", code: "mixed_vintages")
  }
}
