// The work that's done to wine, each piece of which makes a record: pressing, blending, losing,
// declassifying and bottling.
import error
import ./allowance
import ./audit
import ./batch { Batch }
import ./harvests
import ./liters
import ./mixing { Confirmation }
import ./offers
import ./qualifying { Obstacle }
import ./records { Blend, Bottling, Declassification, Event, Grapes, Loss, Pressing, Record }
import ./refusals { find_name, find_tank }
import ./stamps { Stamp }
import ./state { State }
import ./wine { Part, Wine }

// This is the only way that wine gets into a tank, except that a void puts it back.
fn pour_into(edit state: State, tank_id: Str, poured: Batch, confirmed: Confirmation) {
  claim if succeeds and confirmed is :unconfirmed and has_wine(old state, tank_id, 1) {
    (old state).tanks.row(tank_id) is some(was)
      and state.tanks.row(tank_id) is some(now)
      and mixing.keeps_bottles(old state, was, poured, now)
  }

  held = find_tank(state, tank_id)
  var mixed = copy held
  mixed.add(poured)
  mixing.check(state, held, poured, mixed, confirmed)
  spec checked = mixed
  state.tanks.put(tank_id, mixed)
  prove (old state).tanks.row(tank_id) is some(was) and identical(was, held)
  prove state.tanks.row(tank_id) is some(now) and identical(now, checked)
}

fn draw_from(edit state: State, tank_id: Str, volume: Part) -> Batch {
  var tank = find_tank(state, tank_id)
  if volume > tank.wine.volume {
    fail error.conflict(
      "The tank has only {liters.of(tank.wine.volume)} liters.",
      code: "not_enough_wine",
    )
  }

  drawn = tank.draw(volume)
  state.tanks.put(tank_id, tank)
  drawn
}

fn write_down(edit state: State, stamp: Stamp, tank: Str, wine: Wine, event: Event) -> Record {
  record = Record { at: stamp.at, by: stamp.by, tank, wine, event }
  state.records.insert(stamp.id, record)
  record
}

spec fn is_saved(state: State, stamp: Stamp, record: Record) -> Bool {
  state.records.row(stamp.id) is some(saved) and identical(saved, record)
}

spec fn has_wine(state: State, tank_id: Str, volume: Int) -> Bool {
  state.tanks.row(tank_id) is some(tank) and tank.wine.volume >= volume
}

pub fn press(
  edit state: State,
  stamp: Stamp,
  tank_id: Str,
  volume: Part,
  grapes: [Grapes],
  confirmed: Confirmation,
) -> Record {
  // Only `mixing.check` can refuse a pressing that's possible, and it comes last.
  spec is_possible = (old state).tanks.row(tank_id) is not none
    and harvests.has_grapes(old state, grapes)
    and volume <= 1_000_000 * grapes.sum(used => used.kilograms)
  claim is_possible == (mixing.check called)
  claim succeeds == (is_possible and mixing.check(confirmed: confirmed) returned _)
  claim if succeeds {
    is_saved(state, stamp, result)
      and result.tank == tank_id
      and result.wine.volume == volume
      and result.event is :pressing(pressing)
      and pressing.grapes == grapes
  }

  claim if succeeds { audit.is_shared_by_weight(result.wine, old state, grapes) }

  harvests.check_grapes(state, grapes)

  // Grapes can't give more than a liter for each kilogram. Drawing from that much shares the
  // pressing among its lots by weight.
  var most = Wine()
  for done, used in grapes {
    invariant audit.is_most_wine(most, old state, grapes[..done])
    invariant every i in 0..done { (old state).harvests.row(grapes[i].harvest) is not none }
    invariant every id: Text {
      match ((old state).harvests.row(id), state.harvests.row(id)) {
        (some(was), some(now)) => (now.plot, now.vintage) == (was.plot, was.vintage)
          and was.unpressed_kilograms - now.unpressed_kilograms
            == records.weight_from(id, grapes[..done])
        (was, now) => was is none and now is none
      }
    }

    most.add_lot(harvests.use_grapes(edit state.harvests, used), used.kilograms * wine.liter)
  }

  if volume > most.volume {
    fail error.new(422, "That's more than a liter for each kilogram.", code: "too_much_wine")
  }

  pressed = most.draw(volume)
  pour_into(edit state, tank_id, Batch(pressed), confirmed)
  write_down(edit state, stamp, tank_id, pressed, :pressing(Pressing { grapes }))
}

pub fn blend(
  edit state: State,
  stamp: Stamp,
  from: Str,
  into: Str,
  volume: Part,
  confirmed: Confirmation,
) -> Record {
  // Only `mixing.check` can refuse a blend that's possible, and it comes last.
  spec is_possible =
    from != into and has_wine(old state, from, volume) and has_wine(old state, into, 0)
  claim is_possible == (mixing.check called)
  claim succeeds == (is_possible and mixing.check(confirmed: confirmed) returned _)
  claim if succeeds {
    is_saved(state, stamp, result)
      and result.tank == from
      and result.wine.volume == volume
      and result.event is :blend(moved)
      and moved.into == into
  }

  // The tank that's filled is of no better rank, and the other gains nothing. The proof that wine
  // never moves back up needs this.
  claim if succeeds {
    (old state).tanks.row(from) is some(was)
      and state.tanks.row(from) is some(left)
      and state.tanks.row(into) is some(filled)
      and filled.best_rank >= was.best_rank
      and every lot, part in left.wine.parts { was.wine.amount(lot) >= part }
  }

  if from == into {
    fail error.new(422, "A blend takes two tanks.", code: "same_tank")
  }

  moved = draw_from(edit state, from, volume)
  pour_into(edit state, into, moved, confirmed)
  write_down(edit state, stamp, from, moved.wine, :blend(Blend { into }))
}

pub fn lose(edit state: State, stamp: Stamp, tank_id: Str, volume: Part, reason: Str) -> Record {
  claim succeeds == has_wine(old state, tank_id, volume)
  claim if succeeds {
    is_saved(state, stamp, result)
      and result.tank == tank_id
      and result.wine.volume == volume
      and result.event is :loss(loss)
      and loss.reason == reason
  }

  lost = draw_from(edit state, tank_id, volume)
  write_down(edit state, stamp, tank_id, lost.wine, :loss(Loss { reason }))
}

// Moves all of a tank's wine down to a name's rank. It needn't qualify for that name yet, since it
// may still be blended.
pub fn declassify(edit state: State, stamp: Stamp, tank_id: Str, name_id: Str) -> Record {
  claim succeeds
    == ((old state).tanks.row(tank_id) is some(held)
      and (old state).names.row(name_id) is some(name)
      and held.wine.volume > 0
      and name.rank >= held.best_rank)
  claim if succeeds {
    is_saved(state, stamp, result)
      and result.tank == tank_id
      and result.event is :declassification(moved)
      and moved.name == name_id
  }

  var tank = find_tank(state, tank_id)
  rank = find_name(state, name_id).rank
  if tank.wine.volume == 0 { fail refusal(:empty) }

  if rank < tank.best_rank { fail refusal(:moved_down) }

  tank.move_down(rank)
  state.tanks.put(tank_id, tank)
  event = Event.declassification(Declassification { name: name_id })
  write_down(edit state, stamp, tank_id, tank.wine, event)
}

// This goes by `offers.offer`, so that it can't disagree with the report.
pub fn bottle(edit state: State, stamp: Stamp, tank_id: Str, bottling: Bottling) -> Record {
  spec microliters = bottling.bottles * bottling.bottle_ml * 1_000
  claim succeeds
    == ((old state).tanks.row(tank_id) is some(tank)
      and offers.may_bottle(old state, tank, bottling.name, microliters))
  claim if succeeds {
    is_saved(state, stamp, result)
      and result.tank == tank_id
      and result.event == :bottling(bottling)
  }

  offered = offers.offer(state, find_tank(state, tank_id), bottling.name, bottling.bottle_ml)
  if offered.obstacles.first() is some(obstacle) { fail refusal(obstacle) }
  if bottling.bottles > offered.bottles {
    if offered.limited_by is none {
      fail error.conflict(
        "There's wine for only {offered.bottles} bottles.",
        code: "not_enough_wine",
      )
    }

    fail error.conflict(
      "The name allows only {offered.bottles} more bottles.",
      code: "over_allowance",
    )
  }

  drawn = draw_from(edit state, tank_id, bottling.bottles * bottling.bottle_ml * wine.milliliter)
  var bottled = state.bottled_wine(bottling.name)
  proof allowance.fair_draw_is_allowed(
    find_name(state, bottling.name),
    state.plots,
    bottled,
    find_tank(old state, tank_id).wine,
    offered.bottles * bottling.bottle_ml * 1_000,
    drawn.wine,
  )
  bottled.add(drawn.wine)
  state.bottled.put(bottling.name, bottled)
  write_down(edit state, stamp, tank_id, drawn.wine, :bottling(bottling))
}

fn refusal(obstacle: Obstacle) -> error.Error {
  match obstacle {
    :empty => error.conflict("The tank is empty.", code: "not_enough_wine")
    :moved_down => error.conflict("The wine has been moved to a humbler name.", code: "moved_down")
    :outside_plots(_) =>
      error.conflict("Some of the wine is from other plots.", code: "outside_plots")
    :blend(_) => error.conflict("The wine misses a blend requirement.", code: "blend")
    :mixed_vintages(_) =>
      error.conflict("Too little of the wine is from one vintage.", code: "mixed_vintages")
  }
}
