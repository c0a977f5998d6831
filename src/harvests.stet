// Entering and voiding harvests, and keeping count of their unpressed grapes.
import error
import time
import server/store
import ./records { Grapes }
import ./refusals
import ./stamps { Stamp }
import ./state { State }
import ./vineyard { Harvest, Kilograms, Vintage }
import ./voids { Void }
import ./wine { Lot }

pub fn add_harvest(
  edit state: State,
  stamp: Stamp,
  plot: Str,
  vintage: Vintage,
  kilograms: Kilograms,
) -> Harvest {
  land = state.plots.get(plot) else fail refusals.unknown("plot")

  // Otherwise this year's surplus could be bottled under next year's allowance.
  if vintage > time.date(stamp.at).year {
    fail error.new(422, "That vintage hasn't begun.", code: "future_vintage")
  }

  if not land.has_vintage(vintage) {
    fail error.conflict("That's outside the plot's vintages.", code: "outside_vintages")
  }

  harvest = Harvest {
    plot,
    vintage,
    kilograms,
    unpressed_kilograms: kilograms,
    recorded_at: stamp.at,
    recorded_by: stamp.by,
  }

  state.harvests.insert(stamp.id, harvest)
  harvest
}

pub fn void_harvest(edit state: State, id: Str, void: Void) -> Harvest {
  claim succeeds
    == ((old state).harvests.row(id) is some(was)
      and was.voided is none
      and was.unpressed_kilograms == was.kilograms)
  claim if succeeds { state.harvests.row(id) == result and result.voided == void }

  var harvest = error.found(state.harvests.get(id))
  if harvest.voided is not none { fail refusals.voided("harvest") }

  if harvest.unpressed_kilograms < harvest.kilograms {
    fail error.conflict("A standing pressing uses some of that harvest.", code: "already_pressed")
  }

  harvest.voided = void
  state.harvests.put(id, harvest)
  harvest
}

pub spec fn has_grapes(state: State, grapes: [Grapes]) -> Bool {
  every used in grapes {
    state.harvests.row(used.harvest) is some(harvest)
      and harvest.voided is none
      and records.weight_from(used.harvest, grapes) <= harvest.unpressed_kilograms
  }
}

// Fails unless standing harvests have all of these grapes left. One may be listed more than once.
pub fn check_grapes(state: State, grapes: [Grapes]) {
  claim succeeds == has_grapes(state, grapes)

  if grapes.any(used => state.harvests.get(used.harvest)?.voided is not none) {
    fail refusals.voided("harvest")
  }

  var wanted = Map<Text, Int>()
  for done, used in grapes {
    invariant every id: Text {
      (wanted.get(id) else 0) == records.weight_from(id, grapes[..done])
    }

    invariant has_grapes(state, grapes[..done])

    left = state.harvests.read(used.harvest, harvest => harvest.unpressed_kilograms)
      else fail refusals.unknown("harvest")
    total = (wanted.get(used.harvest) else 0) + used.kilograms
    if total > left {
      fail error.conflict(
        "A harvest has only {left} kilograms left to press.",
        code: "not_enough_grapes",
      )
    }

    wanted[used.harvest] = total
  }
}

// Takes grapes that `check_grapes` has passed out of their harvest, and returns their lot.
pub fn use_grapes(edit harvests: store.Table<Text, Harvest>, grapes: Grapes) -> Lot {
  var harvest = harvests.get(grapes.harvest) else panic("a pressing has checked its grapes")
  harvest.unpressed_kilograms -= grapes.kilograms
  harvests.put(grapes.harvest, harvest)
  Lot { plot: harvest.plot, vintage: harvest.vintage }
}

// Gives a voided pressing's grapes back to their harvests.
pub fn return_grapes(edit harvests: store.Table<Text, Harvest>, grapes: [Grapes]) {
  claim have_regained(old harvests, harvests, grapes)

  for done, used in grapes {
    invariant have_regained(old harvests, harvests, grapes[..done])

    var harvest = harvests.get(used.harvest) else panic("a harvest is never removed")
    if harvest.voided is not none { panic("a harvest that's pressed isn't voided") }

    harvest.unpressed_kilograms += used.kilograms
    harvests.put(used.harvest, harvest)
  }
}

// Only the listed harvests differ. They're standing, and have gained just the listed kilograms.
pub spec fn have_regained(
  before: store.Table<Text, Harvest>,
  after: store.Table<Text, Harvest>,
  grapes: [Grapes],
) -> Bool {
  grapes.all(used => before.row(used.harvest) is not none) and every id: Text {
    if grapes.any(used => used.harvest == id) {
      before.row(id) is some(was)
        and after.row(id) is some(now)
        and was.voided is none
        and now == Harvest { ..was, unpressed_kilograms: now.unpressed_kilograms }
        and now.unpressed_kilograms - was.unpressed_kilograms == records.weight_from(id, grapes)
    } else {
      identical(after.row(id), before.row(id))
    }
  }
}
