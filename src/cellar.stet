// What the winery's people can do to the stored data. A function that fails may have made some of
// its edits, and relies on the store to discard them.
import error
import time
import server/saved_state { Tx }
import ./names { Name }
import ./state { State }
import ./vineyard { Harvest, Kilograms, Vintage }

// The id of a new record, and when and by whom it's made.
pub data Stamp { id: Text, at: Moment, by: Text }

// This keeps the caller's name and not their id, since a record outlasts their account.
pub fn stamp(edit tx: Tx) -> Stamp {
  member = tx.members.get(tx.user_id) else panic("the store has checked the caller")
  Stamp { id: tx.new_id(), at: tx.now, by: member.name }
}

fn unknown(kind: Literal) -> error.Error {
  error.new(422, "There's no such {kind}.", code: "unknown_{kind}")
}

pub fn set_name(edit state: State, id: Str, name: Name) {
  if not name.plots.all(plot => state.plots.has(plot)) { fail unknown("plot") }

  if state.names.get(id) is some(earlier) and earlier.rank != name.rank {
    fail error.conflict("A name's rank can't change.", code: "rank_is_fixed")
  }

  state.names.put(id, name)
}

pub fn add_harvest(
  edit state: State,
  stamp: Stamp,
  plot: Str,
  vintage: Vintage,
  kilograms: Kilograms,
) -> Harvest {
  if not state.plots.has(plot) { fail unknown("plot") }

  // Otherwise this year's surplus could be bottled under next year's allowance.
  if vintage > time.date(stamp.at).year {
    fail error.new(422, "That vintage hasn't begun.", code: "future_vintage")
  }

  harvest = Harvest {
    plot,
    vintage,
    kilograms,
    unpressed_kilograms: kilograms,
    recorded_at: stamp.at,
    recorded_by: stamp.by,
  }

  state.harvests.insert(stamp.id, harvest)
  harvest
}
