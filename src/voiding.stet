// Voiding a record, which undoes the work that cellar.stet did.
import error
import ./batch { Batch }
import ./harvests
import ./history
import ./names { Rank }
import ./records { Record }
import ./refusals
import ./state { State }
import ./voids { Void }
import ./wine { Wine }

// Undoes a record's work, and strikes it through.
pub fn void_record(edit state: State, id: Str, void: Void) -> Record {
  claim succeeds
    == ((old state).records.row(id) is some(was)
      and was.voided is none
      and not history.trace(old state, id).is_final
      and history.trace(old state, id).followers.is_empty()
      and (old state).tanks.row(was.tank) is not none)
  claim if succeeds { state.records.row(id) == result and result.voided == void }

  var record = error.found(state.records.get(id))
  if record.voided is not none { fail refusals.voided("record") }

  traced = history.trace(state, id)
  if traced.is_final {
    fail error.conflict(
      "Wine was moved down by that record or by work that follows it.",
      code: "moved_down",
    )
  }

  if traced.followers.first() is some(newest) { fail has_followers(traced.followers.size, newest) }

  // A tank that the record poured into still has that wine, so it can't have been removed.
  if not state.tanks.has(record.tank) {
    fail error.conflict(
      "The wine would go back to a tank that has been removed. Add that tank again first.",
      code: "tank_removed",
    )
  }

  undo(edit state, record, traced.rank)
  record.voided = void
  state.records.put(id, record)
  record
}

fn has_followers(count: Int, newest_id: Str) -> error.Error {
  // The store made this id, so it's safe in a reply or the log.
  newest = error.any_text("The newest is {newest_id}")
  error.conflict(
    "Void the record's followers first, of which it has {count}. {newest}.",
    code: "has_followers",
  )
}

// The record has to be the last work on its tanks, and not a move down. `rank` is what its tank had
// just before it.
fn undo(edit state: State, record: Record, rank: Rank) {
  match record.event {
    :pressing(pressing) => {
      _ = take_back(edit state, record.tank, record.wine)
      harvests.return_grapes(edit state.harvests, pressing.grapes)
    }
    :blend(blend) => {
      if blend.into == record.tank { panic("a blend takes two tanks") }
      moved = take_back(edit state, blend.into, record.wine)
      put_back(edit state, record.tank, moved)
    }
    :loss(_) => put_back(edit state, record.tank, at_rank(record.wine, rank))
    :bottling(bottling) => {
      return_allowance(edit state, bottling.name, record.wine)
      put_back(edit state, record.tank, at_rank(record.wine, rank))
    }
    :declassification(_) => panic("a declassification is final")
  }
}

fn at_rank(wine: Wine, rank: Rank) -> Batch {
  var batch = Batch(wine)
  batch.move_down(rank)
  batch
}

fn take_back(edit state: State, tank_id: Str, poured: Wine) -> Batch {
  var tank = state.tanks.get(tank_id) else panic("a tank that has wine is never removed")
  taken = tank.take_back(poured)
  state.tanks.put(tank_id, tank)
  taken
}

fn put_back(edit state: State, tank_id: Str, drawn: Batch) {
  var tank = state.tanks.get(tank_id) else panic("a void has checked that its tank is there")
  tank.put_back(drawn)
  state.tanks.put(tank_id, tank)
}

fn return_allowance(edit state: State, name_id: Str, unbottled: Wine) {
  claim if (old state).obeys_allowances() { state.obeys_allowances() }

  var bottled = state.bottled.get(name_id) else panic("every bottling counts against its name")
  bottled.take_back(unbottled)
  state.bottled.put(name_id, bottled)
}
