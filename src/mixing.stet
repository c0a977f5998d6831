// Whether one wine may be poured into another. Mixing can't be undone, so if it would cost either
// wine its rank or its bottles, someone has to confirm it.
import error { Sentence }
import server/saved_state { Tx }
import ./batch { Batch }
import ./cellar
import ./liters
import ./names { Rank }
import ./records
import ./state { owner_role, State }

pub type Confirmation = unconfirmed | by_hand | by_owner

pub fn confirmation(tx: Tx, is_confirmed: Bool) -> Confirmation {
  if not is_confirmed { :unconfirmed } else if tx.role >= owner_role { :by_owner } else { :by_hand }
}

// Under every name, the mixture fills all but one of the 750 ml bottles that a wine would alone.
pub spec fn keeps_bottles(state: State, alone: Batch, mixed: Batch) -> Bool {
  every name_id: Text {
    if state.names.row(name_id) is not none { keeps_bottles_of(name_id, state, alone, mixed) }
  }
}

spec fn keeps_bottles_of(name_id: Str, state: State, alone: Batch, mixed: Batch) -> Bool {
  every count: Int {
    if count >= 2 and cellar.may_bottle(state, alone, name_id, count * 750_000) {
      cellar.may_bottle(state, mixed, name_id, (count - 1) * 750_000)
    }
  }
}

// Fails unless `poured` may join what a tank has `held`, to make `mixed`.
pub fn check(state: State, held: Batch, poured: Batch, mixed: Batch, confirmed: Confirmation) {
  claim succeeds
    == (held.wine.volume == 0 or match confirmed {
      :by_owner => true
      :by_hand => held.best_rank == poured.best_rank
      :unconfirmed => held.best_rank == poured.best_rank
        and keeps_bottles(state, held, mixed)
        and keeps_bottles(state, poured, mixed)
    })

  if held.wine.volume == 0 or confirmed is :by_owner { return }

  if held.best_rank != poured.best_rank {
    if confirmed is :unconfirmed { fail would_move_down(held, poured) }
    fail error.forbidden("Only the owner moves wine down.", code: "forbidden")
  }

  if confirmed is :unconfirmed and best_shortfall(state, held, poured, mixed) is some(short) {
    fail costs_bottles(short, held)
  }
}

fn would_move_down(held: Batch, poured: Batch) -> error.Error {
  in_tank: Sentence = "the {liters.of(held.wine.volume)} liters already in the tank"
  ranks: Sentence =
    "The poured wine has rank {poured.best_rank}, and {in_tank} have rank {held.best_rank}."
  error.conflict(
    "{ranks} Mixing them moves the better one down, which only the owner can confirm.",
    code: "would_move_down",
  )
}

fn costs_bottles(short: Shortfall, held: Batch) -> error.Error {
  // A name's id has only letters, digits and hyphens, so it's safe in a reply or the log.
  alone = error.any_text("One of these wines allows {short.alone} bottles of {short.name} alone")
  in_tank: Sentence = "The tank already has {liters.of(held.wine.volume)} liters."
  error.conflict(
    "{alone}, but the mixture would allow {short.mixed}. {in_tank} Confirm to mix them anyway.",
    code: "costs_bottles",
  )
}

// A name of which the mixture allows too few bottles. `alone` is the larger of the two wines'
// counts.
data Shortfall { name: Text, rank: Rank, alone: Int, mixed: Int }

// Returns the best name that mixing would cost more than a bottle, and of several, the first by id.
fn best_shortfall(state: State, held: Batch, poured: Batch, mixed: Batch) -> Shortfall? {
  claim succeeds
    and (result is none)
      == (keeps_bottles(state, held, mixed) and keeps_bottles(state, poured, mixed))

  ids = state.names.all().keys()
  var found = List<Shortfall>()
  for done, id in ids {
    invariant found.is_empty() == every i in 0..done {
      keeps_bottles_of(ids[i], state, held, mixed)
        and keeps_bottles_of(ids[i], state, poured, mixed)
    }

    if shortfall(id, state, held, poured, mixed) is some(short) { found.push(short) }
  }

  found.min_by(short => (short.rank, short.name[..]))
}

fn shortfall(name_id: Str, state: State, held: Batch, poured: Batch, mixed: Batch) -> Shortfall? {
  claim succeeds == (state.names.row(name_id) is not none)
  claim if succeeds {
    (result is none)
      == (keeps_bottles_of(name_id, state, held, mixed)
        and keeps_bottles_of(name_id, state, poured, mixed))
  }

  together = cellar.offer(state, mixed, name_id, records.usual_bottle)
  alone = max(
    cellar.offer(state, held, name_id, records.usual_bottle).bottles,
    cellar.offer(state, poured, name_id, records.usual_bottle).bottles,
  )

  if together.bottles >= alone - 1 { return none }
  Shortfall { name: name_id, rank: together.rank, alone, mixed: together.bottles }
}
