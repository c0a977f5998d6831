// Whether one wine may be poured into another. Mixing can't be undone, so if it would cost either
// wine its rank or its bottles, someone has to confirm it.
import error { Sentence }
import server/saved_state { Tx }
import ./batch { Batch }
import ./liters
import ./names { Rank }
import ./offers
import ./records
import ./sentences
import ./state { owner_role, State }
import ./wine { Lot }

pub type Confirmation = unconfirmed | by_hand | by_owner

pub fn confirmation(tx: Tx, is_confirmed: Bool) -> Confirmation {
  if not is_confirmed { :unconfirmed } else if tx.role >= owner_role { :by_owner } else { :by_hand }
}

// A refusal gives no more names than this.
const most_names = 10

// Under every name, the mixture fills all but one of the 750 ml bottles that the two wines would
// apart, whichever of them was bottled first.
pub spec fn keeps_bottles(state: State, held: Batch, poured: Batch, mixed: Batch) -> Bool {
  every name_id: Text {
    if state.names.row(name_id) is not none {
      keeps_bottles_of(name_id, state, held, poured, mixed)
    }
  }
}

spec fn keeps_bottles_of(
  name_id: Str,
  state: State,
  held: Batch,
  poured: Batch,
  mixed: Batch,
) -> Bool {
  keeps_up_with(name_id, state, held, poured, mixed)
    and keeps_up_with(name_id, state, poured, held, mixed)
}

// `first` fills its whole offer, which is `count`. Of its own offer, `second` can then fill `more`.
spec fn keeps_up_with(
  name_id: Str,
  state: State,
  first: Batch,
  second: Batch,
  mixed: Batch,
) -> Bool {
  every count: Int, more: Int {
    if may_fill(count, name_id, state, first)
        and not may_fill(count + 1, name_id, state, first)
        and may_fill(more, name_id, state, second)
        and after_bottling(count, name_id, state, first) is some(later)
        and may_fill(more, name_id, later, second)
        and count + more >= 1 {
      may_fill(count + more - 1, name_id, state, mixed)
    }
  }
}

spec fn may_fill(count: Int, name_id: Str, state: State, batch: Batch) -> Bool {
  count == 0 or (count > 0 and offers.may_bottle(state, batch, name_id, count * 750_000))
}

// Fails unless `poured` may join what a tank has `held`, to make `mixed`.
pub fn check(state: State, held: Batch, poured: Batch, mixed: Batch, confirmed: Confirmation) {
  claim succeeds
    == (held.wine.volume == 0 or match confirmed {
      :by_owner => true
      :by_hand => held.best_rank == poured.best_rank
      :unconfirmed =>
        held.best_rank == poured.best_rank and keeps_bottles(state, held, poured, mixed)
    })

  if held.wine.volume == 0 or confirmed is :by_owner { return }

  moves_down = held.best_rank != poured.best_rank
  if confirmed is :by_hand {
    if moves_down {
      fail error.forbidden("Only the owner moves wine down.", code: "forbidden")
    }

    return
  }

  lost = shortfalls(state, held, poured, mixed)
  if moves_down { fail would_move_down(lost, held, poured) }
  if not lost.is_empty() { fail costs_bottles(lost, held) }
}

fn would_move_down(lost: [Shortfall], held: Batch, poured: Batch) -> error.Error {
  in_tank: Sentence = "the {liters.of(held.wine.volume)} liters already in the tank"
  ranks: Sentence =
    "The poured wine has rank {poured.best_rank}, and {in_tank} have rank {held.best_rank}."
  warning: Sentence = "Mixing them moves the better one down, which only the owner can confirm."
  error.conflict(sentences.join([ranks, warning] + describe(lost)), code: "would_move_down")
}

fn costs_bottles(lost: [Shortfall], held: Batch) -> error.Error {
  in_tank: Sentence = "The tank already has {liters.of(held.wine.volume)} liters."
  error.conflict(
    sentences.join(describe(lost) + [in_tank, "Confirm to mix them anyway."]),
    code: "costs_bottles",
  )
}

// Describes the best names first, and those of one rank by id.
fn describe(lost: [Shortfall]) -> List<Sentence> {
  lost.sorted_by(short => (short.rank, short.name[..])).first_items(most_names).map(short => {
    // A name's id has only letters, digits and hyphens, so it's safe in a reply or the log.
    error.any_text(
      "For {short.name}, the wines allow {short.apart} bottles apart and {short.mixed} mixed."
    )
  })
}

// A name of which mixing would cost more than a bottle.
data Shortfall { name: Text, rank: Rank, apart: Int, mixed: Int }

fn shortfalls(state: State, held: Batch, poured: Batch, mixed: Batch) -> List<Shortfall> {
  claim succeeds and result.is_empty() == keeps_bottles(state, held, poured, mixed)

  ids = state.names.all().keys()
  var found = List<Shortfall>()
  for done, id in ids {
    invariant found.is_empty()
      == every i in 0..done { keeps_bottles_of(ids[i], state, held, poured, mixed) }

    if shortfall(id, state, held, poured, mixed) is some(short) { found.push(short) }
  }

  found
}

fn shortfall(name_id: Str, state: State, held: Batch, poured: Batch, mixed: Batch) -> Shortfall? {
  claim succeeds == (state.names.row(name_id) is not none)
  claim if succeeds {
    (result is none) == keeps_bottles_of(name_id, state, held, poured, mixed)
  }

  together = offers.offer(state, mixed, name_id, records.usual_bottle)
  (of_held, of_poured) = (bottles_of(name_id, state, held), bottles_of(name_id, state, poured))

  // Apart they can't fill more than both offers, so most names need no trial bottling.
  if together.bottles >= of_held + of_poured - 1 { return none }

  held_first = of_held + bottles_next(name_id, state, of_held, held, poured)
  poured_first = of_poured + bottles_next(name_id, state, of_poured, poured, held)
  apart = max(held_first, poured_first)
  if together.bottles >= apart - 1 { return none }
  Shortfall { name: name_id, rank: together.rank, apart, mixed: together.bottles }
}

fn bottles_of(name_id: Str, state: State, batch: Batch) -> Int {
  claim succeeds == (state.names.row(name_id) is not none)
  claim if succeeds {
    result >= 0 and every count: Int {
      may_fill(count, name_id, state, batch) == (0 <= count <= result)
    }
  }

  offers.offer(state, batch, name_id, records.usual_bottle).bottles
}

// Returns what `second` would be offered after `count` bottles of `first`.
fn bottles_next(name_id: Str, state: State, count: Int, first: Batch, second: Batch) -> Int {
  claim succeeds == (state.names.row(name_id) is not none)
  claim if succeeds { may_fill(result, name_id, state, second) }
  claim if succeeds {
    after_bottling(count, name_id, state, first) is some(after)
      and result >= 0
      and every more: Int {
        may_fill(more, name_id, after, second) == (0 <= more <= result)
      }
  }

  later =
    after_bottling(count, name_id, state, first) else panic("an offer is of wine that's there")
  bottles_of(name_id, later, second)
}

// Returns the state with as much allowance used as this many bottles of a wine would use, or none
// if there isn't wine for them.
fn after_bottling(count: Int, name_id: Str, state: State, batch: Batch) -> State? {
  // The code and its claims both call this, so only these claims would notice a mistake in it.
  spec whole = batch.wine.volume
  claim (result is not none) == (0 <= count * 750_000 <= whole)
  claim if result is some(after) {
    identical(after, State { ..state, bottled: after.bottled }) and every lot: Lot {
      used = after.bottled_wine(name_id).amount(lot) - state.bottled_wine(name_id).amount(lot)
      if count > 0 {
        used >= 0
          and (used - 1) * whole < batch.wine.amount(lot) * count * 750_000 < (used + 1) * whole
      } else {
        used == 0
      }
    }
  }

  if count == 0 { return copy state }
  volume = count * records.usual_bottle * wine.milliliter
  if not 0 < volume <= batch.wine.volume { return none }

  var later = copy state, source = copy batch.wine, bottled = state.bottled_wine(name_id)
  bottled.add(source.draw(volume))
  later.bottled.put(name_id, bottled)
  later
}
