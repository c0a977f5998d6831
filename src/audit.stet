// Whether a change did just what its record says. state_rules.stet asks these of every change. They
// judge the work of cellar.stet, harvests.stet and voiding.stet, so they mustn't call those.
import ./history
import ./names { Rank }
import ./qualifying
import ./records { Grapes, Record }
import ./state { State }
import ./wine { Lot, Wine }

// Whether the record is about this tank.
pub fn mentions(record: Record, tank_id: Str) -> Bool {
  record.tank == tank_id or (record.event is :blend(blend) and blend.into == tank_id)
}

// Each tank that the record mentions gains or loses just the record's wine, lot for lot.
pub fn moves_its_wine(before: State, after: State, record: Record) -> Bool {
  was = before.tanks.get(record.tank) else return false
  now = after.tanks.get(record.tank) else return false
  record.wine.volume > 0 and match record.event {
    :pressing(_) => is_sum(now.wine, was.wine, record.wine)
    :loss(_) | :bottling(_) => is_sum(was.wine, now.wine, record.wine)
    :blend(blend) => is_sum(was.wine, now.wine, record.wine)
      and before.tanks.get(blend.into) is some(into)
      and after.tanks.get(blend.into) is some(filled)
      and is_sum(filled.wine, into.wine, record.wine)
    :declassification(_) => now.wine == was.wine and record.wine == was.wine
  }
}

fn is_sum(whole: Wine, first: Wine, second: Wine) -> Bool {
  claim result == every lot: Lot { whole.amount(lot) == first.amount(lot) + second.amount(lot) }

  every lot, part in whole.parts { part == first.amount(lot) + second.amount(lot) }
    and every lot, _ in first.parts { whole.parts.has(lot) }
    and every lot, _ in second.parts { whole.parts.has(lot) }
}

// A bottling takes just the wine that its bottles hold.
pub fn fills_its_bottles(record: Record) -> Bool {
  :bottling(bottling) = record.event else return true
  record.wine.volume == bottling.bottles * bottling.bottle_ml * 1_000
}

// The tank is judged and not the record, whose lots are rounded. `draws_evenly` ties the two.
pub fn earns_its_name(before: State, record: Record) -> Bool {
  claim result
    == if record.event is :bottling(bottling) {
      before.names.row(bottling.name) is some(name)
        and before.tanks.row(record.tank) is some(tank)
        and qualifying.is_fit_for(name, before.plots, tank)
    } else {
      true
    }

  :bottling(bottling) = record.event else return true
  before.names.get(bottling.name) is some(name)
    and before.tanks.get(record.tank) is some(tank)
    and qualifying.obstacles(name, before.plots, tank).is_empty()
}

// A declassification gives its tank the name's rank, and a blend gives the tank that it fills the
// humbler of the two. Any other tank that still has wine keeps its rank.
pub fn sets_its_rank(before: State, after: State, record: Record) -> Bool {
  was = rank_of_tank(before, record.tank) else return false
  now = rank_of_tank(after, record.tank) else return false
  is_kept = now == was or after.tanks.read(record.tank, tank => tank.wine.volume) == 0
  match record.event {
    :pressing(_) | :loss(_) | :bottling(_) => is_kept
    :blend(blend) => is_kept
      and rank_of_tank(before, blend.into) is some(other)
      and rank_of_tank(after, blend.into) == max(was, other)
    :declassification(moved) => before.names.read(moved.name, name => name.rank) == now
  }
}

// Whether a pressing or a blend leaves both the wine that's poured and any that it joins at the
// rank that they had.
pub fn moves_neither_down(before: State, after: State, record: Record) -> Bool {
  match record.event {
    :pressing(_) => keeps_both_ranks(before, after, record.tank, poured: 1)
    :blend(blend) => keeps_both_ranks(before, after, blend.into, rank_of_tank(before, record.tank))
    :loss(_) | :declassification(_) | :bottling(_) => true
  }
}

fn keeps_both_ranks(before: State, after: State, tank_id: Str, poured: Rank?) -> Bool {
  held = before.tanks.get(tank_id) else return false
  mixed = rank_of_tank(after, tank_id)
  mixed == poured and (held.wine.volume == 0 or mixed == held.best_rank)
}

// In a void, a tank that has wine both before and after keeps its rank, and a blend's wine goes
// back at the rank of the tank that it was in.
pub fn void_keeps_ranks(before: State, after: State, record: Record) -> Bool {
  is_kept = after.tanks.all_changes(before.tanks, (_, was, now) => match (was, now) {
    (some(earlier), some(later)) =>
      earlier.wine.volume == 0 or later.wine.volume == 0 or earlier.best_rank == later.best_rank
    else => true
  })

  :blend(blend) = record.event else return is_kept
  is_kept and rank_of_tank(after, record.tank) == rank_of_tank(before, blend.into)
}

// Whether no standing record after this one mentions any of its tanks.
pub fn is_last_work(state: State, id: Str, record: Record) -> Bool {
  for row in state.records.all().after(id) {
    is_follower = row.read(later => {
      later.voided is none
        and (mentions(later, record.tank)
          or (record.event is :blend(blend) and mentions(later, blend.into)))
    })

    if is_follower { return false }
  }

  true
}

// Whether a voided record's tanks have the ranks that the standing records give them.
pub fn has_standing_ranks(after: State, record: Record) -> Bool {
  tank_ids = record.tanks()
  ranks = history.ranks(after, tank_ids)
  every i, tank_id in tank_ids { rank_of_tank(after, tank_id) == ranks[i] }
}

fn rank_of_tank(state: State, tank_id: Str) -> Rank? {
  state.tanks.read(tank_id, tank => tank.best_rank)
}

// A blend, a loss or a bottling can't pick its lots, such as those that have some allowance left.
pub fn draws_evenly(before: State, record: Record) -> Bool {
  match record.event {
    :pressing(_) | :declassification(_) => true
    :blend(_) | :loss(_) | :bottling(_) =>
      before.tanks.get(record.tank) is some(tank) and is_even_share(record.wine, tank.wine)
  }
}

// Whether `drawn` has its exact share of each lot of `whole`, to within a microliter, and no other.
fn is_even_share(drawn: Wine, whole: Wine) -> Bool {
  claim result
    == (0 < drawn.volume <= whole.volume and every lot: Lot {
      (drawn.amount(lot) - 1) * whole.volume < whole.amount(lot) * drawn.volume
        and whole.amount(lot) * drawn.volume < (drawn.amount(lot) + 1) * whole.volume
    })

  if not 0 < drawn.volume <= whole.volume { return false }
  every lot, _ in drawn.parts { whole.parts.has(lot) } and every lot, part in whole.parts {
    error = i128(drawn.amount(lot)) * i128(whole.volume) - i128(part) * i128(drawn.volume)
    -i128(whole.volume) < error < i128(whole.volume)
  }
}

// Each harvest that a pressing lists loses just the kilograms that are listed, and no other does.
pub fn uses_its_grapes(before: State, after: State, record: Record) -> Bool {
  moves_its_grapes(before, after, record, direction: -1)
}

// Likewise, they gain those kilograms when the pressing is voided.
pub fn returns_its_grapes(before: State, after: State, record: Record) -> Bool {
  moves_its_grapes(before, after, record, direction: 1)
}

inline fn moves_its_grapes(before: State, after: State, record: Record, direction: i128) -> Bool {
  :pressing(pressing) = record.event else return true
  others_are_same = after.harvests.all_changes(before.harvests, (id, was, _) => {
    was is none or pressing.grapes.any(used => used.harvest == id)
  })

  others_are_same and pressing.grapes.all(used => {
    before.harvests.get(used.harvest) is some(was)
      and after.harvests.get(used.harvest) is some(now)
      and i128(now.unpressed_kilograms - was.unpressed_kilograms)
        == direction * kilograms_from(used.harvest, pressing.grapes)
  })
}

fn kilograms_from(harvest_id: Str, grapes: [Grapes]) -> i128 {
  claim never panics
  claim result == records.weight_from(harvest_id, grapes)

  var total: i128 = 0
  for used in grapes {
    if used.harvest == harvest_id { total += i128(used.kilograms) }
  }

  total
}

// A pressing's wine is shared among its grapes' lots by weight, at up to a liter for each kilogram.
pub fn is_from_its_grapes(before: State, record: Record) -> Bool {
  claim result
    == if record.event is :pressing(pressing) {
      is_shared_by_weight(record.wine, before, pressing.grapes)
    } else {
      true
    }

  :pressing(pressing) = record.event else return true
  most_wine(before, pressing.grapes) is some(most) and is_even_share(record.wine, most)
}

pub spec fn is_shared_by_weight(pressed: Wine, state: State, grapes: [Grapes]) -> Bool {
  most = 1_000_000 * grapes.sum(used => used.kilograms)
  grapes.all(used => state.harvests.row(used.harvest) is not none)
    and 0 < pressed.volume <= most
    and every lot: Lot {
      of_lot = 1_000_000 * grapes.sum(used => weight_in(lot, state, used))
      (pressed.amount(lot) - 1) * most < of_lot * pressed.volume < (pressed.amount(lot) + 1) * most
    }
}

// Returns a liter for each kilogram, or none if a harvest is unknown.
fn most_wine(state: State, grapes: [Grapes]) -> Wine? {
  claim (result is not none) == grapes.all(used => state.harvests.row(used.harvest) is not none)
  claim if result is some(most) { is_most_wine(most, state, grapes) }

  var most = Wine()
  for used in grapes {
    harvest = try state.harvests.get(used.harvest)
    most.add_lot(Lot { plot: harvest.plot, vintage: harvest.vintage }, used.kilograms * 1_000_000)
  }

  most
}

// Whether each lot of `most` has a liter for each kilogram of that plot's grapes in that vintage.
pub spec fn is_most_wine(most: Wine, state: State, grapes: [Grapes]) -> Bool {
  most.volume == 1_000_000 * grapes.sum(used => used.kilograms) and every lot: Lot {
    most.amount(lot) == 1_000_000 * grapes.sum(used => weight_in(lot, state, used))
  }
}

spec fn weight_in(lot: Lot, state: State, used: Grapes) -> Int {
  harvest = state.harvests.row(used.harvest) else return 0
  if harvest.plot == lot.plot and harvest.vintage == lot.vintage { used.kilograms } else { 0 }
}
