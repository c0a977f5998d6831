// How much wine may be bottled under a name. Each plot has its own allowance in each vintage.
import ./names { Name }
import ./vineyard { Plots }
import ./wine { Lot, Volume, Wine }

const square_meters_per_hectare = 10_000

// Returns how much of a lot may ever carry the name, or none if there's no limit.
pub fn for_lot(name: Name, plots: Plots, lot: Lot) -> Volume? {
  claim every microliters: Int {
    allows(name, plots, lot, microliters) == (result is none or microliters <= (result else 0))
  }

  if not name.plots.has(lot.plot) { return 0 }
  plot = plots.get(lot.plot) else return 0
  liters_per_hectare = try name.limit_in(lot.vintage)
  liters_per_hectare * plot.hectares.units * (wine.liter / square_meters_per_hectare)
}

// The spec's own words, for the claims: so many liters for each hectare of the name's plots.
pub spec fn allows(name: Name, plots: Plots, lot: Lot, microliters: Int) -> Bool {
  plot = plots.row(lot.plot) else return microliters <= 0
  if not name.plots.has(lot.plot) { return microliters <= 0 }
  match (name.vintage_limits.get(lot.vintage), name.liters_per_hectare) {
    (some(limit), _) | (none, some(limit)) =>
      microliters * 10_000 <= limit * 1_000_000 * plot.hectares.units
    (none, none) => true
  }
}

// Whether each lot of what's been bottled under the name is within its allowance.
pub fn covers(name: Name, plots: Plots, bottled: Wine) -> Bool {
  claim result == every lot, part in bottled.parts { allows(name, plots, lot, part) }

  for lot, part in bottled.parts {
    if for_lot(name, plots, lot) is some(allowed) and part > allowed { return false }
  }

  true
}

// The most of a wine that may still be bottled. `limited_by` is the lot whose allowance runs out
// first, or none if all of the wine may be.
pub data Room { volume: Volume, limited_by: Lot? }

// Each lot's exact share of this much of the wine fits in what that lot has left.
pub spec fn fits(volume: Int, wine: Wine, name: Name, plots: Plots, bottled: Wine) -> Bool {
  every lot, part in wine.parts {
    if for_lot(name, plots, lot) is some(allowed) {
      part * volume <= (allowed - bottled.amount(lot)) * wine.volume
    }
  }
}

// Rounding can't take a lot over its allowance, since both are whole microliters.
pub proof fn fair_draw_is_allowed(
  name: Name,
  plots: Plots,
  bottled: Wine,
  wine: Wine,
  most: Int,
  drawn: Wine,
) {
  require fits(most, wine, name, plots, bottled), drawn.volume <= most, wine.volume > 0
  require every lot: Lot {
    (drawn.amount(lot) - 1) * wine.volume < wine.amount(lot) * drawn.volume
  }

  claim every lot, part in drawn.parts { allows(name, plots, lot, bottled.amount(lot) + part) }
}

// `bottled` is all that already carries the name.
pub fn room_for(wine: Wine, name: Name, plots: Plots, bottled: Wine) -> Room {
  claim result.volume <= wine.volume
  claim fits(result.volume, wine, name, plots, bottled)

  // Nothing is held back without cause.
  claim match result.limited_by {
    none => result.volume == wine.volume
    some(lot) => wine.parts.has(lot)
      and for_lot(name, plots, lot) is some(allowed)
      and wine.amount(lot) * (result.volume + 1) > (allowed - bottled.amount(lot)) * wine.volume
  }

  claim every volume in 0..=wine.volume {
    fits(volume, wine, name, plots, bottled) == (volume <= result.volume)
  }

  var room = Room { volume: wine.volume, limited_by: none }
  for lot, part in wine.parts {
    allowed = for_lot(name, plots, lot) else continue
    left = Volume.of(allowed - bottled.amount(lot)) else panic("a name is never over its allowance")
    if left >= part { continue }

    volume = wine.volume.mul_div(left, part, :floor) else panic("it's less than the whole")
    if volume < room.volume { room = Room { volume, limited_by: lot } }
  }

  room
}
