// A quantity of wine that knows which plots and vintages it came from.
import decimal
import json { Json }
import server/store
import ./vineyard { Vintage }

// Volumes are whole microliters. With so fine a unit, rounding doesn't change the blend that's left
// in a tank by enough to matter, even for the last bottle.
pub type Volume = Int where it >= 0

pub const milliliter = 1_000
pub const liter = 1_000_000

// The wine of one plot in one vintage. Allowances are kept by lot.
pub data Lot { plot: Text, vintage: Vintage }
pub Lot is Json

// A lot that's used up is left out, so that it can't keep a tank from qualifying for a name.
pub type Part = Int where it >= 1

pub type Wine { pub readonly parts: Map<Lot, Part> = Map(), pub readonly volume: Volume = 0 }
  claim @volume == @parts.values().sum()

pub Wine is store.Row

pub fn Wine.new() -> Wine { Wine {} }

pub fn Wine.amount(self, lot: Lot) -> Volume { @parts.get(lot) else 0 }

pub fn Wine.add_lot(edit self, lot: Lot, volume: Volume) {
  claim @volume == old @volume + volume
  claim every other: Lot {
    @amount(other) == (old self).amount(other) + if other == lot { volume } else { 0 }
  }

  if volume == 0 { return }
  @parts[lot] = @amount(lot) + volume
  @volume += volume
}

pub fn Wine.add(edit self, added: Wine) {
  claim @volume == old @volume + added.volume
  claim every lot: Lot { @amount(lot) == (old self).amount(lot) + added.amount(lot) }

  for lot, part in added.parts {
    invariant @volume + _rest.entry_list().sum(entry => entry.value) == old @volume + added.volume

    @add_lot(lot, part)
  }
}

// Takes out this much, evenly mixed, and returns it.
pub fn Wine.draw(edit self, volume: Volume) -> Wine {
  require 1 <= volume <= @volume

  claim result.volume == volume and @volume == old @volume - volume
  claim every lot: Lot { @amount(lot) + result.amount(lot) == (old self).amount(lot) }

  // Each lot gives its exact share, to within a microliter.
  spec whole = old @volume
  claim every lot: Lot {
    (result.amount(lot) - 1) * whole < (old self).amount(lot) * volume
      and (old self).amount(lot) * volume < (result.amount(lot) + 1) * whole
  }

  lots = @parts.keys()
  parts = @parts.values().map(part => Int(part))
  shares = decimal.split_by_weights(volume, parts) else panic("there's some wine to draw")
  var drawn = Wine {}, left = Wine {}
  for i, lot in lots {
    invariant drawn.volume == shares[..i].sum()
    invariant left.volume == parts[..i].sum() - shares[..i].sum()
    invariant every j in 0..i {
      drawn.amount(lots[j]) == shares[j] and left.amount(lots[j]) == parts[j] - shares[j]
    }

    invariant every other: Lot {
      lots[..i].has(other) or (drawn.amount(other) == 0 and left.amount(other) == 0)
    }

    drawn.add_lot(lot, shares[i])
    left.add_lot(lot, parts[i] - shares[i])
  }

  self = left
  drawn
}

// Undoes `add`. The lots that this uses up are those that `add` put last, so the rest keep their
// order.
pub fn Wine.take_back(edit self, added: Wine) {
  require every lot, part in added.parts { part <= @amount(lot) }

  claim @volume == old @volume - added.volume
  claim every lot: Lot { @amount(lot) == (old self).amount(lot) - added.amount(lot) }

  for lot, part in added.parts {
    invariant @volume - _rest.entry_list().sum(entry => entry.value) == old @volume - added.volume
    invariant every other: Lot {
      @amount(other)
        == (old self).amount(other) - if _rest.has(other) { 0 } else { added.amount(other) }
    }

    left = @amount(lot) - part
    if left == 0 { _ = @parts.swap_remove(lot) } else { @parts[lot] = left }
    @volume -= part
  }
}

// Undoes `draw`. Unlike `add`, this gives a lot that was used up its old place, because the order
// of the lots decides which gets the odd microliter in a later draw.
pub fn Wine.put_back(edit self, drawn: Wine) {
  claim @volume == old @volume + drawn.volume
  claim every lot: Lot { @amount(lot) == (old self).amount(lot) + drawn.amount(lot) }

  // Both wines have their lots in the old order, so this merges them. A draw can use up one lot and
  // take none of another only if the two were tied, and a tie goes to the earlier. So the one that
  // was used up comes first.
  kept = @parts.entry_list()
  var whole = Wine {}, next = 0
  for lot, part in drawn.parts {
    invariant 0 <= next <= kept.size
    invariant whole.volume + _rest.entry_list().sum(entry => entry.value)
      == drawn.volume + kept[..next].sum(entry => entry.value)
    invariant every other: Lot {
      whole.amount(other)
        == amount_in(kept[..next], other) + if _rest.has(other) { 0 } else { drawn.amount(other) }
    }

    spec merged = whole
    spec from = next
    while @parts.has(lot) and not whole.parts.has(lot) {
      invariant 0 <= next <= kept.size
      invariant whole.volume - kept[..next].sum(entry => entry.value)
        == merged.volume - kept[..from].sum(entry => entry.value)
      invariant every other: Lot {
        whole.amount(other) - amount_in(kept[..next], other)
          == merged.amount(other) - amount_in(kept[..from], other)
      }

      whole.add_lot(kept[next].key, kept[next].value)
      next += 1
    }

    whole.add_lot(lot, part)
  }

  for at in next..kept.size {
    invariant whole.volume == drawn.volume + kept[..at].sum(entry => entry.value)
    invariant every lot: Lot {
      whole.amount(lot) == drawn.amount(lot) + amount_in(kept[..at], lot)
    }

    whole.add_lot(kept[at].key, kept[at].value)
  }

  prove every lot: Lot { amount_in(kept, lot) == @amount(lot) } by {
    lists_each_lot_once(self, lot, kept.size)
  }

  self = whole
}

spec fn amount_in(entries: [MapEntry<Lot, Part>], lot: Lot) -> Int {
  entries.sum(entry => if entry.key == lot { entry.value } else { 0 })
}

proof fn lists_each_lot_once(wine: Wine, lot: Lot, count: Int) {
  require 0 <= count <= wine.parts.size

  spec listed = wine.parts.entry_list()[..count]
  claim amount_in(listed, lot)
    == if listed.any(entry => entry.key == lot) { wine.amount(lot) } else { 0 }

  if count > 0 { lists_each_lot_once(wine, lot, count - 1) }
}
