// Volumes as the routes read and write them.
import json { Json }
import ./vineyard { Vintage }
import ./wine { Volume, Wine }

// The last of the six places is a microliter, which is Volume's unit.
pub type Liters = Decimal(6)

// What a request may press, move or lose at one time.
pub type Amount = Liters where 0 < it <= 10_000_000

pub fn of(volume: Volume) -> Liters { Liters.units(volume) }

pub data LotView { plot: Text, vintage: Vintage, liters: Liters }
pub LotView is Json

pub fn by_lot(wine: Wine) -> List<LotView> {
  wine.parts
    .map((lot, part) => LotView { plot: lot.plot, vintage: lot.vintage, liters: of(part) })
    .sorted_by(lot => (lot.plot[..], lot.vintage))
}
