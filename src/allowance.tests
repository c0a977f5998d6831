import server/store
import ./vineyard { Plot }
import ./wine { liter }

const alta = Lot { plot: "alta", vintage: 2026 }
const bassa = Lot { plot: "bassa", vintage: 2026 }

fn sample_plots() -> Plots {
  var plots: Plots = store.Table()
  plots.put("alta", Plot { variety: "sangiovese", hectares: 1.5 })
  plots.put("bassa", Plot { variety: "merlot", hectares: 0.0001 })
  plots.put("est", Plot { variety: "merlot", hectares: 9 })
  plots
}

fn name_with(liters_per_hectare: names.LitersPerHectare?) -> Name {
  Name {
    rank: 1,
    plots: Set.of(["alta", "bassa"]),
    liters_per_hectare,
    vintage_limits: Map.of_pairs([(2024, 4_000)]),
  }
}

fn wine_of(of_alta: Volume, of_bassa: Volume) -> Wine {
  var mixed = Wine()
  mixed.add_lot(alta, of_alta)
  mixed.add_lot(bassa, of_bassa)
  mixed
}

test "an allowance is the plot's hectares times the vintage's limit" {
  plots = sample_plots()
  expect for_lot(name_with(5_400), plots, alta) == 8_100 * liter
  expect for_lot(name_with(5_400), plots, bassa) == 540 * wine.milliliter
  expect for_lot(name_with(none), plots, alta) is none

  name = name_with(each(some(5_400), none))
  expect for_lot(name, plots, Lot { plot: "alta", vintage: 2024 }) == 6_000 * liter
  expect for_lot(name, plots, Lot { plot: "est", vintage: 2026 }) == 0
}

test "the lot that runs out first limits a blend" {
  (name, plots) = (name_with(10_000), sample_plots())
  expect room_for(wine_of(9 * liter, liter), name, plots, Wine())
    == Room { volume: 10 * liter, limited_by: none }

  blended = wine_of(18 * liter, 2 * liter)
  expect room_for(blended, name, plots, Wine()) == Room { volume: 10 * liter, limited_by: bassa }
  expect room_for(blended, name, plots, wine_of(14_997_300_000, 0))
    == Room { volume: 3 * liter, limited_by: alta }
  expect room_for(blended, name, plots, wine_of(0, liter)) == Room { volume: 0, limited_by: bassa }
}
