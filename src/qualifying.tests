import server/store
import ./vineyard { Plot }
import ./wine { liter, Lot, milliliter }

fn sample_plots() -> Plots {
  var plots: Plots = store.Table()
  for (id, variety) in [("alta", "sangiovese"), ("bassa", "merlot"), ("est", "cabernet")] {
    plots.put(id, Plot { variety, hectares: 1 })
  }

  plots
}

fn batch_of(parts: [(Str, Int, Int)]) -> Batch {
  var mixed = Wine()
  for (plot, vintage, volume) in parts { mixed.add_lot(Lot { plot, vintage }, volume) }
  Batch(mixed)
}

fn name_with(blend: List<BlendRule>) -> Name {
  Name { rank: 1, plots: Set.of(["alta", "bassa", "est"]), liters_per_hectare: none, blend }
}

fn qualifies(name: Name, batch: Batch) -> Bool { obstacles(name, sample_plots(), batch).is_empty() }

test "a variety may be right at its minimum, but not below it" {
  name = name_with([BlendRule { varieties: ["sangiovese"], min_percent: 85 }])
  expect qualifies(name, batch_of([("alta", 2026, 8_500), ("bassa", 2026, 1_500)]))
  expect not qualifies(name, batch_of([("alta", 2026, 8_499), ("bassa", 2026, 1_501)]))
}

test "a rule's varieties count together, and each only once" {
  name = name_with([BlendRule { varieties: ["merlot", "cabernet", "merlot"], max_percent: 15 }])
  expect qualifies(name, batch_of([("alta", 2026, 85), ("bassa", 2026, 10), ("est", 2026, 5)]))
  expect not qualifies(name, batch_of([("alta", 2026, 84), ("bassa", 2026, 10), ("est", 2026, 6)]))
}

test "a trace counts against all or none" {
  rule = each(
    BlendRule { varieties: ["sangiovese"], min_percent: 100 },
    BlendRule { varieties: ["merlot"], max_percent: 0 },
  )
  expect qualifies(name_with([rule]), batch_of([("alta", 2026, 9_000 * liter)]))
  tainted = batch_of([("alta", 2026, 9_000 * liter), ("bassa", 2026, 1)])
  expect not qualifies(name_with([rule]), tainted)
}

test "a blend that's right at its minimum qualifies down to the last bottle" {
  name = name_with([BlendRule { varieties: ["sangiovese"], min_percent: 85 }])
  var tank = batch_of([
    ("alta", 2025, 333 * liter),
    ("bassa", 2026, 71 * liter),
    ("alta", 2026, 517 * liter),
    ("est", 2026, 79 * liter),
  ])
  while tank.wine.volume >= 187 * milliliter {
    expect qualifies(name, tank)
    _ = tank.draw(187 * milliliter)
  }
}

test "a vintage is counted across its plots" {
  name = Name { ..name_with([]), min_vintage_percent: 85 }
  expect qualifies(name, batch_of([("alta", 2025, 15), ("alta", 2026, 45), ("est", 2026, 40)]))
  expect not qualifies(name, batch_of([("alta", 2025, 16), ("alta", 2026, 84)]))
}
