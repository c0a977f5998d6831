const alta = Lot { plot: "alta", vintage: 2026 }
const bassa = Lot { plot: "bassa", vintage: 2026 }

fn blend(of_alta: Volume, of_bassa: Volume) -> Wine {
  var wine = Wine {}
  wine.add_lot(alta, of_alta)
  wine.add_lot(bassa, of_bassa)
  wine
}

test "a draw takes from each lot in proportion" {
  var wine = blend(850 * liter, 150 * liter)
  expect wine.draw(100 * liter) == blend(85 * liter, 15 * liter)
  expect wine == blend(765 * liter, 135 * liter)
}

test "a draw that doesn't divide evenly loses nothing" {
  var wine = blend(10, 20)
  expect wine.draw(10) == blend(3, 7) and wine == blend(7, 13)
}

test "nothing is left of a wine that's all drawn" {
  var wine = blend(1, 7_000_000 * liter)
  expect wine.draw(wine.volume) == blend(1, 7_000_000 * liter)
  expect wine.parts.is_empty()
}

test "what's drawn and poured back is the same wine" (a: u32, b: u32, volume: u32) {
  var wine = blend(a, b)
  if not 1 <= volume <= wine.volume { return }
  drawn = wine.draw(volume)
  wine.add(drawn)
  expect wine == blend(a, b)
}
