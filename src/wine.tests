const alta = Lot { plot: "alta", vintage: 2026 }
const bassa = Lot { plot: "bassa", vintage: 2026 }

fn blend(of_alta: Volume, of_bassa: Volume) -> Wine {
  var wine = Wine {}
  wine.add_lot(alta, of_alta)
  wine.add_lot(bassa, of_bassa)
  wine
}

test "a draw takes from each lot in proportion" {
  var wine = blend(850 * liter, 150 * liter)
  expect wine.draw(100 * liter) == blend(85 * liter, 15 * liter)
  expect wine == blend(765 * liter, 135 * liter)
}

test "a draw that doesn't divide evenly loses nothing" {
  var wine = blend(10, 20)
  expect wine.draw(10) == blend(3, 7) and wine == blend(7, 13)
}

test "nothing is left of a wine that's all drawn" {
  var wine = blend(1, 7_000_000 * liter)
  expect wine.draw(wine.volume) == blend(1, 7_000_000 * liter)
  expect wine.parts.is_empty()
}

test "what's drawn and poured back is the same wine" (a: u32, b: u32, volume: u32) {
  var wine = blend(a, b)
  if not 1 <= volume <= wine.volume { return }
  drawn = wine.draw(volume)
  wine.add(drawn)
  expect wine == blend(a, b)
}

// Lots this small are often tied, used up or passed over.
type Drops = Int where 0 <= it <= 3
type Cuvee = List<Drops> where it.size <= 8

fn of_drops(cuvee: Cuvee) -> Wine {
  var wine = Wine {}
  for i, drops in cuvee { wine.add_lot(Lot { ..alta, vintage: 2026 - i }, drops) }
  wine
}

test "a draw that's put back leaves the lots as they were, in their order" (cuvee: Cuvee) {
  was = of_drops(cuvee)
  for volume in 1..=was.volume {
    var wine = copy was
    drawn = wine.draw(volume)
    wine.put_back(drawn)
    expect wine == was and wine.parts.keys() == was.parts.keys()
  }
}

test "wine that's added and taken back leaves the lots as they were, in their order" (
  held: Cuvee,
  poured: Cuvee,
) {
  (was, added) = (of_drops(held), of_drops(poured))
  var wine = copy was
  wine.add(added)
  wine.take_back(added)
  expect wine == was and wine.parts.keys() == was.parts.keys()
}
