// A refusal saves nothing, so its count has to be of what was there before the work began.
import ./cellar { blend, lose, press }
import ./harvests { add_harvest }
import ./liters
import ./model { Vat }
import ./records { Grapes }
import ./sample { sample_winery, stamp_of }
import ./state { State }
import ./wine

type Portion = Int where 1 <= it <= 5
type Portions = List<(Vat, Portion)> where 1 <= it.size <= 5
type Attempt = pressing(Portions) | losing(Vat, Portion) | blending(Vat, Portion)
type Attempts = List<Attempt> where it.size <= 8

test "work that asks for too much is told what's really there" (attempts: Attempts) {
  // Each vat's name is also that of a harvest, of 6 kilograms.
  var (state, _) = sample_winery()
  for vat in Vat.all {
    _ = add_harvest(edit state, stamp_of(vat.name), "alta", 2026, 6)
  }

  for i, attempt in attempts {
    (before, made) = (copy state, stamp_of(i.zero_pad(2)))
    _ = match attempt {
      :pressing(portions) => {
        grapes = portions.map(((vat, kilograms)) => Grapes { harvest: vat.name, kilograms })
        press(edit state, made, portions[0].0.name, portions[0].1 * wine.liter, grapes, :by_owner)
      }
      :losing(vat, count) => lose(edit state, made, vat.name, count * wine.liter, "spilled")
      :blending(vat, count) =>
        blend(edit state, made, vat.name, vat.other().name, count * wine.liter, :by_owner)
    } catch e {
      expect true_refusals(before, attempt).has(e.public_message())
      state = before
      continue
    }
  }
}

fn true_refusals(state: State, attempt: Attempt) -> List<Text> {
  match attempt {
    :pressing(portions) => Vat.all.filter_map(vat => {
      left = try state.harvests.get(vat.name)?.unpressed_kilograms
      wanted = portions.sum(((listed, kilograms)) => if listed == vat { Int(kilograms) } else { 0 })
      if wanted > left { "A harvest has only {left} kilograms left to press." } else { none }
    })
    :losing(vat, _) | :blending(vat, _) => {
      tank = state.tanks.get(vat.name) else panic("no vat is removed")
      ["The tank has only {liters.of(tank.wine.volume)} liters."]
    }
  }
}
