// Compares the cellar with one in which the voided work was never done. Its wine comes a few
// microliters at a time, so that tanks are often emptied, and lots are tied or used up.
import ./batch { Batch }
import ./cellar { blend, bottle, declassify, lose, press }
import ./model { Age, Field, Label, Year }
import ./records { Bottling, Grapes }
import ./sample { expect_no_broken_rule, harvest_id, refusal_of, sample_winery, stamp_of, typo }
import ./state { State }
import ./tanks { add_tank, remove_tank }
import ./voiding { void_record }

type Cask = x | y | z
type Drops = Int where 1 <= it <= 4

type Work =
  | press_drops(Cask, Field, Year, Drops)
  | blend_drops(Cask, Cask, Drops)
  | lose_drops(Cask, Drops)
  | move_drops_down(Cask, Label)
  | bottle_one(Cask, Label)  // of a milliliter, which `top_up` supplies
  | top_up(Cask, Field)

type Turn = work(Work) | work_and_void(Work) | void(Age) | remove_or_add(Cask)
type Turns = List<Turn> where it.size <= 60

// Returns whether the work was accepted.
fn do_work(edit state: State, id: Str, work: Work) -> Bool {
  made = stamp_of(id)
  refused = refusal_of(edit state, it => {
    _ = match work {
      :press_drops(cask, field, year, drops) => {
        grapes = [Grapes { harvest: harvest_id((field, year)), kilograms: 1 }]
        press(edit it, made, cask.name, drops, grapes, :by_owner)
      }
      :top_up(cask, field) => {
        grapes =
          [2025, 2026].map(year => Grapes { harvest: harvest_id((field, year)), kilograms: 1 })
        press(edit it, made, cask.name, 1_000, grapes, :by_owner)
      }
      :blend_drops(from, into, drops) =>
        blend(edit it, made, from.name, into.name, drops, :by_owner)
      :lose_drops(cask, drops) => lose(edit it, made, cask.name, drops, "spilled")
      :move_drops_down(cask, label) => declassify(edit it, made, cask.name, label.name)
      :bottle_one(cask, label) =>
        bottle(edit it, made, cask.name, Bottling { name: label.name, bottles: 1, bottle_ml: 1 })
    }
  })

  refused is none
}

fn winery_with_casks() -> State {
  var (state, _) = sample_winery()
  for cask in Cask.all { add_tank(edit state, cask.name) }
  state
}

fn play(turns: [Turn]) {
  var state = winery_with_casks(), standing = List<(Text, Work)>()
  for i, turn in turns {
    if turn is :work(work) | :work_and_void(work) {
      if not do_work(edit state, i.zero_pad(2), work) { continue }
      standing.push((i.zero_pad(2), work))
    }

    age = match turn {
      :work(_) => continue
      :work_and_void(_) => 0
      :void(age) => Int(age)
      :remove_or_add(cask) => {
        if state.tanks.has(cask.name) {
          _ = refusal_of(edit state, it => remove_tank(edit it, cask.name))
        } else {
          add_tank(edit state, cask.name)
        }

        continue
      }
    }

    at = Size.of(standing.size - 1 - age) else continue
    (before, id) = (copy state, copy standing[at].0)
    if refusal_of(edit state, it => { _ = void_record(edit it, id, typo) }) is not none { continue }
    expect standing.remove(at).1 is not :move_drops_down(_, _)
    expect_no_broken_rule(before, state)
  }

  var afresh = winery_with_casks()
  for (id, work) in standing { expect do_work(edit afresh, id, work) }
  expect state.records.all().values().filter(it => it.voided is none)
    == afresh.records.all().values()
  expect state.harvests.all().values() == afresh.harvests.all().values()
  for label in Label.all {
    expect state.bottled_wine(label.name) == afresh.bottled_wine(label.name)
  }

  for cask in Cask.all {
    // The standing records have to leave a removed cask empty.
    tank = state.tanks.get(cask.name) else Batch()
    expected = afresh.tanks.get(cask.name) else panic("no cask is removed from this one")
    expect tank == expected and tank.wine.parts.keys() == expected.wine.parts.keys()
  }
}

test "after any work, voids and removals, the cellar is just what the standing records make it" (
  turns: Turns,
) {
  play(turns)
}

test "a void doesn't change which lot gives the odd microliter of a later draw" {
  play([
    :work(:press_drops(:x, :bassa, 2026, 1)),
    :work(:press_drops(:x, :alta, 2026, 1)),
    :work_and_void(:lose_drops(:x, 1)),
    :work(:lose_drops(:x, 1)),
  ])
}
