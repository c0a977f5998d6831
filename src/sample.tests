// The winery that the tests which call the cellar directly start from, and what else they share.
import error
import server/saved_state
import ./harvests { add_harvest }
import ./model { Field, Label, Land, Model, SomeGrapes, Source, Terms, Vat, crop }
import ./name_changes { set_name }
import ./names { BlendRule, Name }
import ./plot_changes { set_plot }
import ./stamps { Stamp }
import ./state { State, owner_role }
import ./tanks { add_tank }
import ./vineyard { Plot, Vintage }
import ./voids { Void }

pub fn plot_of(land: Land) -> Plot {
  Plot {
    variety: land.grape.name,
    hectares: vineyard.Hectares.units(land.square_meters),
    first_vintage: if land.span is :since(year) | :just(year) { Vintage(year) } else { none },
    last_vintage: if land.span is :until(year) | :just(year) { Vintage(year) } else { none },
  }
}

fn varieties_of(grapes: SomeGrapes) -> names.Varieties {
  grapes.map(grape => vineyard.Id(grape.name))
}

pub fn name_of(rank: Int, terms: Terms) -> Name {
  var name = Name {
    rank,
    plots: Set.of(Field.all.filter(field => terms.left_out != field).map(it => Text(it.name))),
    liters_per_hectare: terms.limit.map(limit => names.LitersPerHectare(limit)),
    blend: terms.bounds.map(bound => match bound {
      :at_least(grapes, percent) => BlendRule {
        varieties: varieties_of(grapes),
        min_percent: names.Percent(percent),
      }
      :at_most(grapes, percent) => BlendRule {
        varieties: varieties_of(grapes),
        max_percent: names.Percent(percent),
      }
    }),
    min_vintage_percent: names.Percent(terms.min_vintage),
  }

  if terms.limit_in_2025 is some(limit) { name.vintage_limits[2025] = limit }
  name
}

pub fn harvest_id(source: Source) -> Text { "{source.0.name}-{source.1}" }

const now = Moment.from_seconds(1_800_000_000)
pub const typo = Void { reason: "typo", recorded_at: now, recorded_by: "owner" }

pub fn stamp_of(id: Str) -> Stamp { Stamp { id, at: now, by: "gino" } }

pub fn sample_winery() -> (State, Model) {
  var state = State {}, model = Model {}
  for (field, land) in [
    (Field.alta, Land { grape: :sangiovese, square_meters: 300 }),
    (Field.bassa, Land { grape: :sangiovese, square_meters: 70 }),
    (Field.est, Land { grape: :merlot, square_meters: 110 }),
    (Field.ovest, Land { grape: :cabernet, square_meters: 40 }),
  ] {
    model.lands[field] = land
    set_plot(edit state, field.name, plot_of(land))
    for year in [2025, 2026] {
      model.unpressed[(field, year)] = crop
      made = stamp_of(harvest_id((field, year)))
      _ = add_harvest(edit state, made, field.name, year, crop)
    }
  }

  for (label, terms) in [
    (Label.riserva, Terms { limit: 5_400, limit_in_2025: 3_000, left_out: :est }),
    (Label.vigna, Terms { limit: 4_900, bounds: [:at_most([:merlot], 15)], min_vintage: 85 }),
    (Label.rosso, Terms { limit: 6_300, bounds: [:at_least([:sangiovese], 60)] }),
    (Label.tavola, Terms {}),
  ] {
    model.terms[label] = terms
    set_name(edit state, label.name, name_of(label.first_rank, terms))
  }

  for vat in Vat.all { add_tank(edit state, vat.name) }
  (state, model)
}

// Returns the code of the refusal, if there is one, and then discards the edits as the store would.
pub fn refusal_of(edit state: State, change: fn(edit State) fails error.Error) -> Text? {
  var changed = copy state
  change(edit changed) catch e { return Text(e.code) }
  state = changed
  none
}

pub fn expect_no_broken_rule(before: State, after: State, role: Int = owner_role) {
  var tx = saved_state.fake_tx("gino", now, role)
  saved_state.run_rules(before, after, edit tx)
  expect tx.broken_rule is none
}
