// Compares the cellar with a model that's written from the spec, and calls none of its code. The
// model counts liters in floats, so it doesn't share the cellar's rounding either.
import ./names { BlendRule }
import ./state { owner_role }

table Field | variety: Str | square_meters: Int {
  alta      | "sangiovese" | 300
  bassa     | "sangiovese" | 70
  est       | "merlot"     | 110
}

table Label | rank: Int | limit: Int? | limit_in_2025: Int? | min_sangiovese: Int
    | takes_est: Bool {
  riserva | 1 | 5_400 | 3_000 | 0  | false
  rosso   | 2 | 6_300 | 6_300 | 60 | true
  tavola  | 3 | none  | none  | 0  | true
}

type Vat = a | b
type Year = Int where 2025 <= it <= 2026
type Pressed = Int where 1 <= it <= 200
type Eighths = Int where 1 <= it <= 8

type Step =
  | fill(Vat, Field, Year, Pressed)
  | pour(Vat, Eighths)
  | spill(Vat, Eighths)
  | move_down(Vat, Label)
  | fill_bottles(Vat, Label, Eighths)

// More than the microliters that a run can round away, and far less than a bottle.
const slack = 0.001

type Source = (Field, Int)
data ModelVat { liters: Map<Source, F64> = Map(), rank: Int = 1 }
data Model { vats: List<ModelVat>, bottled: Map<(Label, Source), F64> = Map() }

fn ModelVat.total(self) -> F64 { @liters.values().sum() }

fn ModelVat.remove(edit self, milliliters: Int) -> Map<Source, F64> {
  (wanted, total) = (F64(milliliters) / 1_000.0, @total())
  taken = Map.of_pairs(@liters.map((source, liters) => (source, liters * wanted / total)))
  for source, liters in taken { @liters[source] -= liters }
  if total - wanted < slack / 2.0 { self = ModelVat {} }
  taken
}

fn allowed_liters(label: Label, source: Source) -> F64 {
  (field, year) = source
  if field is :est and not label.takes_est { return 0.0 }
  limit = (if year == 2025 { label.limit_in_2025 } else { label.limit }) else return F64.infinity()
  F64(limit * field.square_meters) / 10_000.0
}

// `doubt` is given to the wine wherever rounding could decide. It's +1 or -1.
fn Model.bottles(self, vat: Vat, label: Label, doubt: F64) -> Int {
  held = @vats[Int(vat)]
  total = held.total()
  if total == 0.0 or label.rank < held.rank { return 0 }

  var most = total + doubt * slack / 2.0, sangiovese = 0.0
  for source, liters in held.liters {
    if source.0.variety == "sangiovese" { sangiovese += liters }
    left = allowed_liters(label, source) - (@bottled.get((label, source)) else 0.0)
    if liters > doubt * slack {
      most = min(most, (left + doubt * slack) / (liters - doubt * slack) * total)
    }
  }

  percent = 100.0 * sangiovese / total + doubt * 0.01
  if label.min_sangiovese > 0 and percent < F64(label.min_sangiovese) { return 0 }
  (max(most, 0.0) / 0.75).floor().to_int() else panic("a vat is small")
}

fn sample_winery() -> State {
  var state = State {}
  for field in Field.all {
    hectares = vineyard.Hectares.units(field.square_meters)
    set_plot(edit state, field.name, Plot { variety: field.variety, hectares })
  }

  for label in Label.all {
    fields = Field.all.filter(field => field is not :est or label.takes_est)
    rule = BlendRule { varieties: ["sangiovese"], min_percent: names.Percent(label.min_sangiovese) }
    var name = Name {
      rank: label.rank,
      plots: Set.of(fields.map(field => Text(field.name))),
      liters_per_hectare: label.limit.map(limit => names.LitersPerHectare(limit)),
      blend: [rule],
    }

    if label.limit_in_2025 is some(limit) { name.vintage_limits[2025] = limit }
    set_name(edit state, label.name, name)
  }

  for vat in Vat.all { add_tank(edit state, vat.name) }
  state
}

fn offered(state: State, vat: Vat, label: Label) -> Int {
  offer(state, find_tank(state, vat.name), label.name, 750).bottles
}

fn milliliters_of(state: State, vat: Vat, eighths: Eighths) -> Int {
  find_tank(state, vat.name).wine.volume / 1_000 * eighths / 8
}

fn take_step(edit state: State, edit model: Model, made: Stamp, step: Step) {
  match step {
    :fill(vat, field, year, pressed) => {
      _ = add_harvest(edit state, made, field.name, year, 300)
      grapes = [Grapes { harvest: made.id, kilograms: 300 }]
      _ = press(edit state, made, vat.name, pressed * 1_000_000, grapes)
      model.vats[Int(vat)].liters.get_or_insert((field, year), 0.0) += F64(pressed)
    }
    :pour(vat, eighths) => {
      (other, milliliters) = (Vat.all[1 - Int(vat)], milliliters_of(state, vat, eighths))
      if milliliters == 0 { return }
      _ = blend(edit state, made, vat.name, other.name, milliliters * 1_000)
      model.vats[Int(other)].rank = max(model.vats[0].rank, model.vats[1].rank)
      moved = model.vats[Int(vat)].remove(milliliters)
      for source, liters in moved {
        model.vats[Int(other)].liters.get_or_insert(source, 0.0) += liters
      }
    }
    :spill(vat, eighths) => {
      milliliters = milliliters_of(state, vat, eighths)
      if milliliters == 0 { return }
      _ = lose(edit state, made, vat.name, milliliters * 1_000, "spilled")
      _ = model.vats[Int(vat)].remove(milliliters)
    }
    :move_down(vat, label) => {
      edit held = model.vats[Int(vat)]
      if held.liters.is_empty() or label.rank < held.rank {
        expect declassify(edit state, made, vat.name, label.name) fails error.Error {
          status: 409,
          ..,
        }
      } else {
        _ = declassify(edit state, made, vat.name, label.name)
        held.rank = label.rank
      }
    }
    :fill_bottles(vat, label, eighths) => {
      most = offered(state, vat, label)
      too_many = Bottling { name: label.name, bottles: most + 1, bottle_ml: 750 }
      expect bottle(edit state, made, vat.name, too_many) fails error.Error { status: 409, .. }

      bottles = most * eighths / 8
      if bottles == 0 { return }
      _ = bottle(edit state, made, vat.name, Bottling { ..too_many, bottles })
      drawn = model.vats[Int(vat)].remove(bottles * 750)
      for source, liters in drawn { model.bottled.get_or_insert((label, source), 0.0) += liters }
    }
  }
}

fn is_close(held: Wine, source: Source, liters: F64) -> Bool {
  microliters = held.amount(Lot { plot: source.0.name, vintage: source.1 })
  (F64(microliters) / 1_000_000.0 - liters).abs() < slack
}

fn compare(state: State, model: Model) {
  for vat in Vat.all {
    (tank, held) = (find_tank(state, vat.name), model.vats[Int(vat)])
    expect tank.best_rank == held.rank
    expect (F64(tank.wine.volume) / 1_000_000.0 - held.total()).abs() < slack
    for source, liters in held.liters { expect is_close(tank.wine, source, liters) }
    for label in Label.all {
      bottles = offered(state, vat, label)
      expect model.bottles(vat, label, -1.0) <= bottles <= model.bottles(vat, label, 1.0)
    }
  }

  for (label, source), liters in model.bottled {
    expect is_close(state.bottled_as(label.name), source, liters)
    expect liters < allowed_liters(label, source) + slack
  }
}

type Steps = List<Step> where it.size <= 60

test "the cellar agrees with the model, and breaks no rule" (steps: Steps) {
  var state = sample_winery(), model = Model { vats: [ModelVat {}, ModelVat {}] }
  now = Moment.from_seconds(1_800_000_000)

  // Starting with wine in both vats gives the first steps something to work on.
  start: List<Step> = [
    :fill(:a, :alta, 2026, 190),
    :fill(:a, :bassa, 2025, 23),
    :fill(:b, :est, 2026, 77),
  ]
  for i, step in start + steps {
    before = copy state
    take_step(edit state, edit model, Stamp { id: "{i}", at: now, by: "gino" }, step)
    compare(state, model)

    var tx = saved_state.fake_tx("owner", now, owner_role)
    saved_state.run_rules(before, state, edit tx)
    expect tx.broken_rule is none
  }
}
