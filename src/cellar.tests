// Compares the cellar with a model that's written from the spec, and calls none of its code. The
// model counts liters in floats, so it doesn't share the cellar's rounding either.
import ./names { BlendRule }
import ./state { owner_role }

type Grape = sangiovese | merlot | cabernet
type Field = alta | bassa | est | ovest
type Vat = a | b
type Year = Int where 2025 <= it <= 2026
type Eighths = Int where 1 <= it <= 8

table Label | first_rank: Int {
  riserva   | 1
  vigna     | 1
  rosso     | 2
  tavola    | 3
}

table Format | milliliters: Int {
  piccolo    | 187
  usual      | 750
  magnum     | 1_500
}

type SquareMeters = Int where 1 <= it <= 400
type Span = any_year | since(Year) | until(Year) | just(Year)
data Land { grape: Grape, square_meters: SquareMeters, span: Span = :any_year }

fn Span.has(self, year: Int) -> Bool {
  match self {
    :any_year => true
    :since(first) => year >= first
    :until(last) => year <= last
    :just(only) => year == only
  }
}

type Limit = Int where 0 <= it <= 7_000
type WholePercent = Int where 0 <= it <= 100
type SomeGrapes = List<Grape> where 1 <= it.size <= 3
type Bound = at_least(SomeGrapes, WholePercent) | at_most(SomeGrapes, WholePercent)
type Bounds = List<Bound> where it.size <= 2

data Terms {
  limit: Limit? = none,
  limit_in_2025: Limit? = none,
  left_out: Field? = none,
  bounds: Bounds = [],
  min_vintage: WholePercent = 0,
}

type NewRank = Int where 1 <= it <= 4

type Weight = Int where 1 <= it <= 300
data Load { field: Field, year: Year, kilograms: Weight }
type Loads = List<Load> where 1 <= it.size <= 3

type Step =
  | fill(Vat, Loads, Eighths)
  | pour(Vat, Eighths)
  | spill(Vat, Eighths)
  | move_down(Vat, Label)
  | fill_bottles(Vat, Label, Format, Eighths)
  | set_land(Field, Land)
  | set_terms(Label, Terms)
  | set_rank(Label, NewRank)
  | void_work(Age)
  | void_crop(Field, Year)
  | remove_or_add(Vat)

// The vats that a step works in.
fn Step.vats(self) -> List<Vat> {
  match self {
    :fill(vat, _, _) | :spill(vat, _) | :move_down(vat, _) | :fill_bottles(vat, _, _, _) => [vat]
    :pour(_, _) => [:a, :b]
    :set_land(_, _)
      | :set_terms(_, _)
      | :set_rank(_, _)
      | :void_work(_)
      | :void_crop(_, _)
      | :remove_or_add(_) => []
  }
}

// How many entries back from the newest.
type Age = Int where 0 <= it <= 4

// More than the microliters that a run can round away, and far less than a bottle.
const slack = 0.001

// Each field has one harvest of this many kilograms in each year.
const crop = 2_000

type Source = (Field, Int)
data ModelVat { liters: Map<Source, F64> = Map(), rank: Int = 1 }

// A record, with all that's needed to undo it.
data Entry {
  id: Text,
  was: Map<Vat, ModelVat>,  // each vat that it mentions, just before it
  moves_down: Bool = false,
  label: Label? = none,  // the name that it mentions
  loads: List<Load> = [],
  bottled: Map<(Label, Source), F64> = Map(),
  is_voided: Bool = false,
}

data Model {
  vats: List<ModelVat> = [ModelVat {}, ModelVat {}],
  lands: Map<Field, Land> = Map(),
  terms: Map<Label, Terms> = Map(),
  ranks: Map<Label, Int> = Map.of(Label.all, label => (label, label.first_rank)),
  declassified_to: Set<Int> = Set(),
  unpressed: Map<Source, Int> = Map(),
  bottled: Map<(Label, Source), F64> = Map(),
  book: List<Entry> = [],
  voided_crops: Set<Source> = Set(),
  removed: Set<Vat> = Set(),
}

fn Model.entry(self, made: Stamp, vats: [Vat]) -> Entry {
  Entry { id: made.id, was: Map.of(vats, vat => (vat, @vats[Int(vat)])) }
}

// The later standing entries that mention any of this one's vats, and their followers in turn.
fn Model.followers(self, at: Int) -> List<Int> {
  var found = List<Int>()
  for later in at + 1..@book.size {
    follows = ([at] + found).any(i => @book[i].was.any((vat, _) => @book[later].was.has(vat)))
    if follows and not @book[later].is_voided { found.push(later) }
  }

  found
}

fn Model.refusal_to_void(self, at: Int) -> Text? {
  followers = @followers(at)
  if @book[at].is_voided { return "voided" }
  if ([at] + followers).any(i => @book[i].moves_down) { return "moved_down" }
  if not followers.is_empty() { return "has_followers" }
  if @book[at].was.any((vat, _) => @removed.has(vat)) { "tank_removed" } else { none }
}

fn Model.void(edit self, at: Int) {
  entry = copy @book[at]
  for vat, was in entry.was { @vats[Int(vat)] = was }
  for load in entry.loads { @unpressed[(load.field, load.year)] += load.kilograms }
  for key, liters in entry.bottled { @bottled[key] -= liters }
  @book[at].is_voided = true
}

fn ModelVat.total(self) -> F64 { @liters.values().sum() }

fn ModelVat.remove(edit self, milliliters: Int) -> Map<Source, F64> {
  (wanted, total) = (F64(milliliters) / 1_000.0, @total())
  taken = Map.of_pairs(@liters.map((source, liters) => (source, liters * wanted / total)))
  for source, liters in taken { @liters[source] -= liters }
  if total - wanted < slack / 2.0 { self = ModelVat {} }
  taken
}

fn ModelVat.mixed_with(self, poured: ModelVat) -> ModelVat {
  var mixed = ModelVat { liters: @liters, rank: max(@rank, poured.rank) }
  for source, liters in poured.liters { mixed.liters.get_or_insert(source, 0.0) += liters }
  mixed
}

// `doubt` is given to the wine wherever rounding could decide. It's +1 or -1.
fn ModelVat.percent(self, doubt: F64, is_counted: fn(Source) -> Bool) -> F64 {
  counted = @liters.filter_map((source, liters) => if is_counted(source) { liters } else { none })
  if counted.is_empty() { return 0.0 }
  if counted.size == @liters.size { return 100.0 }
  100.0 * (counted.sum() + doubt * slack) / @total() + doubt * 0.01
}

fn Model.allowed_liters(self, label: Label, source: Source) -> F64 {
  ((field, year), terms) = (source, @terms[label])
  if terms.left_out == field { return 0.0 }
  terms.limit_of(year) * F64(@lands[field].square_meters) / 10_000.0
}

fn Model.meets_terms(self, held: ModelVat, terms: Terms, doubt: F64) -> Bool {
  is_blended_well = terms.bounds.all(bound => match bound {
    :at_least(grapes, percent) =>
      percent == 0 or held.percent(doubt, it => grapes.has(@lands[it.0].grape)) >= F64(percent)
    :at_most(grapes, percent) =>
      percent == 100 or held.percent(-doubt, it => grapes.has(@lands[it.0].grape)) <= F64(percent)
  })

  is_blended_well
    and [2025, 2026].any(year => held.percent(doubt, it => it.1 == year) >= F64(terms.min_vintage))
}

fn Model.bottles(self, held: ModelVat, label: Label, format: Format, doubt: F64) -> Int {
  total = held.total()
  if total == 0.0 or @ranks[label] < held.rank { return 0 }
  if not @meets_terms(held, @terms[label], doubt) { return 0 }

  var most = total + doubt * slack / 2.0
  for source, liters in held.liters {
    left = @allowed_liters(label, source) - (@bottled.get((label, source)) else 0.0)
    if liters > doubt * slack {
      most = min(most, (left + doubt * slack) / (liters - doubt * slack) * total)
    }
  }

  bottles = max(most, 0.0) * 1_000.0 / F64(format.milliliters)
  bottles.floor().to_int() else panic("a vat is small")
}

// One wine's full offer, plus the other's after that bottling, in whichever order gives more.
fn Model.bottles_apart(self, wines: [ModelVat], label: Label, doubt: F64) -> Int {
  counts = [0, 1].map(first => {
    var later = copy self
    filled = F64(@bottles(wines[first], label, :usual, -doubt)) * 0.75
    for source, liters in wines[first].liters {
      later.bottled.get_or_insert((label, source), 0.0) += filled * liters / wines[first].total()
    }

    @bottles(wines[first], label, :usual, doubt)
      + later.bottles(wines[1 - first], label, :usual, doubt)
  })

  max(counts[0], counts[1])
}

// Whether mixing two wines leaves a name within a bottle of what they allowed apart.
fn Model.mixes_well(self, held: ModelVat, poured: ModelVat, label: Label, doubt: F64) -> Bool {
  @bottles(held.mixed_with(poured), label, :usual, doubt)
    >= @bottles_apart([held, poured], label, -doubt) - 1
}

// Expects a refusal to give just the names that would lose bottles, best first, with their counts.
fn Model.expect_costs(self, held: ModelVat, poured: ModelVat, message: Str) {
  var rest = message
  for label in Label.all.sorted_by(it => (@ranks[it], it.name)) {
    (before, after) = rest.cut_text("For {label.name}, the wines allow ")
    if after is some(counts) {
      words = counts.words().list()
      apart = words[0].to_int() else panic("the count apart comes first")
      mixed = words[4].to_int() else panic("the count mixed comes next")
      expect mixed < apart - 1 and not before.contains("For ")
      expect @bottles_apart([held, poured], label, -1.0)
        <= apart
        <= @bottles_apart([held, poured], label, 1.0)
      expect @bottles(held.mixed_with(poured), label, :usual, -1.0)
        <= mixed
        <= @bottles(held.mixed_with(poured), label, :usual, 1.0)
      rest = counts
    } else {
      expect @mixes_well(held, poured, label, 1.0)
    }
  }
}

// The ways in which new terms may be loose, and how a refusal words each.
table Slip      | words: Str {
  stray_grape   | "No plot grows"
  wider_bound   | "dropped or widened"
  fewer_vintage | "min_vintage_percent"
  higher_limit  | "yield limit"
}

// Returns a bound's grapes, and the least and the most that it allows of them.
fn Bound.range(self) -> (List<Grape>, Int, Int) {
  match self {
    :at_least(grapes, percent) => (Grape.all.filter(it => grapes.has(it)), percent, 100)
    :at_most(grapes, percent) => (Grape.all.filter(it => grapes.has(it)), 0, percent)
  }
}

fn Terms.lists(self, grape: Grape) -> Bool { @bounds.any(bound => bound.range().0.has(grape)) }

fn Terms.limit_of(self, year: Int) -> F64 {
  special = if year == 2025 { @limit_in_2025 } else { none }
  F64((special else @limit) else return F64.infinity())
}

fn Model.slips(self, was: Terms, new: Terms) -> List<Slip> {
  Slip.all.filter(slip => match slip {
    :stray_grape => Grape.all.any(grape => {
      new.lists(grape) and not was.lists(grape) and @lands.all((_, land) => land.grape != grape)
    })
    :wider_bound => was.bounds.any(bound => new.bounds.all(other => {
      ((grapes, least, most), (others, new_least, new_most)) = (bound.range(), other.range())
      others != grapes or new_least < least or new_most > most
    }))
    :fewer_vintage => new.min_vintage < was.min_vintage
    :higher_limit => @unpressed.any((source, _) => {
      not @voided_crops.has(source) and new.limit_of(source.1) > was.limit_of(source.1)
    })
  })
}

// Whether the `proposed` terms would lower an allowance below what has been bottled.
fn Model.is_undercut_by(self, proposed: Model, doubt: F64) -> Bool {
  @bottled.any(((label, source), liters) => {
    allowed = proposed.allowed_liters(label, source)
    allowed < @allowed_liters(label, source) and liters > allowed + doubt * slack
  })
}

fn plot_of(land: Land) -> Plot {
  Plot {
    variety: land.grape.name,
    hectares: vineyard.Hectares.units(land.square_meters),
    first_vintage: if land.span is :since(year) | :just(year) { Vintage(year) } else { none },
    last_vintage: if land.span is :until(year) | :just(year) { Vintage(year) } else { none },
  }
}

fn varieties_of(grapes: SomeGrapes) -> names.Varieties {
  grapes.map(grape => vineyard.Id(grape.name))
}

fn name_of(rank: Int, terms: Terms) -> Name {
  var name = Name {
    rank,
    plots: Set.of(Field.all.filter(field => terms.left_out != field).map(it => Text(it.name))),
    liters_per_hectare: terms.limit.map(limit => names.LitersPerHectare(limit)),
    blend: terms.bounds.map(bound => match bound {
      :at_least(grapes, percent) => BlendRule {
        varieties: varieties_of(grapes),
        min_percent: names.Percent(percent),
      }
      :at_most(grapes, percent) => BlendRule {
        varieties: varieties_of(grapes),
        max_percent: names.Percent(percent),
      }
    }),
    min_vintage_percent: names.Percent(terms.min_vintage),
  }

  if terms.limit_in_2025 is some(limit) { name.vintage_limits[2025] = limit }
  name
}

fn harvest_id(source: Source) -> Text { "{source.0.name}-{source.1}" }

const now = Moment.from_seconds(1_800_000_000)
const typo = Void { reason: "typo", recorded_at: now, recorded_by: "owner" }

fn sample_winery() -> (State, Model) {
  var state = State {}, model = Model {}
  for (field, land) in [
    (Field.alta, Land { grape: :sangiovese, square_meters: 300 }),
    (Field.bassa, Land { grape: :sangiovese, square_meters: 70 }),
    (Field.est, Land { grape: :merlot, square_meters: 110 }),
    (Field.ovest, Land { grape: :cabernet, square_meters: 40 }),
  ] {
    model.lands[field] = land
    set_plot(edit state, field.name, plot_of(land))
    for year in [2025, 2026] {
      model.unpressed[(field, year)] = crop
      made = Stamp { id: harvest_id((field, year)), at: now, by: "gino" }
      _ = add_harvest(edit state, made, field.name, year, crop)
    }
  }

  for (label, terms) in [
    (Label.riserva, Terms { limit: 5_400, limit_in_2025: 3_000, left_out: :est }),
    (Label.vigna, Terms { limit: 4_900, bounds: [:at_most([:merlot], 15)], min_vintage: 85 }),
    (Label.rosso, Terms { limit: 6_300, bounds: [:at_least([:sangiovese], 60)] }),
    (Label.tavola, Terms {}),
  ] {
    model.terms[label] = terms
    set_name(edit state, label.name, name_of(label.first_rank, terms))
  }

  for vat in Vat.all { add_tank(edit state, vat.name) }
  (state, model)
}

fn offered(state: State, vat: Vat, label: Label, format: Format) -> Int {
  offer(state, find_tank(state, vat.name), label.name, format.milliliters).bottles
}

fn milliliters_of(state: State, vat: Vat, eighths: Eighths) -> Int {
  find_tank(state, vat.name).wine.volume / 1_000 * eighths / 8
}

// Returns the code of the refusal, if there is one, and then discards the edits as the store would.
fn refusal_of(edit state: State, change: fn(edit State) fails error.Error) -> Text? {
  var changed = copy state
  change(edit changed) catch e { return Text(e.code) }
  state = changed
  none
}

fn change_terms(
  edit state: State,
  edit model: Model,
  proposed: Model,
  change: fn(edit State) fails error.Error,
) {
  if refusal_of(edit state, change) is some(code) {
    expect code == "already_bottled" and model.is_undercut_by(proposed, -1.0)
  } else {
    expect not model.is_undercut_by(proposed, 1.0)
    model = proposed
  }
}

// `work` is a pressing or a blend, which pours this wine into this vat. It's tried with each
// confirmation, and has to do the same whenever it's accepted.
fn mix(
  edit state: State,
  edit model: Model,
  vat: Vat,
  poured: ModelVat,
  entry: Entry,
  work: fn(edit State, Confirmation) fails error.Error,
) {
  (before, held) = (copy state, copy model.vats[Int(vat)])
  expect refusal_of(edit state, it => work(edit it, :by_owner)) is none
  model.vats[Int(vat)] = held.mixed_with(poured)
  model.book.push(Entry {
    ..entry,
    moves_down: not held.liters.is_empty() and held.rank != poured.rank,
  })

  for confirmed in [Confirmation.unconfirmed, Confirmation.by_hand] {
    var tried = copy before
    refused = refusal_of(edit tried, it => work(edit it, confirmed))
    if not held.liters.is_empty() and held.rank != poured.rank {
      expect refused == if confirmed is :by_hand { "forbidden" } else { "would_move_down" }
    } else if refused is some(code) {
      expect code == "costs_bottles" and confirmed is :unconfirmed and not held.liters.is_empty()
      expect not Label.all.all(label => model.mixes_well(held, poured, label, -1.0))
    } else {
      expect confirmed is :by_hand
        or Label.all.all(label => model.mixes_well(held, poured, label, 1.0))
      expect tried.tanks.all().values() == state.tanks.all().values()
      expect tried.records.all().values() == state.records.all().values()

      var tx = saved_state.fake_tx("gino", now)
      saved_state.run_rules(before, tried, edit tx)
      expect tx.broken_rule is none
    }
  }

  var unconfirmed = copy before
  work(edit unconfirmed, :unconfirmed) catch e {
    model.expect_costs(held, poured, e.public_message())
  }
}

fn take_step(edit state: State, edit model: Model, made: Stamp, step: Step) {
  if step.vats().any(vat => model.removed.has(vat)) { return }

  match step {
    :fill(vat, loads, eighths) => {
      grapes = loads.map(load => {
        Grapes { harvest: harvest_id((load.field, load.year)), kilograms: load.kilograms }
      })

      // The grapes give this many eighths of a liter for each kilogram.
      volume = loads.sum(load => Int(load.kilograms)) * eighths * 125_000
      var unpressed = copy model.unpressed, pressed = ModelVat {}
      for Load { field, year, kilograms } in loads {
        unpressed[(field, year)] -= kilograms
        pressed.liters.get_or_insert((field, year), 0.0) += F64(kilograms * eighths) / 8.0
      }

      is_voided = loads.any(load => model.voided_crops.has((load.field, load.year)))
      if is_voided or unpressed.any((_, left) => left < 0) {
        refused = refusal_of(edit state, it => {
          _ = press(edit it, made, vat.name, volume, grapes, :unconfirmed)
        })

        expect refused == if is_voided { "voided" } else { "not_enough_grapes" }
        return
      }

      model.unpressed = unpressed
      entry = Entry { ..model.entry(made, [vat]), loads }
      mix(edit state, edit model, vat, pressed, entry, (it, confirmed) => {
        _ = press(edit it, made, vat.name, volume, grapes, confirmed)
      })
    }
    :pour(vat, eighths) => {
      (other, milliliters) = (Vat.all[1 - Int(vat)], milliliters_of(state, vat, eighths))
      if milliliters == 0 { return }
      (entry, rank) = (model.entry(made, [vat, other]), model.vats[Int(vat)].rank)
      moved = ModelVat { liters: model.vats[Int(vat)].remove(milliliters), rank }
      mix(edit state, edit model, other, moved, entry, (it, confirmed) => {
        _ = blend(edit it, made, vat.name, other.name, milliliters * 1_000, confirmed)
      })
    }
    :spill(vat, eighths) => {
      milliliters = milliliters_of(state, vat, eighths)
      if milliliters == 0 { return }
      _ = lose(edit state, made, vat.name, milliliters * 1_000, "spilled")
      model.book.push(model.entry(made, [vat]))
      _ = model.vats[Int(vat)].remove(milliliters)
    }
    :move_down(vat, label) => {
      entry = Entry { ..model.entry(made, [vat]), moves_down: true, label }
      rank = model.ranks[label]
      edit held = model.vats[Int(vat)]
      if held.liters.is_empty() or rank < held.rank {
        expect declassify(edit state, made, vat.name, label.name) fails error.Error {
          status: 409,
          ..,
        }
      } else {
        _ = declassify(edit state, made, vat.name, label.name)
        held.rank = rank
        model.declassified_to.add(rank)
        model.book.push(entry)
      }
    }
    :fill_bottles(vat, label, format, eighths) => {
      most = offered(state, vat, label, format)
      too_many = Bottling { name: label.name, bottles: most + 1, bottle_ml: format.milliliters }
      expect bottle(edit state, made, vat.name, too_many) fails error.Error { status: 409, .. }

      bottles = most * eighths / 8
      if bottles == 0 { return }
      _ = bottle(edit state, made, vat.name, Bottling { ..too_many, bottles })
      var entry = Entry { ..model.entry(made, [vat]), label }
      drawn = model.vats[Int(vat)].remove(bottles * format.milliliters)
      for source, liters in drawn {
        model.bottled.get_or_insert((label, source), 0.0) += liters
        entry.bottled[(label, source)] = liters
      }

      model.book.push(entry)
    }
    :set_land(field, land) => {
      var proposed = copy model
      proposed.lands[field] = land

      harvested = [2025, 2026].filter(year => not model.voided_crops.has((field, year)))
      refused = refusal_of(edit state, it => set_plot(edit it, field.name, plot_of(land)))
      expect (refused is none) == (land == model.lands[field] or harvested.is_empty())

      if harvested.any(year => not land.span.has(year)) {
        expect refused == "outside_vintages"
        expect refused == refusal_of(edit state, it => {
          set_plot(edit it, field.name, plot_of(land), is_confirmed: true)
        })

        return
      }

      change_terms(edit state, edit model, proposed, it => {
        set_plot(edit it, field.name, plot_of(land), is_confirmed: true)
      })

      for year in 2024..=2027 {
        var tried = copy state
        outcome =
          refusal_of(edit tried, it => { _ = add_harvest(edit it, made, field.name, year, 1) })
        expect if model.lands[field].span.has(year) {
          outcome is none
        } else {
          outcome == "outside_vintages"
        }
      }
    }
    :set_terms(label, terms) => {
      var proposed = copy model
      proposed.terms[label] = terms
      name = name_of(model.ranks[label], terms)
      (before, slips) = (copy state, model.slips(model.terms[label], terms))
      change_terms(edit state, edit model, proposed, it => {
        set_name(edit it, label.name, name, is_confirmed: true)
      })

      var unconfirmed = copy before
      set_name(edit unconfirmed, label.name, name) catch e {
        is_set = model.terms[label] == terms
        expect Text(e.code) == if is_set { "loose_terms" } else { "already_bottled" }
        if is_set {
          expect Slip.all.filter(slip => e.public_message().contains(slip.words)) == slips
        }

        return
      }

      expect slips.is_empty() and unconfirmed.names.get(label.name) == state.names.get(label.name)
    }
    :set_rank(label, rank) => {
      was = model.ranks[label]
      is_used = model.book.any(entry => entry.label == label and not entry.is_voided)
      is_regained = model.declassified_to.any(floor => was < floor and rank >= floor)
      name = name_of(rank, model.terms[label])
      refused = refusal_of(edit state, it => set_name(edit it, label.name, name))
      if rank != was and (is_used or is_regained) {
        expect refused == "rank_is_fixed"
      } else {
        expect refused is none
        model.ranks[label] = rank
      }
    }
    :void_work(age) => {
      at = Size.of(model.book.size - 1 - age) else return
      id = copy model.book[at].id
      refused = refusal_of(edit state, it => { _ = void_record(edit it, id, typo) })
      expect refused == model.refusal_to_void(at)
      if refused is none { model.void(at) }
    }
    :void_crop(field, year) => {
      source: Source = (field, year)
      refused =
        refusal_of(edit state, it => { _ = void_harvest(edit it, harvest_id(source), typo) })
      if model.voided_crops.has(source) {
        expect refused == "voided"
      } else if model.unpressed[source] < crop {
        expect refused == "already_pressed"
      } else {
        expect refused is none
        model.voided_crops.add(source)
      }
    }
    :remove_or_add(vat) => {
      if model.removed.has(vat) {
        expect remove_tank(edit state, vat.name) fails error.Error { status: 404, .. }
        add_tank(edit state, vat.name)
        model.removed.retain(other => other != vat)
      } else if model.vats[Int(vat)].liters.is_empty() {
        remove_tank(edit state, vat.name)
        model.removed.add(vat)
      } else {
        expect refusal_of(edit state, it => remove_tank(edit it, vat.name)) == "not_empty"
      }
    }
  }
}

fn is_close(held: Wine, source: Source, liters: F64) -> Bool {
  microliters = held.amount(Lot { plot: source.0.name, vintage: source.1 })
  (F64(microliters) / 1_000_000.0 - liters).abs() < slack
}

fn compare(state: State, model: Model) {
  for vat in Vat.all {
    if model.removed.has(vat) {
      expect find_tank(state, vat.name) fails error.Error { status: 422, .. }
      continue
    }

    (tank, held) = (find_tank(state, vat.name), model.vats[Int(vat)])
    expect tank.best_rank == held.rank
    expect (F64(tank.wine.volume) / 1_000_000.0 - held.total()).abs() < slack
    for source, liters in held.liters { expect is_close(tank.wine, source, liters) }
    for label in Label.all {
      for format in Format.all {
        fewest = model.bottles(held, label, format, -1.0)
        expect fewest
          <= offered(state, vat, label, format)
          <= model.bottles(held, label, format, 1.0)
      }
    }
  }

  for source, kilograms in model.unpressed {
    expect state.harvests.get(harvest_id(source))?.unpressed_kilograms == kilograms
  }

  for (label, source), liters in model.bottled {
    expect is_close(state.bottled_as(label.name), source, liters)
    expect liters < model.allowed_liters(label, source) + slack
  }
}

fn compare_book(state: State, model: Model) {
  for at, entry in model.book {
    traced = history.trace(state, entry.id)
    followers = if entry.is_voided { List<Int>() } else { model.followers(at) }
    expect traced.followers == followers.reversed().map(i => copy model.book[i].id)
    expect traced.is_final == (model.refusal_to_void(at) == "moved_down")
  }
}

fn run(steps: [Step]) {
  var (state, model) = sample_winery()

  // Starting with wine in both vats gives the first steps something to work on.
  start: List<Step> = [
    :fill(:a, [Load { field: :alta, year: 2026, kilograms: 300 }], 5),
    :fill(:a, [Load { field: :bassa, year: 2025, kilograms: 37 }], 5),
    :fill(:b, [Load { field: :est, year: 2026, kilograms: 123 }], 5),
  ]
  for i, step in start + steps {
    before = copy state
    take_step(edit state, edit model, Stamp { id: i.zero_pad(2), at: now, by: "gino" }, step)
    compare(state, model)

    var tx = saved_state.fake_tx("owner", now, owner_role)
    saved_state.run_rules(before, state, edit tx)
    expect tx.broken_rule is none
  }

  compare_book(state, model)
}

type Steps = List<Step> where it.size <= 60
type FewSteps = List<Step> where it.size <= 6

test "the cellar agrees with the model, and breaks no rule" (steps: Steps) { run(steps) }

// Here every run has a bottling for its new terms to undercut.
test "the cellar agrees with the model when terms change after a bottling" (
  label: Label,
  format: Format,
  eighths: Eighths,
  terms: Terms,
  land: Land,
) {
  run([
    :fill_bottles(:a, label, format, eighths),
    :set_terms(label, terms),
    :void_crop(:bassa, 2026),  // so that the plot's vintages may end before it
    :set_land(:bassa, land),
    :fill_bottles(:a, label, format, 8),
  ])
}

// Here every run changes one name's terms twice, and there may be a grape that no plot grows.
test "the cellar agrees with the model on which terms are loose" (
  label: Label,
  first: Terms,
  second: Terms,
  grape: Grape,
) {
  run([
    :set_land(:ovest, Land { grape, square_meters: 40 }),
    :set_terms(label, first),
    :set_terms(label, second),
    :set_terms(label, Terms { ..second, bounds: second.bounds.reversed() }),
  ])
}

// Here every run mixes two wines that are large enough to use up an allowance, and may share one.
test "the cellar agrees with the model on what mixing costs" (
  held: Loads,
  poured: Loads,
  eighths: Eighths,
  terms: Terms,
) {
  run([
    :set_terms(:tavola, terms),
    :spill(:a, 8),
    :spill(:b, 8),
    :fill(:a, held, 8),
    :fill(:b, poured, 8),
    :pour(:b, eighths),
  ])
}

type Reranking = List<(Label, NewRank)> where it.size <= 4

// Here ranks change around wine that's moved down and bottled, and that a void then brings back.
test "the cellar agrees with the model when ranks change" (
  moved_to: Label,
  bottled_as: Label,
  rerankings: [Reranking; 3],
) {
  steps = rerankings.map(it => it.map(((label, rank)) => Step.set_rank(label, rank)))
  run(
    steps[0]
      + [:move_down(:a, moved_to), :fill_bottles(:a, bottled_as, :usual, 4), :spill(:a, 8)]
      + steps[1]
      + [:void_work(0), :void_work(1)]
      + steps[2]
  )
}

// Here every run empties a vat and removes it, which few of those above do.
test "the cellar agrees with the model after a vat is removed" (
  vat: Vat,
  is_poured: Bool,
  steps: FewSteps,
) {
  emptying = if is_poured { Step.pour(vat, 8) } else { Step.spill(vat, 8) }
  run([emptying, :remove_or_add(vat)] + steps + [:void_work(0), :remove_or_add(vat), :void_work(0)])
}

// A refusal saves nothing, so its count has to be of what was there before the work began.
type Portion = Int where 1 <= it <= 5
type Portions = List<(Vat, Portion)> where 1 <= it.size <= 5
type Attempt = pressing(Portions) | losing(Vat, Portion) | blending(Vat, Portion)
type Attempts = List<Attempt> where it.size <= 8

test "work that asks for too much is told what's really there" (attempts: Attempts) {
  // Each vat's name is also that of a harvest, of 6 kilograms.
  var (state, _) = sample_winery()
  for vat in Vat.all {
    _ = add_harvest(edit state, Stamp { id: vat.name, at: now, by: "gino" }, "alta", 2026, 6)
  }

  for i, attempt in attempts {
    (before, made) = (copy state, Stamp { id: i.zero_pad(2), at: now, by: "gino" })
    _ = match attempt {
      :pressing(portions) => {
        grapes = portions.map(((vat, kilograms)) => Grapes { harvest: vat.name, kilograms })
        press(edit state, made, portions[0].0.name, portions[0].1 * wine.liter, grapes, :by_owner)
      }
      :losing(vat, count) => lose(edit state, made, vat.name, count * wine.liter, "spilled")
      :blending(vat, count) =>
        blend(edit state, made, vat.name, Vat.all[1 - Int(vat)].name, count * wine.liter, :by_owner)
    } catch e {
      expect true_refusals(before, attempt).has(e.public_message())
      state = before
      continue
    }
  }
}

fn true_refusals(state: State, attempt: Attempt) -> List<Text> {
  match attempt {
    :pressing(portions) => Vat.all.filter_map(vat => {
      left = try state.harvests.get(vat.name)?.unpressed_kilograms
      wanted = portions.sum(((listed, kilograms)) => if listed == vat { Int(kilograms) } else { 0 })
      if wanted > left { "A harvest has only {left} kilograms left to press." } else { none }
    })
    :losing(vat, _) | :blending(vat, _) => [
      "The tank has only {liters.of(find_tank(state, vat.name).wine.volume)} liters.",
    ]
  }
}

// The rest compares the cellar with one in which the voided work was never done. Its wine comes a
// few microliters at a time, so that tanks are often emptied, and lots are tied or used up.
type Cask = x | y | z
type Drops = Int where 1 <= it <= 4

type Work =
  | press_drops(Cask, Field, Year, Drops)
  | blend_drops(Cask, Cask, Drops)
  | lose_drops(Cask, Drops)
  | move_drops_down(Cask, Label)
  | bottle_one(Cask, Label)  // of a milliliter, which `top_up` supplies
  | top_up(Cask, Field)

type Turn = work(Work) | work_and_void(Work) | void(Age) | remove_or_add(Cask)
type Turns = List<Turn> where it.size <= 60

// Returns whether the work was accepted.
fn do_work(edit state: State, id: Str, work: Work) -> Bool {
  made = Stamp { id, at: now, by: "owner" }
  refused = refusal_of(edit state, it => {
    _ = match work {
      :press_drops(cask, field, year, drops) => {
        grapes = [Grapes { harvest: harvest_id((field, year)), kilograms: 1 }]
        press(edit it, made, cask.name, drops, grapes, :by_owner)
      }
      :top_up(cask, field) => {
        grapes =
          [2025, 2026].map(year => Grapes { harvest: harvest_id((field, year)), kilograms: 1 })
        press(edit it, made, cask.name, 1_000, grapes, :by_owner)
      }
      :blend_drops(from, into, drops) =>
        blend(edit it, made, from.name, into.name, drops, :by_owner)
      :lose_drops(cask, drops) => lose(edit it, made, cask.name, drops, "spilled")
      :move_drops_down(cask, label) => declassify(edit it, made, cask.name, label.name)
      :bottle_one(cask, label) =>
        bottle(edit it, made, cask.name, Bottling { name: label.name, bottles: 1, bottle_ml: 1 })
    }
  })

  refused is none
}

fn winery_with_casks() -> State {
  var (state, _) = sample_winery()
  for cask in Cask.all { add_tank(edit state, cask.name) }
  state
}

fn play(turns: [Turn]) {
  var state = winery_with_casks(), standing = List<(Text, Work)>()
  for i, turn in turns {
    if turn is :work(work) | :work_and_void(work) {
      if not do_work(edit state, i.zero_pad(2), work) { continue }
      standing.push((i.zero_pad(2), work))
    }

    age = match turn {
      :work(_) => continue
      :work_and_void(_) => 0
      :void(age) => Int(age)
      :remove_or_add(cask) => {
        if state.tanks.has(cask.name) {
          _ = refusal_of(edit state, it => remove_tank(edit it, cask.name))
        } else {
          add_tank(edit state, cask.name)
        }

        continue
      }
    }

    at = Size.of(standing.size - 1 - age) else continue
    (before, id) = (copy state, copy standing[at].0)
    if refusal_of(edit state, it => { _ = void_record(edit it, id, typo) }) is not none { continue }
    expect standing.remove(at).1 is not :move_drops_down(_, _)

    var tx = saved_state.fake_tx("owner", now, owner_role)
    saved_state.run_rules(before, state, edit tx)
    expect tx.broken_rule is none
  }

  var afresh = winery_with_casks()
  for (id, work) in standing { expect do_work(edit afresh, id, work) }
  expect state.records.all().values().filter(it => it.voided is none)
    == afresh.records.all().values()
  expect state.harvests.all().values() == afresh.harvests.all().values()
  for label in Label.all {
    expect state.bottled_as(label.name) == afresh.bottled_as(label.name)
  }

  for cask in Cask.all {
    // The standing records have to leave a removed cask empty.
    (tank, expected) = (state.tanks.get(cask.name) else Batch(), find_tank(afresh, cask.name))
    expect tank == expected and tank.wine.parts.keys() == expected.wine.parts.keys()
  }
}

test "after any work, voids and removals, the cellar is just what the standing records make it" (
  turns: Turns,
) {
  play(turns)
}

test "a void doesn't change which lot gives the odd microliter of a later draw" {
  play([
    :work(:press_drops(:x, :bassa, 2026, 1)),
    :work(:press_drops(:x, :alta, 2026, 1)),
    :work_and_void(:lose_drops(:x, 1)),
    :work(:lose_drops(:x, 1)),
  ])
}
