// A model of the cellar that's written from the spec, which cellar.tests compares it with. It must
// call none of the cellar's code, however alike they look. It counts liters in floats, so it
// doesn't share the cellar's rounding either.

pub type Grape = sangiovese | merlot | cabernet
pub type Field = alta | bassa | est | ovest
pub type Vat = a | b
pub type Year = Int where 2025 <= it <= 2026
pub type Eighths = Int where 1 <= it <= 8

pub fn Vat.other(self) -> Vat { Vat.all[1 - Int(self)] }

pub table Label | first_rank: Int {
  riserva       | 1
  vigna         | 1
  rosso         | 2
  tavola        | 3
}

pub table Format | milliliters: Int {
  piccolo        | 187
  usual          | 750
  magnum         | 1_500
}

pub type SquareMeters = Int where 1 <= it <= 400
pub type Span = any_year | since(Year) | until(Year) | just(Year)
pub data Land { grape: Grape, square_meters: SquareMeters, span: Span = :any_year }

pub fn Span.has(self, year: Int) -> Bool {
  match self {
    :any_year => true
    :since(first) => year >= first
    :until(last) => year <= last
    :just(only) => year == only
  }
}

pub type Limit = Int where 0 <= it <= 7_000
pub type WholePercent = Int where 0 <= it <= 100
pub type SomeGrapes = List<Grape> where 1 <= it.size <= 3
pub type Bound = at_least(SomeGrapes, WholePercent) | at_most(SomeGrapes, WholePercent)
pub type Bounds = List<Bound> where it.size <= 2

pub data Terms {
  limit: Limit? = none,
  limit_in_2025: Limit? = none,
  left_out: Field? = none,
  bounds: Bounds = [],
  min_vintage: WholePercent = 0,
}

pub type NewRank = Int where 1 <= it <= 4

pub type Weight = Int where 1 <= it <= 300
pub data Load { field: Field, year: Year, kilograms: Weight }
pub type Loads = List<Load> where 1 <= it.size <= 3

// How many entries back from the newest.
pub type Age = Int where 0 <= it <= 4

// More than the microliters that a run can round away, and far less than a bottle.
pub const slack = 0.001

// Each field has one harvest of this many kilograms in each year.
pub const crop = 2_000

pub type Source = (Field, Int)
pub data ModelVat { liters: Map<Source, F64> = Map(), rank: Int = 1 }

// A record, with all that's needed to undo it.
pub data Entry {
  id: Text,
  was: Map<Vat, ModelVat>,  // each vat that it mentions, just before it
  moves_down: Bool = false,
  label: Label? = none,  // the name that it mentions
  loads: List<Load> = [],
  bottled: Map<(Label, Source), F64> = Map(),
  is_voided: Bool = false,
}

pub data Model {
  vats: List<ModelVat> = [ModelVat {}, ModelVat {}],
  lands: Map<Field, Land> = Map(),
  terms: Map<Label, Terms> = Map(),
  ranks: Map<Label, Int> = Map.of(Label.all, label => (label, label.first_rank)),
  declassified_to: Set<Int> = Set(),
  unpressed: Map<Source, Int> = Map(),
  bottled: Map<(Label, Source), F64> = Map(),
  book: List<Entry> = [],
  voided_crops: Set<Source> = Set(),
  removed: Set<Vat> = Set(),
}

pub fn ModelVat.total(self) -> F64 { @liters.values().sum() }

fn ModelVat.remove(edit self, milliliters: Int) -> Map<Source, F64> {
  (wanted, total) = (F64(milliliters) / 1_000.0, @total())
  taken = Map.of_pairs(@liters.map((source, liters) => (source, liters * wanted / total)))
  for source, liters in taken { @liters[source] -= liters }
  if total - wanted < slack / 2.0 { self = ModelVat {} }
  taken
}

pub fn ModelVat.mixed_with(self, poured: ModelVat) -> ModelVat {
  var mixed = ModelVat { liters: @liters, rank: max(@rank, poured.rank) }
  for source, liters in poured.liters { mixed.liters.get_or_insert(source, 0.0) += liters }
  mixed
}

// `doubt` is given to the wine wherever rounding could decide. It's +1 or -1.
fn ModelVat.percent(self, doubt: F64, is_counted: fn(Source) -> Bool) -> F64 {
  counted = @liters.filter_map((source, liters) => if is_counted(source) { liters } else { none })
  if counted.is_empty() { return 0.0 }
  if counted.size == @liters.size { return 100.0 }
  100.0 * (counted.sum() + doubt * slack) / @total() + doubt * 0.01
}

pub fn Model.allowed_liters(self, label: Label, source: Source) -> F64 {
  ((field, year), terms) = (source, @terms[label])
  if terms.left_out == field { return 0.0 }
  terms.limit_of(year) * F64(@lands[field].square_meters) / 10_000.0
}

fn Model.meets_terms(self, held: ModelVat, terms: Terms, doubt: F64) -> Bool {
  is_blended_well = terms.bounds.all(bound => match bound {
    :at_least(grapes, percent) =>
      percent == 0 or held.percent(doubt, it => grapes.has(@lands[it.0].grape)) >= F64(percent)
    :at_most(grapes, percent) =>
      percent == 100 or held.percent(-doubt, it => grapes.has(@lands[it.0].grape)) <= F64(percent)
  })

  is_blended_well
    and [2025, 2026].any(year => held.percent(doubt, it => it.1 == year) >= F64(terms.min_vintage))
}

pub fn Model.bottles(self, held: ModelVat, label: Label, format: Format, doubt: F64) -> Int {
  total = held.total()
  if total == 0.0 or @ranks[label] < held.rank { return 0 }
  if not @meets_terms(held, @terms[label], doubt) { return 0 }

  var most = total + doubt * slack / 2.0
  for source, liters in held.liters {
    left = @allowed_liters(label, source) - (@bottled.get((label, source)) else 0.0)
    if liters > doubt * slack {
      most = min(most, (left + doubt * slack) / (liters - doubt * slack) * total)
    }
  }

  bottles = max(most, 0.0) * 1_000.0 / F64(format.milliliters)
  bottles.floor().to_int() else panic("a vat is small")
}

// One wine's full offer, plus the other's after that bottling, in whichever order gives more.
pub fn Model.bottles_apart(self, wines: [ModelVat], label: Label, doubt: F64) -> Int {
  counts = [0, 1].map(first => {
    var later = copy self
    filled = F64(@bottles(wines[first], label, :usual, -doubt)) * 0.75
    for source, liters in wines[first].liters {
      later.bottled.get_or_insert((label, source), 0.0) += filled * liters / wines[first].total()
    }

    @bottles(wines[first], label, :usual, doubt)
      + later.bottles(wines[1 - first], label, :usual, doubt)
  })

  max(counts[0], counts[1])
}

// Whether mixing two wines leaves a name within a bottle of what they allowed apart.
pub fn Model.mixes_well(self, mixture: Mixture, label: Label, doubt: F64) -> Bool {
  Mixture { held, poured } = mixture
  @bottles(held.mixed_with(poured), label, :usual, doubt)
    >= @bottles_apart([held, poured], label, -doubt) - 1
}

// The ways in which new terms may be loose, and how a refusal words each.
pub table Slip  | words: Str {
  stray_grape   | "No plot grows"
  wider_bound   | "dropped or widened"
  fewer_vintage | "min_vintage_percent"
  higher_limit  | "yield limit"
}

// Returns a bound's grapes, and the least and the most that it allows of them.
fn Bound.range(self) -> (List<Grape>, Int, Int) {
  match self {
    :at_least(grapes, percent) => (Grape.all.filter(it => grapes.has(it)), percent, 100)
    :at_most(grapes, percent) => (Grape.all.filter(it => grapes.has(it)), 0, percent)
  }
}

fn Terms.lists(self, grape: Grape) -> Bool { @bounds.any(bound => bound.range().0.has(grape)) }

fn Terms.limit_of(self, year: Int) -> F64 {
  special = if year == 2025 { @limit_in_2025 } else { none }
  F64((special else @limit) else return F64.infinity())
}

pub fn Model.slips(self, was: Terms, new: Terms) -> List<Slip> {
  Slip.all.filter(slip => match slip {
    :stray_grape => Grape.all.any(grape => {
      new.lists(grape) and not was.lists(grape) and @lands.all((_, land) => land.grape != grape)
    })
    :wider_bound => was.bounds.any(bound => new.bounds.all(other => {
      ((grapes, least, most), (others, new_least, new_most)) = (bound.range(), other.range())
      others != grapes or new_least < least or new_most > most
    }))
    :fewer_vintage => new.min_vintage < was.min_vintage
    :higher_limit => @unpressed.any((source, _) => {
      not @voided_crops.has(source) and new.limit_of(source.1) > was.limit_of(source.1)
    })
  })
}

// Whether the `proposed` terms would lower an allowance below what has been bottled.
pub fn Model.is_undercut_by(self, proposed: Model, doubt: F64) -> Bool {
  @bottled.any(((label, source), liters) => {
    allowed = proposed.allowed_liters(label, source)
    allowed < @allowed_liters(label, source) and liters > allowed + doubt * slack
  })
}

// The rest is what each step does to the model, and when it's refused.

fn Model.entry(self, id: Str, vats: [Vat]) -> Entry {
  Entry { id, was: Map.of(vats, vat => (vat, @vats[Int(vat)])) }
}

// The two wines that a pressing or a blend brings together. `held` may be none at all.
pub data Mixture { held: ModelVat, poured: ModelVat }

pub fn Mixture.moves_down(self) -> Bool {
  not @held.liters.is_empty() and @held.rank != @poured.rank
}

fn Model.pour(edit self, entry: Entry, vat: Vat, poured: ModelVat) -> Mixture {
  mixture = Mixture { held: @vats[Int(vat)], poured }
  @vats[Int(vat)] = mixture.held.mixed_with(poured)
  @book.push(Entry { ..entry, moves_down: mixture.moves_down() })
  mixture
}

pub fn Model.refusal_to_press(self, loads: [Load]) -> Text? {
  if loads.any(load => @voided_crops.has((load.field, load.year))) { return "voided" }

  var unpressed = copy @unpressed
  for load in loads { unpressed[(load.field, load.year)] -= load.kilograms }
  if unpressed.any((_, left) => left < 0) { "not_enough_grapes" } else { none }
}

// The grapes give this many eighths of a liter for each kilogram.
pub fn Model.press(edit self, id: Str, vat: Vat, loads: [Load], eighths: Eighths) -> Mixture {
  var pressed = ModelVat {}
  for Load { field, year, kilograms } in loads {
    @unpressed[(field, year)] -= kilograms
    pressed.liters.get_or_insert((field, year), 0.0) += F64(kilograms * eighths) / 8.0
  }

  @pour(Entry { ..@entry(id, [vat]), loads }, vat, pressed)
}

pub fn Model.blend(edit self, id: Str, from: Vat, milliliters: Int) -> Mixture {
  (entry, rank) = (@entry(id, [from, from.other()]), @vats[Int(from)].rank)
  moved = ModelVat { liters: @vats[Int(from)].remove(milliliters), rank }
  @pour(entry, from.other(), moved)
}

pub fn Model.lose(edit self, id: Str, vat: Vat, milliliters: Int) {
  @book.push(@entry(id, [vat]))
  _ = @vats[Int(vat)].remove(milliliters)
}

pub fn Model.may_declassify(self, vat: Vat, label: Label) -> Bool {
  held = @vats[Int(vat)]
  not held.liters.is_empty() and @ranks[label] >= held.rank
}

pub fn Model.declassify(edit self, id: Str, vat: Vat, label: Label) {
  @book.push(Entry { ..@entry(id, [vat]), moves_down: true, label })
  @vats[Int(vat)].rank = @ranks[label]
  @declassified_to.add(@ranks[label])
}

pub fn Model.bottle(edit self, id: Str, vat: Vat, label: Label, milliliters: Int) {
  var entry = Entry { ..@entry(id, [vat]), label }
  drawn = @vats[Int(vat)].remove(milliliters)
  for source, liters in drawn {
    @bottled.get_or_insert((label, source), 0.0) += liters
    entry.bottled[(label, source)] = liters
  }

  @book.push(entry)
}

// Returns the years in which the field has a standing harvest.
pub fn Model.harvested(self, field: Field) -> List<Int> {
  [2025, 2026].filter(year => not @voided_crops.has((field, year)))
}

pub fn Model.refusal_to_rerank(self, label: Label, rank: Int) -> Text? {
  was = @ranks[label]
  is_used = @book.any(entry => entry.label == label and not entry.is_voided)
  is_regained = @declassified_to.any(floor => was < floor and rank >= floor)
  if rank != was and (is_used or is_regained) { "rank_is_fixed" } else { none }
}

pub fn Model.refusal_to_remove(self, vat: Vat) -> Text? {
  if @vats[Int(vat)].liters.is_empty() { none } else { "not_empty" }
}

pub fn Model.refusal_to_void_crop(self, source: Source) -> Text? {
  if @voided_crops.has(source) { return "voided" }
  if @unpressed[source] < crop { "already_pressed" } else { none }
}

// The later standing entries that mention any of this one's vats, and their followers in turn.
pub fn Model.followers(self, at: Int) -> List<Int> {
  var found = List<Int>()
  for later in at + 1..@book.size {
    follows = ([at] + found).any(i => @book[i].was.any((vat, _) => @book[later].was.has(vat)))
    if follows and not @book[later].is_voided { found.push(later) }
  }

  found
}

pub fn Model.refusal_to_void(self, at: Int) -> Text? {
  followers = @followers(at)
  if @book[at].is_voided { return "voided" }
  if ([at] + followers).any(i => @book[i].moves_down) { return "moved_down" }
  if not followers.is_empty() { return "has_followers" }
  if @book[at].was.any((vat, _) => @removed.has(vat)) { "tank_removed" } else { none }
}

pub fn Model.void(edit self, at: Int) {
  entry = copy @book[at]
  for vat, was in entry.was { @vats[Int(vat)] = was }
  for load in entry.loads { @unpressed[(load.field, load.year)] += load.kilograms }
  for key, liters in entry.bottled { @bottled[key] -= liters }
  @book[at].is_voided = true
}
