// Takes generated steps in both the cellar and the model in model.tests, and compares them.
import ./harvests { add_harvest, void_harvest }
import ./history
import ./model {
  Age, Eighths, Field, Format, Grape, Label, Land, Load, Loads, Mixture, Model, NewRank, Slip,
  Source, Terms, Vat, Year, slack,
}
import ./name_changes { set_name }
import ./offers
import ./plot_changes { set_plot }
import ./sample {
  expect_no_broken_rule, harvest_id, name_of, plot_of, refusal_of, sample_winery, stamp_of, typo,
}
import ./tanks { add_tank, remove_tank }
import ./voiding { void_record }
import ./wine { Lot }

type Step =
  | fill(Vat, Loads, Eighths)
  | pour(Vat, Eighths)
  | spill(Vat, Eighths)
  | move_down(Vat, Label)
  | fill_bottles(Vat, Label, Format, Eighths)
  | set_land(Field, Land)
  | set_terms(Label, Terms)
  | set_rank(Label, NewRank)
  | void_work(Age)
  | void_crop(Field, Year)
  | remove_or_add(Vat)

// The vats that a step works in.
fn Step.vats(self) -> List<Vat> {
  match self {
    :fill(vat, _, _) | :spill(vat, _) | :move_down(vat, _) | :fill_bottles(vat, _, _, _) => [vat]
    :pour(_, _) => [:a, :b]
    :set_land(_, _)
      | :set_terms(_, _)
      | :set_rank(_, _)
      | :void_work(_)
      | :void_crop(_, _)
      | :remove_or_add(_) => []
  }
}

// The cellar and the model, which have taken the same steps.
data Trial { state: State, model: Model }

// `id` is for the record, if the step makes one.
fn Trial.take_step(edit self, id: Str, step: Step) {
  if step.vats().any(vat => @model.removed.has(vat)) { return }

  match step {
    :fill(vat, loads, eighths) => @fill(id, vat, loads, eighths)
    :pour(vat, eighths) => @pour(id, vat, eighths)
    :spill(vat, eighths) => @spill(id, vat, eighths)
    :move_down(vat, label) => @move_down(id, vat, label)
    :fill_bottles(vat, label, format, eighths) => @fill_bottles(id, vat, label, format, eighths)
    :set_land(field, land) => @set_land(id, field, land)
    :set_terms(label, terms) => @set_terms(label, terms)
    :set_rank(label, rank) => @set_rank(label, rank)
    :void_work(age) => @void_work(age)
    :void_crop(field, year) => @void_crop((field, year))
    :remove_or_add(vat) => @remove_or_add(vat)
  }
}

fn offered(state: State, vat: Vat, label: Label, format: Format) -> Int {
  offers.offer(state, find_tank(state, vat.name), label.name, format.milliliters).bottles
}

fn milliliters_of(state: State, vat: Vat, eighths: Eighths) -> Int {
  find_tank(state, vat.name).wine.volume / 1_000 * eighths / 8
}

fn Trial.fill(edit self, id: Str, vat: Vat, loads: Loads, eighths: Eighths) {
  grapes = loads.map(load => {
    Grapes { harvest: harvest_id((load.field, load.year)), kilograms: load.kilograms }
  })

  volume = loads.sum(load => Int(load.kilograms)) * eighths * 125_000
  if @model.refusal_to_press(loads) is some(code) {
    expect code == refusal_of(edit @state, it => {
      _ = press(edit it, stamp_of(id), vat.name, volume, grapes, :unconfirmed)
    })

    return
  }

  mixture = @model.press(id, vat, loads, eighths)
  @mix(mixture, (it, confirmed) => {
    _ = press(edit it, stamp_of(id), vat.name, volume, grapes, confirmed)
  })
}

fn Trial.pour(edit self, id: Str, vat: Vat, eighths: Eighths) {
  milliliters = milliliters_of(@state, vat, eighths)
  if milliliters == 0 { return }

  mixture = @model.blend(id, vat, milliliters)
  @mix(mixture, (it, confirmed) => {
    _ = blend(edit it, stamp_of(id), vat.name, vat.other().name, milliliters * 1_000, confirmed)
  })
}

// `work` is the pressing or the blend that makes this mixture. It's tried with each confirmation,
// and has to do the same whenever it's accepted.
fn Trial.mix(edit self, mixture: Mixture, work: fn(edit State, Confirmation) fails error.Error) {
  before = copy @state
  expect refusal_of(edit @state, it => work(edit it, :by_owner)) is none

  for confirmed in [Confirmation.unconfirmed, Confirmation.by_hand] {
    var tried = copy before
    refused = refusal_of(edit tried, it => work(edit it, confirmed))
    expect_mixing_outcome(@model, mixture, confirmed, refused)
    if refused is none {
      expect tried.tanks.all().values() == @state.tanks.all().values()
      expect tried.records.all().values() == @state.records.all().values()
      expect_no_broken_rule(before, tried, role: 0)
    }
  }

  var unconfirmed = copy before
  work(edit unconfirmed, :unconfirmed) catch e { expect_costs(@model, mixture, e.public_message()) }
}

// Expects a mixture that the owner hasn't confirmed to be refused just when the model says so.
fn expect_mixing_outcome(model: Model, mixture: Mixture, confirmed: Confirmation, refused: Text?) {
  if mixture.moves_down() {
    expect refused == if confirmed is :by_hand { "forbidden" } else { "would_move_down" }
  } else if refused is some(code) {
    expect code == "costs_bottles" and confirmed is :unconfirmed
    expect not mixture.held.liters.is_empty()
    expect not Label.all.all(label => model.mixes_well(mixture, label, -1.0))
  } else {
    expect confirmed is :by_hand or Label.all.all(label => model.mixes_well(mixture, label, 1.0))
  }
}

// Expects a refusal to give just the names that would lose bottles, best first, with their counts.
fn expect_costs(model: Model, mixture: Mixture, message: Str) {
  Mixture { held, poured } = mixture
  var rest = message
  for label in Label.all.sorted_by(it => (model.ranks[it], it.name)) {
    (before, after) = rest.cut_text("For {label.name}, the wines allow ")
    if after is some(counts) {
      words = counts.words().list()
      apart = words[0].to_int() else panic("the count apart comes first")
      mixed = words[4].to_int() else panic("the count mixed comes next")
      expect mixed < apart - 1 and not before.contains("For ")
      expect model.bottles_apart([held, poured], label, -1.0)
        <= apart
        <= model.bottles_apart([held, poured], label, 1.0)
      expect model.bottles(held.mixed_with(poured), label, :usual, -1.0)
        <= mixed
        <= model.bottles(held.mixed_with(poured), label, :usual, 1.0)
      rest = counts
    } else {
      expect model.mixes_well(mixture, label, 1.0)
    }
  }
}

fn Trial.spill(edit self, id: Str, vat: Vat, eighths: Eighths) {
  milliliters = milliliters_of(@state, vat, eighths)
  if milliliters == 0 { return }

  _ = lose(edit @state, stamp_of(id), vat.name, milliliters * 1_000, "spilled")
  @model.lose(id, vat, milliliters)
}

fn Trial.move_down(edit self, id: Str, vat: Vat, label: Label) {
  made = stamp_of(id)
  if @model.may_declassify(vat, label) {
    _ = declassify(edit @state, made, vat.name, label.name)
    @model.declassify(id, vat, label)
  } else {
    expect declassify(edit @state, made, vat.name, label.name) fails error.Error { status: 409, .. }
  }
}

fn Trial.fill_bottles(
  edit self,
  id: Str,
  vat: Vat,
  label: Label,
  format: Format,
  eighths: Eighths,
) {
  (made, most) = (stamp_of(id), offered(@state, vat, label, format))
  too_many = Bottling { name: label.name, bottles: most + 1, bottle_ml: format.milliliters }
  expect bottle(edit @state, made, vat.name, too_many) fails error.Error { status: 409, .. }

  bottles = most * eighths / 8
  if bottles == 0 { return }

  _ = bottle(edit @state, made, vat.name, Bottling { ..too_many, bottles })
  @model.bottle(id, vat, label, bottles * format.milliliters)
}

fn Trial.set_land(edit self, id: Str, field: Field, land: Land) {
  (plot, harvested) = (plot_of(land), @model.harvested(field))
  refused = refusal_of(edit @state, it => set_plot(edit it, field.name, plot))
  expect (refused is none) == (land == @model.lands[field] or harvested.is_empty())

  if harvested.any(year => not land.span.has(year)) {
    expect refused == "outside_vintages"
    expect refused
      == refusal_of(edit @state, it => set_plot(edit it, field.name, plot, is_confirmed: true))
    return
  }

  var proposed = copy @model
  proposed.lands[field] = land
  @change_terms(proposed, it => set_plot(edit it, field.name, plot, is_confirmed: true))
  @expect_harvests_in_span(id, field)
}

fn Trial.expect_harvests_in_span(self, id: Str, field: Field) {
  for year in 2024..=2027 {
    var tried = copy @state
    refused =
      refusal_of(edit tried, it => { _ = add_harvest(edit it, stamp_of(id), field.name, year, 1) })
    expect if @model.lands[field].span.has(year) {
      refused is none
    } else {
      refused == "outside_vintages"
    }
  }
}

fn Trial.set_terms(edit self, label: Label, terms: Terms) {
  (name, slips) = (name_of(@model.ranks[label], terms), @model.slips(@model.terms[label], terms))
  var unconfirmed = copy @state, proposed = copy @model
  proposed.terms[label] = terms
  @change_terms(proposed, it => set_name(edit it, label.name, name, is_confirmed: true))

  set_name(edit unconfirmed, label.name, name) catch e {
    is_set = @model.terms[label] == terms
    expect Text(e.code) == if is_set { "loose_terms" } else { "already_bottled" }
    if is_set {
      expect Slip.all.filter(slip => e.public_message().contains(slip.words)) == slips
    }

    return
  }

  expect slips.is_empty() and unconfirmed.names.get(label.name) == @state.names.get(label.name)
}

// `change` is confirmed, so only what has been bottled can stand in its way.
fn Trial.change_terms(edit self, proposed: Model, change: fn(edit State) fails error.Error) {
  if refusal_of(edit @state, change) is some(code) {
    expect code == "already_bottled" and @model.is_undercut_by(proposed, -1.0)
  } else {
    expect not @model.is_undercut_by(proposed, 1.0)
    @model = proposed
  }
}

fn Trial.set_rank(edit self, label: Label, rank: NewRank) {
  name = name_of(rank, @model.terms[label])
  refused = refusal_of(edit @state, it => set_name(edit it, label.name, name))
  expect refused == @model.refusal_to_rerank(label, rank)
  if refused is none { @model.ranks[label] = rank }
}

fn Trial.void_work(edit self, age: Age) {
  at = Size.of(@model.book.size - 1 - age) else return
  id = copy @model.book[at].id
  refused = refusal_of(edit @state, it => { _ = void_record(edit it, id, typo) })
  expect refused == @model.refusal_to_void(at)
  if refused is none { @model.void(at) }
}

fn Trial.void_crop(edit self, source: Source) {
  refused = refusal_of(edit @state, it => { _ = void_harvest(edit it, harvest_id(source), typo) })
  expect refused == @model.refusal_to_void_crop(source)
  if refused is none { @model.voided_crops.add(source) }
}

fn Trial.remove_or_add(edit self, vat: Vat) {
  if @model.removed.has(vat) {
    expect remove_tank(edit @state, vat.name) fails error.Error { status: 404, .. }
    add_tank(edit @state, vat.name)
    @model.removed.retain(other => other != vat)
    return
  }

  refused = refusal_of(edit @state, it => remove_tank(edit it, vat.name))
  expect refused == @model.refusal_to_remove(vat)
  if refused is none { @model.removed.add(vat) }
}

fn is_close(held: Wine, source: Source, liters: F64) -> Bool {
  microliters = held.amount(Lot { plot: source.0.name, vintage: source.1 })
  (F64(microliters) / 1_000_000.0 - liters).abs() < slack
}

fn compare(state: State, model: Model) {
  for vat in Vat.all {
    if model.removed.has(vat) {
      expect find_tank(state, vat.name) fails error.Error { status: 422, .. }
      continue
    }

    (tank, held) = (find_tank(state, vat.name), model.vats[Int(vat)])
    expect tank.best_rank == held.rank
    expect (F64(tank.wine.volume) / 1_000_000.0 - held.total()).abs() < slack
    for source, liters in held.liters { expect is_close(tank.wine, source, liters) }
    for label in Label.all {
      for format in Format.all {
        fewest = model.bottles(held, label, format, -1.0)
        expect fewest
          <= offered(state, vat, label, format)
          <= model.bottles(held, label, format, 1.0)
      }
    }
  }

  for source, kilograms in model.unpressed {
    expect state.harvests.get(harvest_id(source))?.unpressed_kilograms == kilograms
  }

  for (label, source), liters in model.bottled {
    expect is_close(state.bottled_wine(label.name), source, liters)
    expect liters < model.allowed_liters(label, source) + slack
  }
}

fn compare_book(state: State, model: Model) {
  for at, entry in model.book {
    traced = history.trace(state, entry.id)
    followers = if entry.is_voided { List<Int>() } else { model.followers(at) }
    expect traced.followers == followers.reversed().map(i => copy model.book[i].id)
    expect traced.is_final == (model.refusal_to_void(at) == "moved_down")
  }
}

fn run(steps: [Step]) {
  (state, model) = sample_winery()
  var trial = Trial { state, model }

  // Starting with wine in both vats gives the first steps something to work on.
  start: List<Step> = [
    :fill(:a, [Load { field: :alta, year: 2026, kilograms: 300 }], 5),
    :fill(:a, [Load { field: :bassa, year: 2025, kilograms: 37 }], 5),
    :fill(:b, [Load { field: :est, year: 2026, kilograms: 123 }], 5),
  ]
  for i, step in start + steps {
    before = copy trial.state
    trial.take_step(i.zero_pad(2), step)
    compare(trial.state, trial.model)
    expect_no_broken_rule(before, trial.state)
  }

  compare_book(trial.state, trial.model)
}

type Steps = List<Step> where it.size <= 60
type FewSteps = List<Step> where it.size <= 6

test "the cellar agrees with the model, and breaks no rule" (steps: Steps) { run(steps) }

// Here every run has a bottling for its new terms to undercut.
test "the cellar agrees with the model when terms change after a bottling" (
  label: Label,
  format: Format,
  eighths: Eighths,
  terms: Terms,
  land: Land,
) {
  run([
    :fill_bottles(:a, label, format, eighths),
    :set_terms(label, terms),
    :void_crop(:bassa, 2026),  // so that the plot's vintages may end before it
    :set_land(:bassa, land),
    :fill_bottles(:a, label, format, 8),
  ])
}

// Here every run changes one name's terms twice, and there may be a grape that no plot grows.
test "the cellar agrees with the model on which terms are loose" (
  label: Label,
  first: Terms,
  second: Terms,
  grape: Grape,
) {
  run([
    :set_land(:ovest, Land { grape, square_meters: 40 }),
    :set_terms(label, first),
    :set_terms(label, second),
    :set_terms(label, Terms { ..second, bounds: second.bounds.reversed() }),
  ])
}

// Here every run mixes two wines that are large enough to use up an allowance, and may share one.
test "the cellar agrees with the model on what mixing costs" (
  held: Loads,
  poured: Loads,
  eighths: Eighths,
  terms: Terms,
) {
  run([
    :set_terms(:tavola, terms),
    :spill(:a, 8),
    :spill(:b, 8),
    :fill(:a, held, 8),
    :fill(:b, poured, 8),
    :pour(:b, eighths),
  ])
}

type Reranking = List<(Label, NewRank)> where it.size <= 4

// Here ranks change around wine that's moved down and bottled, and that a void then brings back.
test "the cellar agrees with the model when ranks change" (
  moved_to: Label,
  bottled_as: Label,
  rerankings: [Reranking; 3],
) {
  steps = rerankings.map(it => it.map(((label, rank)) => Step.set_rank(label, rank)))
  run(
    steps[0]
      + [:move_down(:a, moved_to), :fill_bottles(:a, bottled_as, :usual, 4), :spill(:a, 8)]
      + steps[1]
      + [:void_work(0), :void_work(1)]
      + steps[2]
  )
}

// Here every run empties a vat and removes it, which few of those above do.
test "the cellar agrees with the model after a vat is removed" (
  vat: Vat,
  is_poured: Bool,
  steps: FewSteps,
) {
  emptying = if is_poured { Step.pour(vat, 8) } else { Step.spill(vat, 8) }
  run([emptying, :remove_or_add(vat)] + steps + [:void_work(0), :remove_or_add(vat), :void_work(0)])
}
