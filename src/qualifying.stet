// Whether a tank's wine is fit to carry a name. How much of it may is in allowance.stet.
import json { Json }
import ./batch { Batch }
import ./names { BlendRule, Name, Percent, Share }
import ./vineyard { Plots, Vintage }
import ./wine { Lot, Part, Volume, Wine }

// A reason why a wine can't carry a name.
pub type Obstacle =
  | empty
  | moved_down
  | outside_plots(OutsidePlots)
  | blend(MissedRule)
  | mixed_vintages(MixedVintages)

pub Obstacle is Json { tag = :member("kind") }

pub data OutsidePlots { plots: List<Text> }
pub data MissedRule { rule: BlendRule, percent: Percent }
pub data MixedVintages { main_vintage_percent: Percent }

// What a name asks of a wine, for the claims. It shares no code with `obstacles`.
pub spec fn is_fit_for(name: Name, plots: Plots, batch: Batch) -> Bool {
  wine = batch.wine
  wine.volume > 0
    and name.rank >= batch.best_rank
    and every lot, _ in wine.parts { name.plots.has(lot.plot) }
    and meets_shares(name, plots, wine)
}

// The wine meets the name's blend and vintage requirements.
pub spec fn meets_shares(name: Name, plots: Plots, wine: Wine) -> Bool {
  every rule in name.blend { meets(rule, plots, wine) } and any lot, _ in wine.parts {
    is_at_least(name.min_vintage_percent, of_vintage(lot.vintage, wine), wine.volume)
  }
}

spec fn meets(rule: BlendRule, plots: Plots, wine: Wine) -> Bool {
  part = of_varieties(rule, plots, wine)
  is_at_least(rule.min_percent, part, wine.volume)
    and is_at_most(rule.max_percent, part, wine.volume)
}

spec fn of_varieties(rule: BlendRule, plots: Plots, wine: Wine) -> Int {
  claim every lot, part in wine.parts {
    if grows_any(rule, plots, lot) { result >= part } else { result <= wine.volume - part }
  }

  prove wine.volume
    == wine.parts.entry_list().sum(it => if grows_any(rule, plots, it.key) { it.value } else { 0 })
      + wine.parts.entry_list().sum(it => if grows_any(rule, plots, it.key) { 0 } else { it.value })

  wine.parts.entry_list().sum(it => if grows_any(rule, plots, it.key) { it.value } else { 0 })
}

spec fn grows_any(rule: BlendRule, plots: Plots, lot: Lot) -> Bool {
  plots.row(lot.plot) is some(plot) and rule.varieties.any(listed => listed == plot.variety)
}

spec fn of_vintage(vintage: Int, wine: Wine) -> Int {
  wine.parts.entry_list().sum(it => if it.key.vintage == vintage { it.value } else { 0 })
}

// A share is judged to the nearest 0.01%, except that only none is 0% and only all is 100%.
spec fn is_at_least(bound: Share, part: Int, whole: Int) -> Bool {
  match bound.units {
    1 => part > 0
    10_000 => part == whole
    else => 20_000 * part >= (2 * bound.units - 1) * whole
  }
}

spec fn is_at_most(bound: Share, part: Int, whole: Int) -> Bool {
  match bound.units {
    0 => part == 0
    9_999 => part < whole
    else => 20_000 * part < (2 * bound.units + 1) * whole
  }
}

// Both rules are on the same set of varieties, and `strict` allows no share that `rule` doesn't.
pub spec fn is_as_strict(strict: BlendRule, rule: BlendRule) -> Bool {
  strict.min_percent >= rule.min_percent
    and strict.max_percent <= rule.max_percent
    and every variety in strict.varieties { rule.varieties.has(variety) }
    and every variety in rule.varieties { strict.varieties.has(variety) }
}

pub proof fn stricter_terms_admit_no_more(strict: Name, name: Name, plots: Plots) {
  require strict.min_vintage_percent >= name.min_vintage_percent
  require every rule in name.blend {
    any other in strict.blend { is_as_strict(other, rule) }
  }

  claim every wine: Wine {
    if meets_shares(strict, plots, wine) { meets_shares(name, plots, wine) }
  }

  prove every other: BlendRule, rule: BlendRule, wine: Wine {
    if wine.volume > 0 and is_as_strict(other, rule) and meets(other, plots, wine) {
      meets(rule, plots, wine)
    }
  } by {
    stricter_rule_admits_no_more(other, rule, plots, wine)
  }
}

proof fn stricter_rule_admits_no_more(
  strict: BlendRule,
  rule: BlendRule,
  plots: Plots,
  wine: Wine,
) {
  claim if wine.volume > 0 and is_as_strict(strict, rule) and meets(strict, plots, wine) {
    meets(rule, plots, wine)
  }

  if is_as_strict(strict, rule) {
    prove every lot: Lot { grows_any(strict, plots, lot) == grows_any(rule, plots, lot) }
  }
}

// The wine qualifies if this returns nothing.
pub fn obstacles(name: Name, plots: Plots, batch: Batch) -> List<Obstacle> {
  claim result.is_empty() == is_fit_for(name, plots, batch)

  // These say what a buyer relies on.
  claim if result.is_empty() { batch.wine.volume > 0 and name.rank >= batch.best_rank }
  claim if result.is_empty() {
    every lot, _ in batch.wine.parts { name.plots.has(lot.plot) }
  }

  // No share is as much as 0.01% outside its bounds, and a forbidden variety leaves no trace.
  claim if result.is_empty() {
    every rule in name.blend {
      (rule.min_percent.units - 1) * batch.wine.volume
        < 10_000 * of_varieties(rule, plots, batch.wine)
        < (rule.max_percent.units + 1) * batch.wine.volume
    }
  }

  claim if result.is_empty() {
    every rule in name.blend {
      every lot, _ in batch.wine.parts {
        if grows_any(rule, plots, lot) { rule.max_percent > 0 } else { rule.min_percent < 100 }
      }
    }
  }

  whole = Part.of(batch.wine.volume) else return [:empty]
  var found = List<Obstacle>()
  if name.rank < batch.best_rank { found.push(:moved_down) }

  outside = batch.wine.parts.keys().filter(lot => not name.plots.has(lot.plot))
  if not outside.is_empty() {
    found.push(:outside_plots(OutsidePlots { plots: Set.of(outside.map(lot => lot.plot)).keys() }))
  }

  by_variety = volumes_by_variety(batch.wine, plots)
  spec found_so_far = found.size
  for done, rule in name.blend {
    invariant (found.size == found_so_far)
      == every i in 0..done { meets(name.blend[i], plots, batch.wine) }

    percent = percent_of(volume_under(rule, by_variety), whole)
    if not rule.min_percent <= percent <= rule.max_percent {
      found.push(:blend(MissedRule { rule, percent }))
    }
  }

  main_vintage_percent = percent_of(main_vintage_volume(batch.wine), whole)
  if main_vintage_percent < name.min_vintage_percent {
    found.push(:mixed_vintages(MixedVintages { main_vintage_percent }))
  }

  found
}

fn volumes_by_variety(wine: Wine, plots: Plots) -> Map<Text, Volume> {
  claim every rule: BlendRule { listed_in(rule, result) == of_varieties(rule, plots, wine) }

  var volumes = Map<Text, Volume>()
  for lot, part in wine.parts {
    invariant every rule: BlendRule {
      listed_in(rule, volumes)
          + _rest.entry_list().sum(it => if grows_any(rule, plots, it.key) { it.value } else { 0 })
        == of_varieties(rule, plots, wine)
    }

    plot = plots.get(lot.plot) else panic("a plot is never removed")
    volumes.get_or_insert(plot.variety, 0) += part
  }

  volumes
}

fn volume_under(rule: BlendRule, by_variety: Map<Text, Volume>) -> Volume {
  claim result == listed_in(rule, by_variety)

  var total: Volume = 0
  for variety, volume in by_variety {
    if rule.varieties.any(listed => listed == variety) { total += volume }
  }

  total
}

spec fn listed_in(rule: BlendRule, by_variety: Map<Text, Volume>) -> Int {
  by_variety.entry_list()
    .sum(it => if rule.varieties.any(listed => listed == it.key) { it.value } else { 0 })
}

fn main_vintage_volume(wine: Wine) -> Volume {
  claim every lot, _ in wine.parts { of_vintage(lot.vintage, wine) <= result }
  claim any lot, _ in wine.parts { of_vintage(lot.vintage, wine) == result }

  var volumes = Map<Vintage, Volume>()
  for lot, part in wine.parts {
    invariant every vintage: Vintage {
      (volumes.get(vintage) else 0)
          + _rest.entry_list().sum(it => if it.key.vintage == vintage { it.value } else { 0 })
        == of_vintage(vintage, wine)
    }

    invariant every vintage, _ in volumes {
      any other, _ in wine.parts { other.vintage == vintage }
    }

    volumes.get_or_insert(lot.vintage, 0) += part
  }

  volumes.values().max() else panic("there's some wine")
}

// Rounds to the nearest hundredth. Otherwise a blend of exactly 85% would be lost to the microliter
// that's rounded when some is drawn. But only none is 0% and only all is 100%, so that a trace of a
// forbidden variety still counts.
fn percent_of(part: Volume, whole: Part) -> Percent {
  require part <= whole

  claim (result == 0) == (part == 0) and (result == 100) == (part == whole)
  claim (result.units - 1) * whole < part * 10_000 < (result.units + 1) * whole
  claim every bound: Share { (result >= bound) == is_at_least(bound, part, whole) }
  claim every bound: Share { (result <= bound) == is_at_most(bound, part, whole) }

  hundredths = 10_000.mul_div(part, whole, :half_up) else panic("a share is at most the whole")
  Percent.units(if 0 < part < whole { hundredths.clamp(1, 9_999) } else { hundredths })
}
