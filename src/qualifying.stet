// Whether a tank's wine is fit to carry a name. How much of it may is in allowance.stet.
import json { Json }
import ./batch { Batch }
import ./names { BlendRule, Name, Percent }
import ./vineyard { Plots, Vintage }
import ./wine { Part, Volume, Wine }

// A reason why a wine can't carry a name.
pub type Obstacle =
  | empty
  | moved_down
  | outside_plots(OutsidePlots)
  | blend(MissedRule)
  | mixed_vintages(MixedVintages)

pub Obstacle is Json { tag = :member("kind") }

pub data OutsidePlots { plots: List<Text> }
pub data MissedRule { rule: BlendRule, percent: Percent }
pub data MixedVintages { main_vintage_percent: Percent }

// The wine qualifies if this returns nothing.
pub fn obstacles(name: Name, plots: Plots, batch: Batch) -> List<Obstacle> {
  // These say what a buyer relies on. The blend requirements are left to the tests.
  claim if result.is_empty() { batch.wine.volume > 0 and name.rank >= batch.best_rank }
  claim if result.is_empty() {
    every lot, _ in batch.wine.parts { name.plots.has(lot.plot) }
  }

  whole = Part.of(batch.wine.volume) else return [:empty]
  var found = List<Obstacle>()
  if name.rank < batch.best_rank { found.push(:moved_down) }

  outside = batch.wine.parts.keys().filter(lot => not name.plots.has(lot.plot))
  if not outside.is_empty() {
    found.push(:outside_plots(OutsidePlots { plots: Set.of(outside.map(lot => lot.plot)).keys() }))
  }

  by_variety = volumes_by_variety(batch.wine, plots)
  for rule in name.blend {
    percent = percent_of(volume_under(rule, by_variety), whole)
    if not rule.min_percent <= percent <= rule.max_percent {
      found.push(:blend(MissedRule { rule, percent }))
    }
  }

  main_vintage_percent = percent_of(main_vintage_volume(batch.wine), whole)
  if main_vintage_percent < name.min_vintage_percent {
    found.push(:mixed_vintages(MixedVintages { main_vintage_percent }))
  }

  found
}

fn volumes_by_variety(wine: Wine, plots: Plots) -> Map<Text, Volume> {
  var volumes = Map<Text, Volume>()
  for lot, part in wine.parts {
    plot = plots.get(lot.plot) else panic("a plot is never removed")
    volumes.get_or_insert(plot.variety, 0) += part
  }

  volumes
}

fn volume_under(rule: BlendRule, by_variety: Map<Text, Volume>) -> Volume {
  var total: Volume = 0
  for variety, volume in by_variety {
    if rule.varieties.any(listed => listed == variety) { total += volume }
  }

  total
}

fn main_vintage_volume(wine: Wine) -> Volume {
  var volumes = Map<Vintage, Volume>()
  for lot, part in wine.parts { volumes.get_or_insert(lot.vintage, 0) += part }
  volumes.values().max() else panic("there's some wine")
}

// Rounds to the nearest hundredth. Otherwise a blend of exactly 85% would be lost to the microliter
// that's rounded when some is drawn. But only none is 0% and only all is 100%, so that a trace of a
// forbidden variety still counts.
fn percent_of(part: Volume, whole: Part) -> Percent {
  require part <= whole

  claim (result == 0) == (part == 0) and (result == 100) == (part == whole)
  claim (result.units - 1) * whole < part * 10_000 < (result.units + 1) * whole

  hundredths = 10_000.mul_div(part, whole, :half_up) else panic("a share is at most the whole")
  Percent.units(if 0 < part < whole { hundredths.clamp(1, 9_999) } else { hundredths })
}
