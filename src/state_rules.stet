// The rules that every change has to follow, in the groups that `State.rules` lists.
//
// A `guard_rule` is checked at every change. A `keeps_rule` is too, and the `proved require` after
// it has it proved for every route. What's under `if not tx.skips_proof` is only proved, and is
// skipped by the tests that break a rule on purpose.
part of state

// Who may do what.
fn access_rules(before: State, after: State, edit tx: Tx) {
  State { harvests, tanks, records, .. } = after
  is_owner = tx.role >= owner_role

  tx.guard_rule("only the owner sets plots and names", is_owner or has_same_terms(before, after))

  // Any other change to the tanks or the bottles needs a record, by the groups below.
  nothing_is_added = harvests.all_changes(before.harvests, (_, _, _) => false)
    and records.all_changes(before.records, (_, _, _) => false)
    and tanks.size() == before.tanks.size()
  tx.guard_rule("only the winery's people record anything", tx.user_id != "" or nothing_is_added)

  may_record =
    is_owner or not any_new_record(before, after, record => record.event is :declassification(_))
  tx.guard_rule("only the owner declassifies", may_record)

  may_mix = is_owner
    or all_new_records(before, after, record => audit.moves_neither_down(before, after, record))
  kept_may_mix = tx.keeps_rule("only the owner moves wine down by mixing it", may_mix)
  proved require kept_may_mix

  nothing_is_voided = harvests.all_changes(
    before.harvests,
    (_, was, now) => was?.voided == now?.voided,
  ) and all_voided_records(before, after, _ => false)
  tx.guard_rule("only the owner voids", is_owner or nothing_is_voided)

  no_tank_is_removed = tanks.all_changes(before.tanks, (_, _, now) => now is not none)
  tx.guard_rule("only the owner removes a tank", is_owner or no_tank_is_removed)
}

// What has been entered stays, and so do the plots and names that it mentions.
fn entry_rules(before: State, after: State, edit tx: Tx) {
  State { plots, names, harvests, records, .. } = after

  names_are_kept = names.all_changes(before.names, (_, _, now) => now is not none)
  kept_names_are_kept = tx.keeps_rule("a name is never removed", names_are_kept)
  proved require kept_names_are_kept

  // A wine's blend is worked out from its plots.
  plots_are_kept = plots.all_changes(before.plots, (_, _, now) => now is not none)
  kept_plots_are_kept = tx.keeps_rule("a plot is never removed", plots_are_kept)
  proved require kept_plots_are_kept

  may_regain_grapes = voids_a_pressing(before, after)
  harvests_are_kept = harvests.all_changes(before.harvests, (_, was, now) => match (was, now) {
    (none, _) => true
    (some(_), none) => false
    (some(earlier), some(later)) => earlier.voided is none
      and (is_voided_unpressed(earlier, later)
        or (later == Harvest { ..earlier, unpressed_kilograms: later.unpressed_kilograms }
          and (later.unpressed_kilograms <= earlier.unpressed_kilograms or may_regain_grapes)))
  })

  kept_harvests_are_kept =
    tx.keeps_rule("a harvest changes only by being pressed or voided", harvests_are_kept)
  proved require kept_harvests_are_kept

  records_are_kept = records.all_changes(before.records, (_, was, now) => match (was, now) {
    (_, none) => false
    (none, some(new)) => new.voided is none
    (some(earlier), some(later)) => earlier.voided is none
      and later.voided is not none
      and later == Record { ..earlier, voided: later.voided }
  })

  kept_records_are_kept = tx.keeps_rule("a record changes only by being voided", records_are_kept)
  proved require kept_records_are_kept
}

fn is_voided_unpressed(earlier: Harvest, later: Harvest) -> Bool {
  earlier.unpressed_kilograms == earlier.kilograms
    and later == Harvest { ..earlier, voided: later.voided }
}

// A harvest is of a plot, in a vintage that the plot has.
fn plot_rules(before: State, after: State, edit tx: Tx) {
  State { plots, harvests, .. } = after

  // Otherwise this year's surplus could be bottled under next year's allowance.
  this_year = time.date(tx.now).year
  harvests_are_real = harvests.all_changes(before.harvests, (_, was, now) => match (was, now) {
    (none, some(new)) => plots.has(new.plot)
      and new.vintage <= this_year
      and new.unpressed_kilograms == new.kilograms
      and new.voided is none
    else => true
  })

  kept_harvests_are_real =
    tx.keeps_rule("a new harvest is unpressed, of a plot and a begun vintage", harvests_are_real)
  proved require kept_harvests_are_real

  // Otherwise replanted land would have an allowance under its old plot and its new one.
  in_vintages = if plots.all_changes(before.plots, (_, _, _) => false) {
    harvests.all_changes(before.harvests, (_, was, now) => {
      was is not none or (now is some(new) and is_in_its_vintages(plots, new))
    })
  } else {
    harvests.all().values().all(harvest => is_in_its_vintages(plots, harvest))
  }

  tx.guard_rule("no standing harvest is outside its plot's vintages", in_vintages)

  if not tx.skips_proof {
    proved require if before.obeys_vintages() { after.obeys_vintages() and in_vintages }
  }
}

fn is_in_its_vintages(plots: Plots, harvest: Harvest) -> Bool {
  harvest.voided is not none
    or (plots.get(harvest.plot) is some(plot) and plot.has_vintage(harvest.vintage))
}

// No plot has a standing harvest outside its vintages.
spec fn State.obeys_vintages(self) -> Bool {
  every id: Text {
    if @harvests.row(id) is some(harvest) and harvest.voided is none {
      @plots.row(harvest.plot) is some(plot) and plot.has_vintage(harvest.vintage)
    }
  }
}

pub proof fn a_new_winery_obeys_vintages() { claim State {}.obeys_vintages() }

// No wine appears or goes missing.
fn liter_rules(before: State, after: State, edit tx: Tx) {
  State { tanks, records, .. } = after

  recorded = records.total_change(before.records, it => it.event.direction() * it.standing_volume())
  in_tanks = tanks.total_change(before.tanks, tank => tank.wine.volume)
  kept_accounts = tx.keeps_rule("every pressed liter is accounted for", recorded == in_tanks)
  proved require kept_accounts
}

// The tanks gain what's pressed of a lot, and lose only what's bottled or recorded as lost.
spec fn is_accounted_for(before: State, after: State, lot: Lot) -> Bool {
  after.tanks.sum_change(before.tanks, tank => tank.wine.amount(lot))
    == after.records.sum_change(before.records, record => match record.event {
      _ if record.voided is not none => 0
      :pressing(_) => record.wine.amount(lot)
      :bottling(_) | :loss(_) => -record.wine.amount(lot)
      :blend(_) | :declassification(_) => 0
    })
}

// A change does to the wine and the grapes just what its record says.
fn record_rules(before: State, after: State, edit tx: Tx) {
  State { harvests, tanks, records, .. } = after

  // The rules below compare a record with the whole change, so it has to be the only one.
  is_one_event = records.total_change(before.records, record => times_written(record)) <= 1
  kept_is_one_event = tx.keeps_rule("a change makes or voids at most one record", is_one_event)
  proved require kept_is_one_event

  // An empty tank is added or removed without a record.
  tanks_are_recorded = tanks.all_changes(before.tanks, (id, was, now) => {
    (was is none and volume_in(now) == 0)
      or (now is none and volume_in(was) == 0)
      or any_new_record(before, after, record => audit.mentions(record, id))
      or any_voided_record(before, after, record => audit.mentions(record, id))
  })

  kept_tanks_are_recorded = tx.keeps_rule("a tank changes only with a record", tanks_are_recorded)
  proved require kept_tanks_are_recorded

  wine_follows =
    all_new_records(before, after, record => audit.moves_its_wine(before, after, record))
  kept_wine_follows = tx.keeps_rule("wine goes where its record says", wine_follows)
  proved require kept_wine_follows

  removal_is_alone = tanks.all_changes(before.tanks, (id, _, now) => {
    now is not none
      or (tanks.all_changes(before.tanks, (changed, _, _) => changed == id)
        and records.all_changes(before.records, (_, _, _) => false))
  })

  kept_removal_is_alone =
    tx.keeps_rule("removing a tank changes no other tank, and no record", removal_is_alone)
  proved require kept_removal_is_alone

  returns_grapes = voids_a_pressing(before, after)
  grapes_are_used = if any_new_record(before, after, record => record.event is :pressing(_)) {
    all_new_records(before, after, record => audit.uses_its_grapes(before, after, record))
  } else if returns_grapes {
    all_voided_records(before, after, record => audit.returns_its_grapes(before, after, record))
  } else {
    harvests.all_changes(before.harvests, (_, was, now) => {
      was is none or was?.unpressed_kilograms == now?.unpressed_kilograms
    })
  }

  kept_grapes_are_used = tx.keeps_rule("harvests lose just what's pressed", grapes_are_used)
  proved require kept_grapes_are_used

  wine_has_grapes =
    all_new_records(before, after, record => audit.is_from_its_grapes(before, record))
  kept_wine_has_grapes = tx.keeps_rule("pressed wine comes from its grapes", wine_has_grapes)
  proved require kept_wine_has_grapes

  draws_are_even = all_new_records(before, after, record => audit.draws_evenly(before, record))
  kept_draws_are_even = tx.keeps_rule("wine leaves a tank evenly mixed", draws_are_even)
  proved require kept_draws_are_even

  bottles_are_full = all_new_records(before, after, record => audit.fills_its_bottles(record))
  kept_bottles_are_full = tx.keeps_rule("a bottling takes what its bottles hold", bottles_are_full)
  proved require kept_bottles_are_full
}

// A record is written when it's made, and again when it's voided. Nothing else changes one, so the
// book's total goes up by one for each record that a change makes or voids.
fn times_written(record: Record) -> Int {
  if record.voided is none { 1 } else { 2 }
}

// Wine never gets back a name that it has lost, by its own rank or by the name's.
fn rank_rules(before: State, after: State, edit tx: Tx) {
  stays_down = after.tanks.all_changes(before.tanks, (_, was, now) => {
    source = was else return true
    (volume_in(now) == 0 or is_no_better(now, source))
      and (has_all_of(now, was) or receivers_are_no_better(before, after, source))
  })

  kept_stays_down = tx.keeps_rule("wine never moves back up", stays_down)
  proved require kept_stays_down

  ranks_follow =
    all_new_records(before, after, record => audit.sets_its_rank(before, after, record))
  kept_ranks_follow = tx.keeps_rule("a tank has the rank that its record gives it", ranks_follow)
  proved require kept_ranks_follow

  // The book keeps no ranks, so it's read by those that its names have now.
  used_ranks_stay = all_new_ranks(before, after, (id, _, _) => not history.uses_name(after, id))
  kept_used_ranks_stay =
    tx.keeps_rule("a name keeps its rank while a standing record mentions it", used_ranks_stay)
  proved require kept_used_ranks_stay

  // The book counts as well as the tanks, since a void can bring wine back.
  stays_lost = all_new_ranks(
    before,
    after,
    (_, was, now) => not history.was_declassified_between(before, was, now),
  )
  kept_stays_lost = tx.keeps_rule("no new rank gives declassified wine a name back", stays_lost)
  proved require kept_stays_lost

  tanks_gain_no_name = all_new_ranks(before, after, (_, was, now) => {
    not after.tanks.all().any(row => row.read(tank => was < tank.best_rank <= now))
  })

  tx.guard_rule("no new rank gives a tank a name back", tanks_gain_no_name)
}

// This goes by lot, since a tank that swaps some of its wine keeps its volume.
fn has_all_of(tank: Batch?, other: Batch?) -> Bool {
  wanted = other else return true
  held = tank else return wanted.wine.volume == 0
  held.wine.volume >= wanted.wine.volume
    and every lot, part in wanted.wine.parts { held.wine.amount(lot) >= part }
}

fn is_no_better(tank: Batch?, source: Batch) -> Bool {
  tank is some(batch) and batch.best_rank >= source.best_rank
}

// Any tank or name that gained wine in this change may have had it from `source`.
fn receivers_are_no_better(before: State, after: State, source: Batch) -> Bool {
  tanks_are_no_better = after.tanks.all_changes(before.tanks, (_, was, now) => {
    is_no_better(now, source) or has_all_of(was, now)
  })

  names_are_no_better = after.bottled.all_changes(before.bottled, (name_id, _, _) => {
    after.names.get(name_id) is some(name) and name.rank >= source.best_rank
  })

  tanks_are_no_better and names_are_no_better
}

// `rule` is given each name whose rank has changed, with the old rank and the new.
inline fn all_new_ranks(before: State, after: State, rule: fn(Text, Rank, Rank) -> Bool) -> Bool {
  after.names.all_changes(before.names, (id, was, now) => match (was, now) {
    (some(earlier), some(later)) => earlier.rank == later.rank or rule(id, earlier.rank, later.rank)
    else => true
  })
}

// A void leaves the tanks as if its record had never been made, and never undoes a move down.
fn void_rules(before: State, after: State, edit tx: Tx) {
  // Doing the record's work again would give the tanks as they were before the void.
  wine_returns =
    all_voided_records(before, after, record => audit.moves_its_wine(after, before, record))
  kept_wine_returns = tx.keeps_rule("a void takes back just its record's wine", wine_returns)
  proved require kept_wine_returns

  ranks_stay =
    all_voided_records(before, after, record => audit.void_keeps_ranks(before, after, record))
  kept_ranks_stay = tx.keeps_rule("a void changes no wine's rank", ranks_stay)
  proved require kept_ranks_stay

  stays_declassified =
    not any_voided_record(before, after, record => record.event is :declassification(_))
  kept_stays_declassified = tx.keeps_rule("a declassification is never voided", stays_declassified)
  proved require kept_stays_declassified

  // These three depend on the whole book, of which a proof knows nothing.
  followers_go_first = after.records.all_changes(before.records, (id, was, _) => {
    voided = was else return true
    audit.is_last_work(before, id, voided)
  })

  tx.guard_rule("a record is voided only after its followers", followers_go_first)

  // A book that breaks the rules above can't be replayed, and its change is refused already.
  ranks_return = tx.broken_rule is none
    and all_voided_records(before, after, record => audit.has_standing_ranks(after, record))
  tx.guard_rule("a void leaves the ranks that the standing records give", ranks_return)

  stays_mixed =
    all_voided_records(before, after, record => audit.moves_neither_down(after, before, record))
  tx.guard_rule("work that mixed two ranks is never voided", stays_mixed)
}

// Every bottling is counted against its name, and no lot's count is over its allowance.
fn allowance_rules(before: State, after: State, edit tx: Tx) {
  State { records, bottled, .. } = after

  bottlings_add_up = records.totals_match(
    before.records,
    // Other records add nothing, so they go under "", which is no name's id.
    key: record => if record.event is :bottling(bottling) { bottling.name } else { "" },
    amount: record => if record.event is :bottling(_) { record.standing_volume() } else { 0 },
    totals: bottled,
    totals_before: before.bottled,
    total: wine => wine.volume,
  )
  kept_bottlings_add_up = tx.keeps_rule("every bottling counts against its name", bottlings_add_up)
  proved require kept_bottlings_add_up

  // New terms can lower an allowance below what has already been bottled.
  within_allowance = if has_same_terms(before, after) {
    bottled.all_changes(before.bottled, (name_id, _, _) => after.is_within_allowance(name_id))
  } else {
    after.is_within_every_allowance()
  }

  tx.guard_rule("no name is over its allowance", within_allowance)

  if not tx.skips_proof {
    proved require if before.obeys_allowances() { after.obeys_allowances() }
    proved require if before.obeys_allowances() { within_allowance }
  }
}

// No lot has had more bottled under a name than its plot and vintage allow.
pub spec fn State.obeys_allowances(self) -> Bool {
  every name_id: Text {
    if @bottled.row(name_id) is some(wine) {
      @names.row(name_id) is some(name)
        and every lot, part in wine.parts { allowance.allows(name, @plots, lot, part) }
    }
  }
}

pub proof fn a_new_winery_obeys_allowances() { claim State {}.obeys_allowances() }

// What's counted against a lot's allowance is just what the standing records say was bottled.
spec fn is_counted_against(before: State, after: State, name_id: Text, lot: Lot) -> Bool {
  after.counted(name_id, lot) - before.counted(name_id, lot)
    == after.records.sum_change(before.records, record => {
      if record.event is :bottling(bottling)
          and bottling.name == name_id
          and record.voided is none {
        record.wine.amount(lot)
      } else {
        0
      }
    })
}

// A bottle's wine is fit for its name.
fn label_rules(before: State, after: State, edit tx: Tx) {
  names_are_earned = all_new_records(before, after, record => audit.earns_its_name(before, record))
  kept_names_are_earned = tx.keeps_rule("bottled wine qualifies for its name", names_are_earned)
  proved require kept_names_are_earned
}

// The rest is what several groups ask about a change.

// Whether no plot or name was added, changed or removed.
inline fn has_same_terms(before: State, after: State) -> Bool {
  after.plots.all_changes(before.plots, (_, _, _) => false)
    and after.names.all_changes(before.names, (_, _, _) => false)
}

inline fn voids_a_pressing(before: State, after: State) -> Bool {
  any_voided_record(before, after, record => record.event is :pressing(_))
}

inline fn all_new_records(before: State, after: State, rule: fn(Record) -> Bool) -> Bool {
  after.records.all_changes(
    before.records,
    (_, was, now) => was is not none or (now is some(record) and rule(record)),
  )
}

inline fn any_new_record(before: State, after: State, rule: fn(Record) -> Bool) -> Bool {
  not all_new_records(before, after, record => not rule(record))
}

// `rule` is given each record as it was before it was voided.
inline fn all_voided_records(before: State, after: State, rule: fn(Record) -> Bool) -> Bool {
  after.records.all_old_rows(before.records, rule)
}

inline fn any_voided_record(before: State, after: State, rule: fn(Record) -> Bool) -> Bool {
  not all_voided_records(before, after, record => not rule(record))
}

fn volume_in(tank: Batch?) -> Int { tank?.wine.volume else 0 }
