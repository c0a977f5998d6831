// Setting a name, and each reason why that's refused, in the order that they apply.
import error { Sentence }
import ./allowance
import ./history
import ./names { BlendRule, Name, Rank }
import ./qualifying
import ./refusals
import ./sentences
import ./state { State }
import ./vineyard { Vintage }
import ./wine { Lot, Wine }

pub fn set_name(edit state: State, id: Str, name: Name, is_confirmed: Bool = false) {
  // Unless the owner confirms it, no wine meets the new blend and vintage requirements that missed
  // the old.
  claim if succeeds and not is_confirmed and (old state).names.row(id) is some(was) {
    every wine: Wine {
      if qualifying.meets_shares(name, state.plots, wine) {
        qualifying.meets_shares(was, state.plots, wine)
      }
    }
  }

  // Nor does a standing harvest's lot gain allowance under a name that it already had.
  claim if succeeds and not is_confirmed and (old state).names.row(id) is some(was) {
    every harvest_id: Text, microliters: Int {
      if state.harvests.row(harvest_id) is some(harvest)
          and harvest.voided is none
          and was.plots.has(harvest.plot) {
        lot = Lot { plot: harvest.plot, vintage: harvest.vintage }
        if allowance.allows(name, state.plots, lot, microliters) {
          allowance.allows(was, state.plots, lot, microliters)
        }
      }
    }
  }

  claim if succeeds {
    state.names.row(id) is some(saved) and identical(saved, name)
  }

  if not name.plots.all(plot => state.plots.has(plot)) { fail refusals.unknown("plot") }

  earlier = state.names.get(id)
  if earlier is some(known) { check_rank(state, id, known.rank, name.rank) }

  state.names.put(id, name)
  if not state.is_within_every_allowance() { fail refusals.already_bottled() }

  if not is_confirmed { check_loosening(state, earlier, name) }
}

fn check_rank(state: State, name_id: Str, was: Rank, now: Rank) {
  if now == was { return }

  if history.uses_name(state, name_id) {
    fail error.conflict(
      "A standing record mentions the name, so its rank can't change.",
      code: "rank_is_fixed",
    )
  }

  if history.was_declassified_between(state, was, now) {
    fail error.conflict(
      "That rank would give the name back to wine that was declassified.",
      code: "rank_is_fixed",
    )
  }
}

// Fails if the new terms would lift a limit. A slip in them can, so the owner has to confirm it.
// `earlier` is none for a new name.
fn check_loosening(state: State, earlier: Name?, name: Name) {
  // A variety has only letters, digits and hyphens, so it's safe in a reply or the log.
  var found = List<Sentence>()
  if stray_variety(state, earlier, name) is some(variety) {
    found.push(error.any_text("No plot grows {variety}."))
  }

  if earlier is some(was) {
    if lost_rule(was, name) is some(rule) {
      found.push(
        error.any_text("A blend requirement on {rule.varieties[0]} would be dropped or widened.")
      )
    }

    (from, to) = (was.min_vintage_percent, name.min_vintage_percent)
    if to < from {
      found.push("The min_vintage_percent would go down from {from} to {to}.")
    }

    if raised_vintage(state, was, name) is some(vintage) {
      found.push("The yield limit of {vintage}, which has a harvest, would be raised or removed.")
    }
  }

  if not found.is_empty() {
    found.push("Confirm to set these terms anyway.")
    fail error.conflict(sentences.join(found), code: "loose_terms")
  }

  proof qualifying.stricter_terms_admit_no_more(name, earlier else name, state.plots)
}

// Returns a newly listed variety that no plot grows, and so may be misspelled.
fn stray_variety(state: State, earlier: Name?, name: Name) -> Text? {
  var known = Set.of(state.plots.all().values().map(plot => plot.variety))
  if earlier is some(was) {
    for rule in was.blend { known.extend(rule.varieties) }
  }

  name.blend.flat_map(rule => rule.varieties).first_where(variety => not known.has(variety))
}

// Returns an old blend requirement for which there's no new one on the same varieties that's as
// strict.
fn lost_rule(was: Name, name: Name) -> BlendRule? {
  claim (result is none) == every rule in was.blend {
    any new in name.blend { qualifying.is_as_strict(new, rule) }
  }

  listed = name.blend.map(rule => Set.of(rule.varieties))
  was.blend.first_where(rule => {
    varieties = Set.of(rule.varieties)
    not any i, new in name.blend {
      new.min_percent >= rule.min_percent
        and new.max_percent <= rule.max_percent
        and listed[i] == varieties
    }
  })
}

// Returns a vintage that has a standing harvest, of any plot, and would have a higher limit or
// none.
fn raised_vintage(state: State, was: Name, name: Name) -> Vintage? {
  raised = state.harvests.all().values().first_where(harvest => {
    limit = was.limit_in(harvest.vintage) else return false
    harvest.voided is none and not (name.limit_in(harvest.vintage) is some(new) and new <= limit)
  })

  raised?.vintage
}
