// Whether a name's new terms would lift a limit. A slip in them can, so the owner has to confirm
// it.
import error { Sentence }
import ./names { BlendRule, Name }
import ./qualifying
import ./sentences
import ./state { State }
import ./vineyard { Vintage }

// `earlier` is none for a new name.
pub fn check(state: State, earlier: Name?, name: Name) {
  // A variety has only letters, digits and hyphens, so it's safe in a reply or the log.
  var found = List<Sentence>()
  if stray_variety(state, earlier, name) is some(variety) {
    found.push(error.any_text("No plot grows {variety}."))
  }

  if earlier is some(was) {
    if lost_rule(was, name) is some(rule) {
      found.push(
        error.any_text("A blend requirement on {rule.varieties[0]} would be dropped or widened.")
      )
    }

    (from, to) = (was.min_vintage_percent, name.min_vintage_percent)
    if to < from {
      found.push("The min_vintage_percent would go down from {from} to {to}.")
    }

    if raised_vintage(state, was, name) is some(vintage) {
      found.push("The yield limit of {vintage}, which has a harvest, would be raised or removed.")
    }
  }

  if not found.is_empty() {
    found.push("Confirm to set these terms anyway.")
    fail error.conflict(sentences.join(found), code: "loose_terms")
  }

  proof qualifying.stricter_terms_admit_no_more(name, earlier else name, state.plots)
}

// Returns a newly listed variety that no plot grows, and so may be misspelled.
fn stray_variety(state: State, earlier: Name?, name: Name) -> Text? {
  var known = Set.of(state.plots.all().values().map(plot => plot.variety))
  if earlier is some(was) {
    for rule in was.blend { known.extend(rule.varieties) }
  }

  name.blend.flat_map(rule => rule.varieties).first_where(variety => not known.has(variety))
}

// Returns an old blend requirement for which there's no new one on the same varieties that's as
// strict.
fn lost_rule(was: Name, name: Name) -> BlendRule? {
  claim (result is none) == every rule in was.blend {
    any new in name.blend { qualifying.is_as_strict(new, rule) }
  }

  listed = name.blend.map(rule => Set.of(rule.varieties))
  was.blend.first_where(rule => {
    varieties = Set.of(rule.varieties)
    not any i, new in name.blend {
      new.min_percent >= rule.min_percent
        and new.max_percent <= rule.max_percent
        and listed[i] == varieties
    }
  })
}

// Returns a vintage that has a standing harvest, of any plot, and would have a higher limit or
// none.
fn raised_vintage(state: State, was: Name, name: Name) -> Vintage? {
  raised = state.harvests.all().values().first_where(harvest => {
    limit = was.limit_in(harvest.vintage) else return false
    harvest.voided is none and not (name.limit_in(harvest.vintage) is some(new) and new <= limit)
  })

  raised?.vintage
}
