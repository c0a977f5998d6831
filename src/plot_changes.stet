// Setting a plot, and each reason why that's refused, in the order that they apply.
import error
import ./refusals
import ./state { State }
import ./vineyard { Plot }

pub fn set_plot(edit state: State, id: Str, plot: Plot, is_confirmed: Bool = false) {
  // Unless the owner confirms a correction, every standing harvest's plot stays as it was.
  claim if succeeds and not is_confirmed {
    every harvest_id: Text {
      if state.harvests.row(harvest_id) is some(harvest)
          and harvest.voided is none
          and (old state).plots.row(harvest.plot) is some(was) {
        state.plots.row(harvest.plot) == was
      }
    }
  }

  harvested = state.harvests.all().values().filter(it => it.plot == id and it.voided is none)
  if harvested.first_where(it => not plot.has_vintage(it.vintage)) is some(outside) {
    fail error.conflict(
      "The plot has a standing harvest of {outside.vintage}, which is outside those vintages.",
      code: "outside_vintages",
    )
  }

  is_change = state.plots.get(id) is some(earlier) and earlier != plot
  state.plots.put(id, plot)
  if not state.is_within_every_allowance() { fail refusals.already_bottled() }

  if is_change and not is_confirmed and not harvested.is_empty() {
    fail error.conflict(
      "Enter a replanted or resized plot as a new one, or confirm that you're correcting a typo.",
      code: "plot_harvested",
    )
  }
}
