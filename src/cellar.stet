// What the winery's people can do to the stored data. A function that fails may have made some of
// its edits, and relies on the store to discard them.
import error
import ./names { Name }
import ./state { State }

// The status for a body that names something that doesn't exist.
const unknown = 422

pub fn set_name(edit state: State, id: Str, name: Name) {
  if not name.plots.all(plot => state.plots.has(plot)) {
    fail error.new(unknown, "There's no such plot.", code: "unknown_plot")
  }

  if state.names.get(id) is some(earlier) and earlier.rank != name.rank {
    fail error.conflict("A name's rank can't change.", code: "rank_is_fixed")
  }

  state.names.put(id, name)
}
