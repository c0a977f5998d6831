// Adding and removing tanks. What's done to their wine is in cellar.stet.
import error
import ./batch { Batch }
import ./liters
import ./state { State }

pub fn add_tank(edit state: State, id: Str) {
  if state.tanks.has(id) {
    fail error.conflict("There's already such a tank.", code: "taken")
  }

  state.tanks.insert(id, Batch())
}

// Its records stay in the book. A tank that has wine is kept, since that wine would be nowhere.
pub fn remove_tank(edit state: State, id: Str) {
  claim succeeds == ((old state).tanks.row(id) is some(was) and was.wine.volume == 0)
  claim if succeeds { state.tanks.row(id) is none }

  volume = error.found(state.tanks.read(id, tank => tank.wine.volume))
  if volume > 0 {
    fail error.conflict("The tank still has {liters.of(volume)} liters.", code: "not_empty")
  }

  state.tanks.remove(id)
}
