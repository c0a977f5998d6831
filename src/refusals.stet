// The refusals that several kinds of change share, and the lookups that fail with one.
import error
import ./batch { Batch }
import ./names { Name }
import ./state { State }

pub fn unknown(kind: Literal) -> error.Error {
  error.new(422, "There's no such {kind}.", code: "unknown_{kind}")
}

pub fn voided(kind: Literal) -> error.Error {
  error.conflict("The {kind} has been voided.", code: "voided")
}

pub fn already_bottled() -> error.Error {
  error.conflict("More has been bottled than that would allow.", code: "already_bottled")
}

pub fn find_tank(state: State, id: Str) -> Batch { state.tanks.get(id) else fail unknown("tank") }

pub fn find_name(state: State, id: Str) -> Name { state.names.get(id) else fail unknown("name") }
