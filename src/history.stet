// What the cellar book says of a record's place among the others. A record doesn't keep its wine's
// rank, and an emptied tank forgets it, so ranks are found by going through the book from its
// start.
import ./names { Rank }
import ./records { Record }
import ./state { State }
import ./wine { Volume }

// A tank without its lots, which ranks don't depend on. The defaults are an empty tank's.
data Level { volume: Volume = 0, rank: Rank = 1 }

// The tanks at some point in the book.
type Levels { by_tank: Map<Text, Level> = Map() }

fn Levels.of(self, tank_id: Str) -> Level { @by_tank.get(tank_id) else Level {} }

// Does a record's work, and returns whether it's a move down.
fn Levels.replay(edit self, state: State, record: Record) -> Bool {
  (held, volume) = (@of(record.tank), record.wine.volume)
  match record.event {
    :pressing(_) => @pour(record.tank, Level { volume })
    :blend(blend) => {
      @draw(record.tank, volume)
      @pour(blend.into, Level { volume, rank: held.rank })
    }
    :loss(_) | :bottling(_) => {
      @draw(record.tank, volume)
      false
    }
    :declassification(moved) => {
      @by_tank[record.tank] = Level { volume, rank: rank_of_name(state, moved.name) }
      true
    }
  }
}

// Returns whether this mixes two ranks.
fn Levels.pour(edit self, tank_id: Str, poured: Level) -> Bool {
  held = @of(tank_id)
  @by_tank[tank_id] = Level {
    volume: held.volume + poured.volume,
    rank: max(held.rank, poured.rank),
  }

  held.volume > 0 and held.rank != poured.rank
}

fn Levels.draw(edit self, tank_id: Str, volume: Volume) {
  held = @of(tank_id)
  left = Volume.of(held.volume - volume) else panic("a record takes only wine that's there")
  @by_tank[tank_id] = if left == 0 { Level {} } else { Level { ..held, volume: left } }
}

// Returns the rank that the standing records alone give each of these tanks.
pub fn ranks(state: State, tank_ids: [Text]) -> List<Rank> {
  var levels = Levels {}
  for row in state.records.all() {
    row.read(record => {
      if record.voided is none { _ = levels.replay(state, record) }
    })
  }

  tank_ids.map(tank_id => levels.of(tank_id).rank)
}

// Whether any record, standing or voided, mentions this tank.
pub fn mentions_tank(state: State, tank_id: Str) -> Bool {
  state.records.all().any(row => row.read(record => record.tanks().has(tank_id)))
}

// Whether a standing record bottled wine under this name, or declassified wine to it.
pub fn uses_name(state: State, name_id: Str) -> Bool {
  // A route and a rule both call this, so only this claim would notice a mistake in it.
  claim result == any id: Text {
    state.records.row(id) is some(record)
      and record.voided is none
      and ((record.event is :bottling(bottling) and bottling.name == name_id)
        or (record.event is :declassification(moved) and moved.name == name_id))
  }

  state.records.all()
    .any(row => row.read(record => { record.voided is none and record.event.name_id() == name_id }))
}

// Whether any wine was declassified so far that it lost a name of rank `was`, but not one of `now`.
pub fn was_declassified_between(state: State, was: Rank, now: Rank) -> Bool {
  // Likewise.
  claim result == any id: Text {
    state.records.row(id) is some(record)
      and record.event is :declassification(moved)
      and state.names.row(moved.name) is some(name)
      and name.rank > was
      and not name.rank > now
  }

  state.records.all().any(row => row.read(record => {
    record.event is :declassification(moved) and was < rank_of_name(state, moved.name) <= now
  }))
}

// A name that wine was declassified to still has the rank that it had then.
fn rank_of_name(state: State, name_id: Str) -> Rank {
  state.names.read(name_id, name => name.rank) else panic("a name is never removed")
}

pub data Trace {
  followers: List<Text> = [],  // newest first
  is_final: Bool = false,
  rank: Rank = 1,  // what the record's tank had just before it
}

// Follows a record's work through the rest of the book. A voided record has nothing to follow.
pub fn trace(state: State, record_id: Str) -> Trace {
  var levels = Levels {}, reached = Set<Text>(), found = Trace {}

  // Ids sort in the order that their records were made.
  for row in state.records.all() {
    id = row.key()
    row.read(record => {
      if record.voided is not none { return }
      if id == record_id { found.rank = levels.of(record.tank).rank }

      moves_down = levels.replay(state, record)
      is_follower = record.tanks().any(tank => reached.has(tank))
      if is_follower { found.followers.push(id) }

      if is_follower or id == record_id {
        reached.extend(record.tanks())
        if moves_down { found.is_final = true }
      }
    })
  }

  found.followers.reverse()
  found
}
