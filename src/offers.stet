// How many bottles of a name a wine may fill. The report, the check on mixing and a bottling all go
// by this.
import json { Json }
import ./allowance
import ./batch { Batch }
import ./names { Rank }
import ./qualifying { Obstacle }
import ./records { BottleSize }
import ./refusals { find_name }
import ./state { State }
import ./wine { Lot }

// What a tank's wine may be bottled as, under one name.
pub data Offer {
  name: Text,
  rank: Rank,
  qualifies: Bool,
  obstacles: List<Obstacle>,
  bottles: Int,
  limited_by: Lot?,  // the lot whose allowance runs out before the tank does
}

pub Offer is Json

// The wine is fit for the name, there's enough of it, and each lot's share has allowance left.
pub spec fn may_bottle(state: State, tank: Batch, name_id: Str, microliters: Int) -> Bool {
  state.names.row(name_id) is some(name)
    and qualifying.is_fit_for(name, state.plots, tank)
    and microliters <= tank.wine.volume
    and allowance.fits(microliters, tank.wine, name, state.plots, state.bottled_wine(name_id))
}

pub fn offer(state: State, tank: Batch, name_id: Str, bottle_ml: BottleSize) -> Offer {
  claim match state.names.row(name_id) {
    none => fails
    some(terms) => succeeds and result.qualifies == qualifying.is_fit_for(terms, state.plots, tank)
  }

  // Any number of bottles up to the one that's reported may be filled, and none beyond it.
  claim if succeeds {
    result.bottles >= 0 and every count: Int {
      if count >= 1 {
        (count <= result.bottles) == may_bottle(state, tank, name_id, count * bottle_ml * 1_000)
      }
    }
  }

  name = find_name(state, name_id)
  obstacles = qualifying.obstacles(name, state.plots, tank)
  qualifies = obstacles.is_empty()
  room = if qualifies {
    allowance.room_for(tank.wine, name, state.plots, state.bottled_wine(name_id))
  } else {
    allowance.Room { volume: 0, limited_by: none }
  }

  bottles = room.volume / (bottle_ml * wine.milliliter)
  Offer {
    name: name_id,
    rank: name.rank,
    qualifies,
    obstacles,
    bottles,
    limited_by: room.limited_by,
  }
}
