// The cellar book, which has a record for each thing that was done to a tank.
import json { Json }
import ./vineyard { Kilograms }
import ./voids { Void }
import ./wine { Wine }

pub type BottleCount = Int where 1 <= it <= 10_000_000
pub type BottleSize = Int where 1 <= it <= 100_000  // in milliliters
pub const usual_bottle: BottleSize = 750

pub data Grapes { harvest: Text, kilograms: Kilograms }
pub Grapes is Json

// The kilograms that are listed from one harvest, which may be listed more than once.
pub spec fn weight_from(harvest_id: Str, grapes: [Grapes]) -> Int {
  grapes.sum(used => if used.harvest == harvest_id { used.kilograms } else { 0 })
}

pub data Pressing { grapes: List<Grapes> }
pub data Blend { into: Text }
pub data Loss { reason: Text }
pub data Declassification { name: Text }
pub data Bottling { name: Text, bottles: BottleCount, bottle_ml: BottleSize }

pub type Event =
  | pressing(Pressing)
  | blend(Blend)
  | loss(Loss)
  | declassification(Declassification)
  | bottling(Bottling)

pub Event is Json { tag = :member("kind") }

// `wine` is what the event put into `tank`, took out of it or moved down.
pub data Record { at: Moment, by: Text, tank: Text, wine: Wine, event: Event, voided: Void? = none }

// Returns the volume that the record counts for, which is none once it's voided.
pub fn Record.standing_volume(self) -> Int {
  if @voided is none { @wine.volume } else { 0 }
}

// Returns the tanks that the record mentions, which for a blend are two.
pub fn Record.tanks(self) -> List<Text> {
  if @event is :blend(blend) { [@tank, blend.into] } else { [@tank] }
}

// Returns 1 if the event's wine is new to the tanks, -1 if it has left them, and otherwise 0.
pub fn Event.direction(self) -> Int {
  match self {
    :pressing(_) => 1
    :blend(_) | :declassification(_) => 0
    :loss(_) | :bottling(_) => -1
  }
}

// Returns the name that the event mentions, if there is one.
pub fn Event.name_id(self) -> Str? {
  match self {
    :bottling(bottling) => bottling.name
    :declassification(moved) => moved.name
    :pressing(_) | :blend(_) | :loss(_) => none
  }
}
