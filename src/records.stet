// The cellar book, which has a record for each thing that was done to a tank.
import json { Json }
import ./vineyard { Kilograms }
import ./wine { Wine }

pub data Grapes { harvest: Text, kilograms: Kilograms }
pub Grapes is Json

pub data Pressing { grapes: List<Grapes> }

pub type Event = pressing(Pressing)
pub Event is Json { tag = :member("kind") }

// `wine` is what the event put into `tank`, or took out of it.
pub data Record { at: Moment, by: Text, tank: Text, wine: Wine, event: Event }

pub fn Record.is_pressing(self) -> Bool { @event is :pressing(_) }
