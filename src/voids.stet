// The mark on a record or a harvest that has been struck through. An entry without one is standing.
import json { Json }

// Why wine was lost, or an entry was voided.
pub type Reason = Text
  where not it.is_blank() and it.size <= 2_000, "must have 1 to 2,000 bytes of text"

pub data Void { reason: Text, recorded_at: Moment, recorded_by: Text }
pub Void is Json

// The body of a request to void an entry.
pub data NewVoid { reason: Reason }
pub NewVoid is Json
