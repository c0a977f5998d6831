// When and by whom an entry is made or voided.
import server/saved_state { Tx }
import ./voids { Void }

// The id of a new record, and when and by whom it's made.
pub data Stamp { id: Text, at: Moment, by: Text }

pub fn stamp(edit tx: Tx) -> Stamp { Stamp { id: tx.new_id(), at: tx.now, by: caller_name(tx) } }

pub fn void_mark(tx: Tx, reason: Str) -> Void {
  Void { reason, recorded_at: tx.now, recorded_by: caller_name(tx) }
}

// An entry keeps the caller's name and not their id, since it outlasts their account.
fn caller_name(tx: Tx) -> Text {
  member = tx.members.get(tx.user_id) else panic("the store has checked the caller")
  member.name
}
