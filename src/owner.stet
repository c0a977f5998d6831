// Who owns the winery, which the server's settings decide at each start.
import server/members
import server/rules
import server/saved_state { Tx }
import ./state { database, owner_role }

// If OWNER_NAME gives a working owner, new or existing, makes them the only one.
pub fn appoint_from_env() {
  // This is one change, so a crash can't leave a new owner beside the old one.
  members.add_admin_from_env_with(
    "OWNER_NAME",
    "OWNER_PASSWORD",
    database,
    role: owner_role,
    (draft, added) => { shut_out_others(edit draft.tx, added.id) },
  )

  // Data from an earlier release may already have several owners.
  name = Env.get("OWNER_NAME") else return
  named = database.members().by_name(name) else return
  if named.role >= owner_role and not other_owners(database.members(), named.id).is_empty() {
    database.change(rules.no_caller(), (_, tx) => shut_out_others(edit tx, named.id))
  }
}

fn other_owners(everyone: members.Members, kept_id: Str) -> List<members.Member> {
  everyone.list().items.filter(member => member.role >= owner_role and member.id != kept_id)
}

// They're removed and not disabled, so that a login gets 401. That's final, since server/members
// makes an owner of each name only once.
fn shut_out_others(edit tx: Tx, kept_id: Str) {
  tx.allow_when_full()
  for other in other_owners(tx.members, kept_id) {
    members.remove_account(edit tx, other.id, members.allowed_by_app(), database)
  }
}
