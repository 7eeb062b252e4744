// Who may do what. Every member may read everything.
import server/saved_state { Tx }
import ./entry { Entry, Person }

pub const admin_role = 1

pub fn is_admin(tx: Tx) -> Bool {
  claim if tx.role == 0 { not result }  // That's the role of anyone who signs up.

  tx.role >= admin_role
}

// Whether the service is making this change by itself, and not for a request.
pub fn is_background(tx: Tx) -> Bool {
  // The claim on a request's turn calls this too, so it would share a mistake in it.
  claim result == (tx.user_id == "")

  tx.user_id.is_empty()
}

// The member who is making this change.
pub fn caller(tx: Tx) -> Person {
  member = tx.members.get(tx.user_id) else panic("a caller is a member")
  Person { id: tx.user_id, name: member.name }
}

pub fn is_owner(tx: Tx, entry: Entry) -> Bool { entry.owner.id == tx.user_id }

// Whether the caller may end this entry, reschedule it or change its length.
pub fn may_manage(tx: Tx, entry: Entry) -> Bool {
  // The rules and the routes both call this, so they'd share a mistake in it.
  claim if tx.role == 0 { result == (entry.owner.id == tx.user_id) }

  is_owner(tx, entry) or is_admin(tx)
}
