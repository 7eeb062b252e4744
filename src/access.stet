// Who may do what. Every member may read everything.
import server/saved_state { Tx }
import ./entry { Person }

pub const admin_role = 1

pub fn is_admin(tx: Tx) -> Bool { tx.role >= admin_role }

// The member who is making this change.
pub fn caller(tx: Tx) -> Person {
  member = tx.members.get(tx.user_id) else panic("a caller is a member")
  Person { id: member.id, name: member.name }
}
