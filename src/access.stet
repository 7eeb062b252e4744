// Who may do what. Every member may read everything.
import server/saved_state { Tx }

pub const admin_role = 1

pub fn is_admin(tx: Tx) -> Bool { tx.role >= admin_role }
