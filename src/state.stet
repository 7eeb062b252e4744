// The stored data, and the rules that every change to it has to pass.
import server/saved_state { Tx }
import server/store
import ./access
import ./amount { Amount }

pub type State { pub supply: Amount = Amount {} }
pub State is store.Tables

pub const database = saved_state.Database<State>.new()

pub State is saved_state.Stored {
  keeps_members = true

  fn rules(before: State, after: State, edit tx: Tx) {
    // A new field won't compile until it's listed here.
    State { supply } = after

    is_admin = access.is_admin(tx)
    tx.guard_rule("only an administrator changes the supply", is_admin or supply == before.supply)
  }
}
