// The stored data, and the rules that every change to it has to pass.
import server/saved_state { Tx }
import server/store
import ./access
import ./names { MachineName, Name }
import ./risk { Exposure }

pub data Machine { owner: Name?, exposure: Exposure }

pub type State { pub machines: store.Table<MachineName, Machine> = store.Table() }
pub State is store.Tables

pub const database = saved_state.Database<State>.new()

pub State is saved_state.Stored {
  fn rules(before: State, after: State, edit tx: Tx) {
    // A new table won't compile until it's listed here. Give it a rule, or write `name: _`.
    State { machines } = after

    by_admin =
      machines.all_changes(before.machines, (_, _, _) => access.allows(tx.role, :administer))
    tx.guard_rule("only an admin sets a machine's owner or exposure", by_admin)
  }
}
