// The stored data, and the rules that every change to it has to pass.
import error
import server/saved_state { Tx }
import server/store
import ./access { Role }
import ./names { MachineName, Name }
import ./risk { Exposure, Policy }

pub data Machine { owner: Name?, exposure: Exposure }

pub data AccessKey { name: Name, role: Role, hash: Text }
pub data KeyIndexes { hash: store.Index<Text> }

pub KeyIndexes is store.Indexes<Text, AccessKey> {
  fn add_keys(edit self, _id: Text, key: AccessKey) { @hash.add_unique(key.hash) }
}

pub type State {
  pub policy: Policy = risk.default_policy,
  pub keys: store.Table<Text, AccessKey, store.InMemory, KeyIndexes> = store.Table(),
  pub machines: store.Table<MachineName, Machine> = store.Table(),
}

pub State is store.Tables

pub const database = saved_state.Database<State>.new()

pub State is saved_state.Stored {
  // A key may be revoked while a request that used it is still running.
  fn check_caller(self, user: saved_state.AppUser, _now: Moment) {
    hash = user.key_hash else return
    if @keys.find(it => it.hash, hash) is none { fail error.new(401, code: "key_revoked") }
  }

  fn rules(before: State, after: State, edit tx: Tx) {
    // A new table won't compile until it's listed here. Give it a rule, or write `name: _`.
    State { policy, keys, machines } = after
    is_admin = access.allows(tx.role, :administer)

    tx.guard_rule("only an admin sets the policy", is_admin or policy == before.policy)

    admin_keys = keys.all_changes(before.keys, (_, _, _) => is_admin)
    tx.guard_rule("only an admin issues or revokes a key", admin_keys)

    admin_machines = machines.all_changes(before.machines, (_, _, _) => is_admin)
    tx.guard_rule("only an admin sets a machine's owner or exposure", admin_machines)
  }
}
