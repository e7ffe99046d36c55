// Who may do what. Handlers ask here, and don't test the caller themselves.
import codec
import error
import json { Json }
import server/auth
import server/config
import server/http { SignedIn }
import ./finding { Finding }
import ./names { MachineName }
import ./state { database, FindingKey, Machine, State }

// The server library knows a role by its number. No role includes another.
pub table Role | number: Int {
  owner        | 1
  scanner      | 2
  approver     | 3
  admin        | 4
}

pub Role is Json

pub type KeyRole = Role where it is not :admin, "can't be admin, since a setting names those"

pub type Action = administer | submit_reports | grant_exceptions | see_own | see_all

table may(role: Role, action: Action) -> Bool {
  :admin              | :administer          => true
  :scanner            | :submit_reports      => true
  :approver           | :grant_exceptions    => true
  :admin or :approver | :see_own or :see_all => true
  :owner              | :see_own             => true
  _                   | _                    => false
}

pub fn allows(role_number: Int, action: Action) -> Bool {
  Role.all.any(role => role.number == role_number and may(role, action))
}

pub fn permit(caller: SignedIn<Text>, action: Action) {
  if not allows(caller.role, action) { fail error.forbidden(code: "not_allowed") }
}

// Admins come from a setting, and everyone else has a key that an admin issued. A key's id begins
// with its role, so that an owner and a scanner who share a name are different callers.
pub fn sign_in(admins: config.Tokens, request: http.SignInRequest) -> auth.SignIn<Text> {
  if auth.verify_token(request.bearer(), admins) is some(proof) {
    return auth.by_proof(proof, Role.admin.number)
  }

  auth.by_hash(request.bearer(), hash => {
    (_, key) = database.state().keys.find(it => it.hash, codec.hex(hash)) else return :unknown
    :found("{key.role.name}:{key.name}", key.role.number)
  })
}

// Someone who may read about machines. With no `only_owner`, they see every machine.
pub check Viewer { only_owner: Text? }

pub fn viewer_for(caller: SignedIn<Text>) -> Viewer {
  permit(caller, :see_own)
  if allows(caller.role, :see_all) { return Viewer { only_owner: none } }
  name = caller.id.strip_prefix("owner:") else panic("an owner's id begins with their role")
  Viewer { only_owner: name }
}

pub fn Viewer.sees(self, machine: Machine) -> Bool {
  match @only_owner {
    some(name) => machine.owner is some(owner) and owner == name
    none => true
  }
}

// A report's id is a hash of all that it says, so it could confirm a guess about others' machines.
pub fn Viewer.sees_report_ids(self) -> Bool { @only_owner is none }

// Someone else's machine gets 404, as if it didn't exist.
pub fn machine(state: State, viewer: Viewer, name: MachineName) -> Machine {
  found = error.found(state.machines.get(name))
  if not viewer.sees(found) { fail error.not_found() }
  found
}

pub fn finding(state: State, viewer: Viewer, id: Str) -> (FindingKey, Finding, Machine) {
  (key, found) = error.found(state.findings.find(it => it.id, id))
  (key, found, machine(state, viewer, key.0))
}
