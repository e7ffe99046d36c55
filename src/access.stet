// Who may do what. Handlers ask here, and don't test the caller themselves.
import codec
import error
import json { Json }
import server/auth
import server/config
import server/http { SignedIn }
import ./exception_request { ExceptionRequest }
import ./finding { Finding }
import ./names { MachineName }
import ./state { database, FindingKey, Machine, State, finding_id }

// The server library knows a role by its number. No role includes another.
pub table Role | number: Int {
  owner        | 1
  scanner      | 2
  approver     | 3
  admin        | 4
}

pub Role is Json

pub type KeyRole = Role where it is not :admin, "can't be admin, since a setting names those"

pub type Action =
  | administer
  | submit_reports
  | ask_for_exceptions
  | grant_exceptions
  | see_own
  | see_all

table may(role: Role, action: Action) -> Bool {
  :admin              | :administer          => true
  :scanner            | :submit_reports      => true
  :owner              | :ask_for_exceptions  => true
  :approver           | :grant_exceptions    => true
  :admin or :approver | :see_own or :see_all => true
  :owner              | :see_own             => true
  _                   | _                    => false
}

pub fn allows(role_number: Int, action: Action) -> Bool {
  claim if action is :grant_exceptions { result == (role_number == Role.approver.number) }
  claim if action is :ask_for_exceptions { result == (role_number == Role.owner.number) }
  claim if action is :submit_reports { result == (role_number == Role.scanner.number) }
  claim if action is :administer { result == (role_number == Role.admin.number) }

  Role.all.any(role => role.number == role_number and may(role, action))
}

pub fn permit(caller: SignedIn<Text>, action: Action) {
  if not allows(caller.role, action) { fail error.forbidden(code: "not_allowed") }
}

// Admins come from a setting, and everyone else has a key that an admin issued. A key's id begins
// with its role, so that an owner and a scanner who share a name are different callers.
pub fn sign_in(admins: config.Tokens, request: http.SignInRequest) -> auth.SignIn<Text> {
  if auth.verify_token(request.bearer(), admins) is some(proof) {
    return auth.by_proof(proof, Role.admin.number)
  }

  auth.by_hash(request.bearer(), hash => {
    (_, key) = database.state().keys.find(it => it.hash, codec.hex(hash)) else return :unknown
    :found("{key.role.name}:{key.name}", key.role.number)
  })
}

// Someone who may read about machines. With no `only_owner`, they see every machine.
pub check Viewer { pub readonly only_owner: Text? }

// Rule 7, as claims state it. It doesn't call `sees`, or a mistake there would change the rule too.
pub spec fn Viewer.may_know_of(self, state: State, name: MachineName) -> Bool {
  state.machines.row(name) is some(machine)
    and (@only_owner is none or machine.owner == @only_owner)
}

pub spec fn Viewer.may_know_of_request(self, state: State, id: Str) -> Bool {
  state.requests.row(id) is some(asked)
    and (@only_owner is none or @only_owner == asked.terms.owner)
}

pub fn viewer_for(caller: SignedIn<Text>) -> Viewer {
  spec is_staff = caller.role == Role.admin.number or caller.role == Role.approver.number
  claim succeeds == (is_staff or caller.role == Role.owner.number)
  claim if succeeds {
    if is_staff {
      result.only_owner is none
    } else {
      result.only_owner is some(name) and caller.id == "owner:" + name
    }
  }

  permit(caller, :see_own)
  if allows(caller.role, :see_all) { return Viewer { only_owner: none } }
  name = caller.id.strip_prefix("owner:") else panic("an owner's id begins with their role")
  Viewer { only_owner: name }
}

pub fn Viewer.sees(self, machine: Machine) -> Bool {
  match @only_owner {
    some(name) => machine.owner is some(owner) and owner == name
    none => true
  }
}

pub fn Viewer.sees_machine_named(self, state: State, name: MachineName) -> Bool {
  claim result == @may_know_of(state, name)

  state.machines.read(name, machine => @sees(machine)) == true
}

pub fn Viewer.sees_request(self, asked: ExceptionRequest) -> Bool {
  @only_owner is not some(name) or asked.terms.owner == name
}

pub fn is_asker(role_number: Int, user_id: Str, asked: ExceptionRequest) -> Bool {
  allows(role_number, :ask_for_exceptions) and user_id == "owner:{asked.terms.owner}"
}

// A report's id is a hash of all that it says, so it could confirm a guess about others' machines.
pub fn Viewer.sees_report_ids(self) -> Bool { @only_owner is none }

// Someone else's machine gets 404, as if it didn't exist.
pub fn machine(state: State, viewer: Viewer, name: MachineName) -> Machine {
  claim succeeds == viewer.may_know_of(state, name)
  claim if succeeds { state.machines.row(name) == result }

  found = error.found(state.machines.get(name))
  if not viewer.sees(found) { fail error.not_found() }
  found
}

pub fn finding(state: State, viewer: Viewer, id: Str) -> (FindingKey, Finding, Machine) {
  claim if succeeds {
    (key, found, host) = result
    viewer.may_know_of(state, key.0)
      and finding_id(key) == id
      and state.findings.row(key) == found
      and state.machines.row(key.0) == host
  }

  (key, found) = error.found(state.findings.find(it => it.id, id))
  (key, found, machine(state, viewer, key.0))
}

pub fn request(state: State, viewer: Viewer, id: Str) -> ExceptionRequest {
  claim succeeds == viewer.may_know_of_request(state, id)
  claim if succeeds { state.requests.row(id) == result }

  asked = error.found(state.requests.get(id))
  if not viewer.sees_request(asked) { fail error.not_found() }
  asked
}
