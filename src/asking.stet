// The route by which an owner asks for exceptions.
import error
import json { Json }
import server/http { Request, Response, SignedIn }
import server/verbs { Verbs }
import ./access { Viewer }
import ./exception_request { ExceptionRequest, Held, Terms }
import ./exception_requests
import ./exceptions
import ./findings
import ./names { MachineName, Name, PackageName, Vulnerability }
import ./quota
import ./standing { Reason }
import ./state { database, FindingKey, State, held_key }

const max_findings = 20_000

// The body has room to name a machine for each finding, with the longest names.
const large = http.Options { max_body: 8 << 20, cpu: 30s, time_limit: 2m }

pub fn add_routes(edit router: http.Router<Text>) {
  router.with(large, group => group.write("POST /exception-requests", ask))
}

type MachineNames = List<MachineName> where not it.is_empty(), "can't be empty"

data Asked {
  reason: Reason,
  expires_at: Moment,
  package: PackageName?,
  vulnerability: Vulnerability?,
  machines: MachineNames?,
} where package is not none or vulnerability is not none, "must name a package or a vulnerability"

// A null is refused, or a client that had lost the value would ask for more than it meant to.
Asked is Json { null_is_none = false }

fn ask(caller: SignedIn<Text>, request: Request, body: http.Later<Asked>) -> Response {
  access.permit(caller, :ask_for_exceptions)
  viewer = access.viewer_for(caller)
  owner = Name(viewer.only_owner else panic("only an owner may ask"))
  Asked { reason, expires_at, package, vulnerability, machines } = body.read()
  database.write(request, caller, (state, tx) => {
    exceptions.check_expiry(expires_at, state.policy, tx.now)
    terms = Terms { owner, package, vulnerability, reason, requested_at: tx.now, expires_at }
    id = tx.new_id()
    record(edit state, viewer, id, terms, machines)
    http.json_of(201, exception_requests.show_to(state, viewer, id, tx.now))
  })
}

spec fn is_open_match(state: State, terms: Terms, key: FindingKey) -> Bool {
  state.findings.row(key) is some(found)
    and found.closed_at is none
    and (terms.package is none or terms.package == key.1)
    and (terms.vulnerability is none or terms.vulnerability == key.2)
}

spec fn is_in_scope(state: State, viewer: Viewer, named: MachineNames?, name: MachineName) -> Bool {
  viewer.may_know_of(state, name) and (named is not some(wanted) or wanted.has(name))
}

spec fn is_held_as_it_is(state: State, id: Str, key: FindingKey) -> Bool {
  state.held.row(held_key(id, key)) is some(held)
    and held.outcome is none
    and state.findings.row(key)?.latest.severity == held.asked.severity
    and state.machines.row(key.0)?.exposure == held.asked.exposure
}

fn record(edit state: State, viewer: Viewer, id: Str, terms: Terms, named: MachineNames?) {
  // Asking changes no finding, and no exception or history.
  claim identical(state, State { ..old state, requests: state.requests, held: state.held })

  // The request gets each matching finding at its present risk, and no other.
  claim if succeeds {
    every key: FindingKey {
      if is_in_scope(old state, viewer, named, key.0) and is_open_match(old state, terms, key) {
        is_held_as_it_is(state, id, key)
      } else {
        state.held.row(held_key(id, key)) == (old state).held.row(held_key(id, key))
      }
    }
  }

  keys = matching_findings(state, machines_to_search(state, viewer, named), terms)
  if keys.is_empty() {
    fail error.conflict("no open finding matches", code: "no_findings")
  }

  quota.check_room(state, terms.owner, terms.requested_at, keys.size)
  state.requests.insert(id, ExceptionRequest { terms })
  for done, key in keys {
    invariant every other: FindingKey {
      if keys[..done].has(other) {
        is_held_as_it_is(state, id, other)
      } else {
        state.held.row(held_key(id, other)) == (old state).held.row(held_key(id, other))
      }
    }

    found = state.findings.get(key) else panic("an index has only stored rows")
    state.held.put(held_key(id, key), Held { asked: found.risk(state.machine_of(key).exposure) })
  }
}

fn machines_to_search(state: State, viewer: Viewer, named: MachineNames?) -> List<MachineName> {
  claim if succeeds {
    every name: MachineName { result.has(name) == is_in_scope(state, viewer, named, name) }
  }

  wanted = named
    else return state.machines.all().keys().filter(name => viewer.sees_machine_named(state, name))

  for name in wanted { _ = access.machine(state, viewer, name) }
  Set.of(wanted).keys()
}

fn matching_findings(state: State, machines: [MachineName], terms: Terms) -> List<FindingKey> {
  claim if succeeds {
    every key: FindingKey {
      result.has(key) == (machines.has(key.0) and is_open_match(state, terms, key))
    }
  }

  var keys = List<FindingKey>()
  for done, name in machines {
    invariant every key: FindingKey {
      keys.has(key) == (machines[..done].has(key.0) and is_open_match(state, terms, key))
    }

    open_keys = state.findings.all_with_key(it => it.open_on, name).keys()
    keys.append(open_keys.filter(((_, package, vulnerability)) => {
      findings.matches(terms.package, package)
        and findings.matches(terms.vulnerability, vulnerability)
    }))

    if keys.size > max_findings {
      fail error.new(413, "a request may hold {max_findings} findings", code: "too_large")
    }
  }

  keys
}
