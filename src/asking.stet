// The route by which an owner asks for exceptions.
import error
import json { Json }
import server/http { Request, Response, SignedIn }
import server/verbs { Verbs }
import ./access { Viewer }
import ./exception_request { ExceptionRequest, Held, Terms }
import ./exception_requests
import ./exceptions
import ./findings
import ./names { MachineName, Name, PackageName, Vulnerability }
import ./standing { Reason }
import ./state { database, FindingKey, State, held_key }

const max_findings = 20_000

// The body has room to name a machine for each finding, with the longest names.
const large = http.Options { max_body: 8 << 20, cpu: 30s, time_limit: 2m }

pub fn add_routes(edit router: http.Router<Text>) {
  router.with(large, group => group.write("POST /exception-requests", ask))
}

type MachineNames = List<MachineName> where not it.is_empty(), "can't be empty"

data Asked {
  reason: Reason,
  expires_at: Moment,
  package: PackageName?,
  vulnerability: Vulnerability?,
  machines: MachineNames?,
} where package is not none or vulnerability is not none, "must name a package or a vulnerability"

// A null is refused, or a client that had lost the value would ask for more than it meant to.
Asked is Json { null_is_none = false }

fn ask(caller: SignedIn<Text>, request: Request, body: http.Later<Asked>) -> Response {
  access.permit(caller, :ask_for_exceptions)
  viewer = access.viewer_for(caller)
  owner = Name(viewer.only_owner else panic("only an owner may ask"))
  Asked { reason, expires_at, package, vulnerability, machines } = body.read()
  database.write(request, caller, (state, tx) => {
    exceptions.check_expiry(expires_at, state.policy, tx.now)
    terms = Terms { owner, package, vulnerability, reason, requested_at: tx.now, expires_at }
    id = tx.new_id()
    record(edit state, viewer, id, terms, machines)
    http.json_of(201, exception_requests.show_to(state, viewer, id, tx.now))
  })
}

fn record(edit state: State, viewer: Viewer, id: Str, terms: Terms, named: MachineNames?) {
  keys = matching_findings(state, machines_to_search(state, viewer, named), terms)
  if keys.is_empty() {
    fail error.conflict("no open finding matches", code: "no_findings")
  }

  state.requests.insert(id, ExceptionRequest { terms })
  for key in keys {
    found = state.findings.get(key) else panic("an index has only stored rows")
    state.held.put(held_key(id, key), Held { asked: found.risk(state.machine_of(key).exposure) })
  }
}

fn machines_to_search(state: State, viewer: Viewer, named: MachineNames?) -> List<MachineName> {
  wanted = named
    else return state.machines.all().keys().filter(name => viewer.sees_machine_named(state, name))

  for name in wanted { _ = access.machine(state, viewer, name) }
  Set.of(wanted).keys()
}

fn matching_findings(state: State, machines: [MachineName], terms: Terms) -> List<FindingKey> {
  var keys = List<FindingKey>()
  for name in machines {
    open_keys = state.findings.all_with_key(it => it.open_on, name).keys()
    keys.append(open_keys.filter(((_, package, vulnerability)) => {
      findings.matches(terms.package, package)
        and findings.matches(terms.vulnerability, vulnerability)
    }))

    if keys.size > max_findings {
      fail error.new(413, "a request may hold {max_findings} findings", code: "too_large")
    }
  }

  keys
}
