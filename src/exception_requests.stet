// The routes that show requests for exceptions.
import json { Json }
import server/http { Request, SignedIn }
import server/verbs { Verbs }
import ./access { Viewer }
import ./exception_request { ExceptionRequest, Held, Status, Terms }
import ./names { Name, PackageName, Vulnerability }
import ./state { database, State }
import ./updates { Counts }

pub fn add_routes(edit router: http.Router<Text>) {
  router.read("GET /exception-requests/:id", show)
}

pub data RequestView {
  id: Text,
  owner: Name,
  package: PackageName?,
  vulnerability: Vulnerability?,
  reason: Text,
  requested_at: Moment,
  expires_at: Moment,
  status: Status,
  counts: Counts,
}

pub RequestView is Json { writes_null = true }

// A machine may have changed hands since the request, so its counts are worked out for each reader.
fn visible_findings(state: State, viewer: Viewer, id: Str) -> List<Held> {
  var visible = List<Held>()
  for row in state.held.all().under(id) {
    (_, machine, _, _) = row.key()
    if viewer.sees_machine_named(state, machine) { visible.push(row.value()) }
  }

  visible
}

fn view(
  state: State,
  viewer: Viewer,
  id: Str,
  asked: ExceptionRequest,
  now: Moment,
) -> RequestView {
  var counts = Counts {}
  for held in visible_findings(state, viewer, id) { counts.add(held.asked.severity) }
  Terms { owner, package, vulnerability, reason, requested_at, expires_at } = asked.terms
  RequestView {
    id,
    owner,
    package,
    vulnerability,
    reason,
    requested_at,
    expires_at,
    status: asked.status(now),
    counts,
  }
}

fn show(caller: SignedIn<Text>, request: Request, id: Str) -> RequestView {
  now = Clock.now()
  database.read(request, state => show_to(state, access.viewer_for(caller), id, now))
}

pub fn show_to(state: State, viewer: Viewer, id: Str, now: Moment) -> RequestView {
  view(state, viewer, id, access.request(state, viewer, id), now)
}
