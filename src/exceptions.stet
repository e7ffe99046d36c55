// The routes by which approvers grant and revoke exceptions.
import error
import json { Json }
import server/http { Request, Response, SignedIn }
import server/verbs { Verbs }
import ./access
import ./findings
import ./history { Event, Granted, Source }
import ./standing { Exception, Reason }
import ./state { database }

pub fn add_routes(edit router: http.Router<Text>) {
  router.write("PUT /findings/:id/exception", grant)
  router.write("DELETE /findings/:id/exception", revoke)
}

data Grant is Json { reason: Reason, expires_at: Moment }

fn grant(caller: SignedIn<Text>, request: Request, id: Str, sent: Grant) -> Response {
  access.permit(caller, :grant_exceptions)
  database.write(request, caller, (state, tx) => {
    (key, found, machine) = access.finding(state, access.viewer_for(caller), id)
    if not found.is_open() { fail error.conflict("the finding is closed", code: "closed") }
    error.check(
      standing.is_allowed_expiry(sent.expires_at, state.policy, tx.now),
      "expires_at must be in the next {state.policy.max_exception_days} days",
      code: "bad_expiry",
    )

    state.exceptions.put(key, Exception {
      approver: tx.user_id,
      reason: sent.reason,
      granted_at: tx.now,
      expires_at: sent.expires_at,
      accepted: found.risk(machine.exposure),
    })

    change =
      history.Change.exception_granted(Granted { reason: sent.reason, expires_at: sent.expires_at })
    history.add(edit state.events, id, Event {
      at: tx.now,
      source: Source { by: tx.user_id },
      change,
    })

    http.json_of(200, findings.view(state, key, found, machine, tx.now))
  })
}

fn revoke(caller: SignedIn<Text>, request: Request, id: Str) -> Response {
  access.permit(caller, :grant_exceptions)
  database.write(request, caller, (state, tx) => {
    (key, _, _) = access.finding(state, access.viewer_for(caller), id)
    if not state.exceptions.has(key) { fail error.not_found("the finding has no exception") }
    state.exceptions.remove(key)
    event = Event { at: tx.now, source: Source { by: tx.user_id }, change: :exception_revoked }
    history.add(edit state.events, id, event)
    http.empty(204)
  })
}
