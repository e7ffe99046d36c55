// The routes by which approvers grant and revoke exceptions.
import error
import json { Json }
import server/http { Request, Response, SignedIn }
import server/verbs { Verbs }
import ./access
import ./finding { Finding }
import ./findings
import ./history { Event, Granted, Source }
import ./risk { Exposure, Policy, Risk, Severity }
import ./standing { Exception, Reason }
import ./state { database }

pub fn add_routes(edit router: http.Router<Text>) {
  router.write("PUT /findings/:id/exception", grant)
  router.write("DELETE /findings/:id/exception", revoke)
}

// `severity` and `exposure` are the worst that the approver accepts.
data Grant { reason: Reason, expires_at: Moment, severity: Severity?, exposure: Exposure? }

// A null is refused, or a client that had lost the value would accept any risk.
Grant is Json { null_is_none = false }

fn Grant.exception_for(self, current: Risk, approver: Str, now: Moment) -> Exception {
  claim fails
    == ((@severity is some(severity) and current.severity.rank > severity.rank)
      or (@exposure is some(exposure) and current.exposure.rank > exposure.rank))
  claim if succeeds { result.accepted == current }

  worst = Risk {
    severity: @severity else current.severity,
    exposure: @exposure else current.exposure,
  }

  if not current.is_no_worse_than(worst) {
    fail error.conflict("the finding's risk is worse than the grant accepts", code: "risk_changed")
  }

  Exception {
    approver,
    grounds: :direct(@reason),
    granted_at: now,
    expires_at: @expires_at,
    accepted: current,
  }
}

// Rule 9, whatever becomes of the finding, its machine and the policy after the grant.
pub proof fn grant_never_excuses_worse_than_it_names(
  sent: Grant,
  at_grant: Risk,
  approver: Str,
  granted_at: Moment,
  found: Finding,
  exposure: Exposure,
  policy: Policy,
  now: Moment,
) {
  claim if (sent.exception_for(at_grant, approver, granted_at) catch _ { none }) is some(granted)
      and standing.of(found, exposure, granted, policy, now).status is :excepted {
    (sent.severity is not some(named) or found.latest.severity.rank <= named.rank)
      and (sent.exposure is not some(worst) or exposure.rank <= worst.rank)
  }
}

pub fn check_expiry(expires_at: Moment, policy: Policy, now: Moment) {
  error.check(
    standing.is_allowed_expiry(expires_at, policy, now),
    "expires_at must be in the next {policy.max_exception_days} days",
    code: "bad_expiry",
  )
}

fn grant(caller: SignedIn<Text>, request: Request, id: Str, sent: Grant) -> Response {
  access.permit(caller, :grant_exceptions)
  database.write(request, caller, (state, tx) => {
    (key, found, machine) = access.finding(state, access.viewer_for(caller), id)
    if not found.is_open() { fail error.conflict("the finding is closed", code: "closed") }
    check_expiry(sent.expires_at, state.policy, tx.now)
    state.exceptions.put(key, sent.exception_for(found.risk(machine.exposure), tx.user_id, tx.now))
    change =
      history.Change.exception_granted(Granted { reason: sent.reason, expires_at: sent.expires_at })
    history.add(edit state.events, id, Event {
      at: tx.now,
      source: Source { by: tx.user_id },
      change,
    })

    http.json_of(200, findings.view(state, key, found, machine, tx.now))
  })
}

fn revoke(caller: SignedIn<Text>, request: Request, id: Str) -> Response {
  access.permit(caller, :grant_exceptions)
  database.write(request, caller, (state, tx) => {
    (key, _, _) = access.finding(state, access.viewer_for(caller), id)
    if not state.exceptions.has(key) { fail error.not_found("the finding has no exception") }
    state.exceptions.remove(key)
    event = Event { at: tx.now, source: Source { by: tx.user_id }, change: :exception_revoked }
    history.add(edit state.events, id, event)
    http.empty(204)
  })
}
