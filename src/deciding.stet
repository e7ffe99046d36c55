// The routes by which a request for exceptions is decided.
import json { Json }
import server/http { Request, Response, SignedIn }
import server/verbs { Verbs }
import ./access
import ./exception_request { Action, Decision, ExceptionRequest, Held, Terms }
import ./exception_requests
import ./exceptions
import ./granting { Offer }
import ./risk { Risk }
import ./standing { Exception, Reason }
import ./state { database, FindingKey, State, held_key }

// A decision is one change, so that it counts whole or not at all.
const large = http.Options { cpu: 30s, time_limit: 2m }

pub fn add_routes(edit router: http.Router<Text>) {
  router.with(large, group => {
    group.write("POST /exception-requests/:id/approve", approve)
    group.write("POST /exception-requests/:id/reject", reject)
    group.write("POST /exception-requests/:id/withdraw", withdraw)
    group.write("POST /exception-requests/:id/revoke", revoke)
  })
}

data Approval { expires_at: Moment? }

// A null is refused, or a client that had lost its shorter expiry would grant the longer one.
Approval is Json { null_is_none = false }

fn approve(
  caller: SignedIn<Text>,
  request: Request,
  id: Str,
  body: http.Later<Approval>,
) -> Response {
  access.permit(caller, :grant_exceptions)
  sent = body.read()
  decide(caller, request, id, terms => :approve(sent.expires_at else terms.expires_at))
}

data Rejection is Json { note: Reason }

fn reject(
  caller: SignedIn<Text>,
  request: Request,
  id: Str,
  body: http.Later<Rejection>,
) -> Response {
  access.permit(caller, :grant_exceptions)
  sent = body.read()
  decide(caller, request, id, _ => :reject(sent.note))
}

fn withdraw(caller: SignedIn<Text>, request: Request, id: Str) -> Response {
  access.permit(caller, :ask_for_exceptions)
  decide(caller, request, id, _ => :withdraw)
}

fn revoke(caller: SignedIn<Text>, request: Request, id: Str) -> Response {
  access.permit(caller, :grant_exceptions)
  decide(caller, request, id, _ => :revoke)
}

fn decide(
  caller: SignedIn<Text>,
  request: Request,
  id: Str,
  action_for: pure fn(Terms) -> Action,
) -> Response {
  viewer = access.viewer_for(caller)
  database.write(request, caller, (state, tx) => {
    asked = access.request(state, viewer, id)
    apply(edit state, id, asked, Decision {
      action: action_for(asked.terms),
      by: tx.user_id,
      at: tx.now,
    })

    http.json_of(200, exception_requests.show_to(state, viewer, id, tx.now))
  })
}

spec fn excuses_only_what_was_asked(exception: Exception?, terms: Terms, held: Held?) -> Bool {
  every later: Risk {
    every now: Moment {
      if exception is some(granted) and granted.is_in_effect(later, now) {
        now < terms.expires_at
          and held is some(one)
          and later.severity.rank <= one.asked.severity.rank
          and later.exposure.rank <= one.asked.exposure.rank
      }
    }
  }
}

fn apply(edit state: State, id: Str, asked: ExceptionRequest, decision: Decision) {
  proved require state.requests.row(id) == asked

  // Rule 10: whatever becomes of a finding, a new exception excuses it only if the request held it,
  // at no worse a risk and for no longer than was asked.
  claim every key: FindingKey {
    granted = state.exceptions.row(key)
    granted == (old state).exceptions.row(key)
      or excuses_only_what_was_asked(granted, asked.terms, (old state).held.row(held_key(id, key)))
  }

  // Rule 11: only an approval that's the first decision, or its revocation, changes a finding.
  spec is_approval = decision.action is :approve(_) and asked.decisions.is_empty()
  spec is_revocation =
    decision.action is :revoke and asked.decisions.last()?.action is some(:approve(_))
  claim identical(state.findings, (old state).findings)
  claim is_approval
    or is_revocation
    or (identical(state.exceptions, (old state).exceptions)
      and identical(state.events, (old state).events))

  // Rule 12.
  claim if decision.action is :revoke {
    every key: FindingKey {
      was = (old state).exceptions.row(key)
      state.exceptions.row(key) == was
        or (state.exceptions.row(key) is none and was?.grounds == some(:request(id)))
    }
  }

  state.requests.put(id, asked.decided(decision))
  Decision { action, by, at } = decision
  match action {
    :approve(expires_at) => {
      exceptions.check_expiry(expires_at, state.policy, at)
      offer = Offer { request: id, owner: asked.terms.owner, approver: by, at, expires_at }
      granting.grant_all(edit state, offer)
    }
    :revoke => granting.revoke_all(edit state, id, by, at)
    :reject(_) | :withdraw => {}
  }
}
