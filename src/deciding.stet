// The routes by which a request for exceptions is decided.
import json { Json }
import server/http { Request, Response, SignedIn }
import server/verbs { Verbs }
import ./access
import ./exception_request { Action, Decision }
import ./exception_requests
import ./exceptions
import ./granting { Offer }
import ./standing { Reason }
import ./state { database }

// A decision is one change, so that it counts whole or not at all.
const large = http.Options { cpu: 30s, time_limit: 2m }

pub fn add_routes(edit router: http.Router<Text>) {
  router.with(large, group => {
    group.write("POST /exception-requests/:id/approve", approve)
    group.write("POST /exception-requests/:id/reject", reject)
    group.write("POST /exception-requests/:id/withdraw", withdraw)
  })
}

data Approval { expires_at: Moment? }

// A null is refused, or a client that had lost its shorter expiry would grant the longer one.
Approval is Json { null_is_none = false }

fn approve(
  caller: SignedIn<Text>,
  request: Request,
  id: Str,
  body: http.Later<Approval>,
) -> Response {
  access.permit(caller, :grant_exceptions)
  (viewer, sent) = (access.viewer_for(caller), body.read())
  database.write(request, caller, (state, tx) => {
    asked = access.request(state, viewer, id)
    expires_at = sent.expires_at else asked.terms.expires_at
    decision = Decision { action: :approve(expires_at), by: tx.user_id, at: tx.now }
    state.requests.put(id, asked.decided(decision))
    exceptions.check_expiry(expires_at, state.policy, tx.now)
    granting.grant_all(edit state, Offer {
      request: id,
      owner: asked.terms.owner,
      approver: tx.user_id,
      at: tx.now,
      expires_at,
    })

    http.json_of(200, exception_requests.show_to(state, viewer, id, tx.now))
  })
}

data Rejection is Json { note: Reason }

fn reject(
  caller: SignedIn<Text>,
  request: Request,
  id: Str,
  body: http.Later<Rejection>,
) -> Response {
  access.permit(caller, :grant_exceptions)
  sent = body.read()
  decide(caller, request, id, :reject(sent.note))
}

fn withdraw(caller: SignedIn<Text>, request: Request, id: Str) -> Response {
  access.permit(caller, :ask_for_exceptions)
  decide(caller, request, id, :withdraw)
}

fn decide(caller: SignedIn<Text>, request: Request, id: Str, action: Action) -> Response {
  viewer = access.viewer_for(caller)
  database.write(request, caller, (state, tx) => {
    asked = access.request(state, viewer, id)
    state.requests.put(id, asked.decided(Decision { action, by: tx.user_id, at: tx.now }))
    http.json_of(200, exception_requests.show_to(state, viewer, id, tx.now))
  })
}
