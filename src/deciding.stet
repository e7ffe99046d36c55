// The routes by which a request for exceptions is decided.
import json { Json }
import server/http { Request, Response, SignedIn }
import server/verbs { Verbs }
import ./access
import ./exception_request { Action, Decision, ExceptionRequest, Terms }
import ./exception_requests
import ./exceptions
import ./granting { Offer }
import ./standing { Reason }
import ./state { State, database }

// A decision is one change, so that it counts whole or not at all.
const large = http.Options { cpu: 30s, time_limit: 2m }

pub fn add_routes(edit router: http.Router<Text>) {
  router.with(large, group => {
    group.write("POST /exception-requests/:id/approve", approve)
    group.write("POST /exception-requests/:id/reject", reject)
    group.write("POST /exception-requests/:id/withdraw", withdraw)
    group.write("POST /exception-requests/:id/revoke", revoke)
  })
}

data Approval { expires_at: Moment? }

// A null is refused, or a client that had lost its shorter expiry would grant the longer one.
Approval is Json { null_is_none = false }

fn approve(
  caller: SignedIn<Text>,
  request: Request,
  id: Str,
  body: http.Later<Approval>,
) -> Response {
  access.permit(caller, :grant_exceptions)
  sent = body.read()
  decide(caller, request, id, terms => :approve(sent.expires_at else terms.expires_at))
}

data Rejection is Json { note: Reason }

fn reject(
  caller: SignedIn<Text>,
  request: Request,
  id: Str,
  body: http.Later<Rejection>,
) -> Response {
  access.permit(caller, :grant_exceptions)
  sent = body.read()
  decide(caller, request, id, _ => :reject(sent.note))
}

fn withdraw(caller: SignedIn<Text>, request: Request, id: Str) -> Response {
  access.permit(caller, :ask_for_exceptions)
  decide(caller, request, id, _ => :withdraw)
}

fn revoke(caller: SignedIn<Text>, request: Request, id: Str) -> Response {
  access.permit(caller, :grant_exceptions)
  decide(caller, request, id, _ => :revoke)
}

fn decide(
  caller: SignedIn<Text>,
  request: Request,
  id: Str,
  action_for: pure fn(Terms) -> Action,
) -> Response {
  viewer = access.viewer_for(caller)
  database.write(request, caller, (state, tx) => {
    asked = access.request(state, viewer, id)
    apply(edit state, id, asked, Decision {
      action: action_for(asked.terms),
      by: tx.user_id,
      at: tx.now,
    })

    http.json_of(200, exception_requests.show_to(state, viewer, id, tx.now))
  })
}

fn apply(edit state: State, id: Str, asked: ExceptionRequest, decision: Decision) {
  state.requests.put(id, asked.decided(decision))
  Decision { action, by, at } = decision
  match action {
    :approve(expires_at) => {
      exceptions.check_expiry(expires_at, state.policy, at)
      offer = Offer { request: id, owner: asked.terms.owner, approver: by, at, expires_at }
      granting.grant_all(edit state, offer)
    }
    :revoke => granting.revoke_all(edit state, id, by, at)
    :reject(_) | :withdraw => {}
  }
}
