// What a decision about a request does to the findings that it holds.
import ./exception_request { Held, Outcome }
import ./history { Event, Granted, Source }
import ./names { Name }
import ./risk { Risk }
import ./standing { Exception }
import ./state { FindingKey, State, finding_id, finding_of }

// An approver's offer of an exception to each of a request's findings. `owner` is who asked.
pub data Offer { request: Text, owner: Name, approver: Text, at: Moment, expires_at: Moment }

pub fn grant_all(edit state: State, offer: Offer) {
  for key in state.held.all().under(offer.request).keys() {
    held = state.held.get(key) else panic("a walk has only stored rows")
    outcome = grant_one(edit state, offer, finding_of(key), held.asked)
    state.held.put(key, Held { ..held, outcome })
  }
}

fn grant_one(edit state: State, offer: Offer, key: FindingKey, asked: Risk) -> Outcome {
  machine = state.machine_of(key)
  found = state.findings.get(key) else panic("a finding is never deleted")
  current = found.risk(machine.exposure)
  if machine.owner != offer.owner { return :moved }
  if not found.is_open() { return :closed }
  if not current.is_no_worse_than(asked) { return :risk_changed }
  if state.exceptions.get(key) is some(other)
      and other.is_in_effect(current, offer.at)
      and other.expires_at >= offer.expires_at {
    return :already_excepted
  }

  state.exceptions.put(key, Exception {
    approver: offer.approver,
    grounds: :request(offer.request),
    granted_at: offer.at,
    expires_at: offer.expires_at,
    accepted: current,
  })

  granted = Granted { reason: none, expires_at: offer.expires_at, request: offer.request }
  history.add(edit state.events, finding_id(key), Event {
    at: offer.at,
    source: Source { by: offer.approver },
    change: :exception_granted(granted),
  })

  :granted
}

pub fn revoke_all(edit state: State, request: Str, approver: Str, at: Moment) {
  event = Event { at, source: Source { by: approver }, change: :exception_revoked }
  for held in state.held.all().under(request).keys() {
    key = finding_of(held)
    if state.exceptions.get(key)?.grounds != some(:request(request)) { continue }
    state.exceptions.remove(key)
    history.add(edit state.events, finding_id(key), event)
  }
}
