// What a decision about a request does to the findings that it holds.
import ./exception_request { Held, Outcome }
import ./history { Event, Granted, Source }
import ./names { Name }
import ./risk { Risk }
import ./standing { Exception }
import ./state { FindingKey, HeldKey, State, finding_id, finding_of, held_key }

// An approver's offer of an exception to each of a request's findings. `owner` is who asked.
pub data Offer { request: Text, owner: Name, approver: Text, at: Moment, expires_at: Moment }

// If the finding's exception has changed, it's now this request's. The request held the finding at
// a risk at least as bad as the exception accepts, and the machine is still the asker's.
pub spec fn grants_within_request(
  before: State,
  after: State,
  offer: Offer,
  key: FindingKey,
) -> Bool {
  after.exceptions.row(key) == before.exceptions.row(key)
    or (after.exceptions.row(key) is some(granted)
      and granted.grounds == :request(offer.request)
      and granted.expires_at == offer.expires_at
      and before.machines.row(key.0) is some(machine)
      and machine.owner == offer.owner
      and before.held.row(held_key(offer.request, key)) is some(held)
      and granted.accepted.severity.rank <= held.asked.severity.rank
      and granted.accepted.exposure.rank <= held.asked.exposure.rank)
}

pub fn grant_all(edit state: State, offer: Offer) {
  claim every key: FindingKey { grants_within_request(old state, state, offer, key) }

  for key in state.held.all().under(offer.request).keys() {
    invariant every other: FindingKey { grants_within_request(old state, state, offer, other) }
    invariant every other: HeldKey {
      state.held.row(other)?.asked == (old state).held.row(other)?.asked
    }

    held = state.held.get(key) else panic("a walk has only stored rows")
    outcome = grant_one(edit state, offer, finding_of(key), held.asked)
    state.held.put(key, Held { ..held, outcome })
  }
}

fn grant_one(edit state: State, offer: Offer, key: FindingKey, asked: Risk) -> Outcome {
  machine = state.machine_of(key)
  found = state.findings.get(key) else panic("a finding is never deleted")
  current = found.risk(machine.exposure)
  if machine.owner != offer.owner { return :moved }
  if not found.is_open() { return :closed }
  if not current.is_no_worse_than(asked) { return :risk_changed }
  if state.exceptions.get(key) is some(other)
      and other.is_in_effect(current, offer.at)
      and other.expires_at >= offer.expires_at {
    return :already_excepted
  }

  state.exceptions.put(key, Exception {
    approver: offer.approver,
    grounds: :request(offer.request),
    granted_at: offer.at,
    expires_at: offer.expires_at,
    accepted: current,
  })

  granted = Granted { reason: none, expires_at: offer.expires_at, request: offer.request }
  history.add(edit state.events, finding_id(key), Event {
    at: offer.at,
    source: Source { by: offer.approver },
    change: :exception_granted(granted),
  })

  :granted
}

pub fn revoke_all(edit state: State, request: Str, approver: Str, at: Moment) {
  claim every key: FindingKey {
    was = (old state).exceptions.row(key)
    is_its_own =
      was?.grounds == some(:request(request)) and state.held.row(held_key(request, key)) is not none
    state.exceptions.row(key) == if is_its_own { none } else { was }
  }

  event = Event { at, source: Source { by: approver }, change: :exception_revoked }
  held_keys = state.held.all().under(request).keys()
  for done, held in held_keys {
    invariant every other: FindingKey {
      was = (old state).exceptions.row(other)
      is_gone =
        was?.grounds == some(:request(request)) and held_keys[..done].has(held_key(request, other))
      state.exceptions.row(other) == if is_gone { none } else { was }
    }

    key = finding_of(held)
    if state.exceptions.get(key)?.grounds != some(:request(request)) { continue }
    state.exceptions.remove(key)
    history.add(edit state.events, finding_id(key), event)
  }
}
