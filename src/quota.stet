// How much one owner may ask for in 24 hours. Requests are never deleted, so a script that retried
// without a limit could fill the memory, and stop all reports.
import error
import ./names { Name }
import ./state { State }

const max_requests = 500
const max_findings = 400_000
const window = 24h

pub data Usage { requests: Int, findings: Int }

pub fn Usage.is_allowed(self) -> Bool { @requests <= max_requests and @findings <= max_findings }

// Fails unless the owner may make one more request, which holds this many findings.
pub fn check_room(state: State, owner: Name, now: Moment, findings: Int) {
  used = used_by(state, owner, now)
  with_it = Usage { requests: used.requests + 1, findings: used.findings + findings }
  if not with_it.is_allowed() {
    fail error.new(
      429,
      "in 24 hours, an owner may make {max_requests} requests, which hold {max_findings} findings",
      code: "too_many_requests",
    )
  }
}

// Each request counts all that it held, whatever has become of it or of their machines.
pub fn used_by(state: State, owner: Name, now: Moment) -> Usage {
  ids = recent_requests(state, owner, now)
  Usage { requests: ids.size, findings: ids.sum(id => state.held.count_under(id)) }
}

fn recent_requests(state: State, owner: Name, now: Moment) -> List<Text> {
  // A request counts against its own owner and no other, until exactly 24 hours after it was made.
  claim every id: Text {
    result.has(id)
      == (state.requests.row(id) is some(asked)
        and asked.terms.owner == owner
        and asked.terms.requested_at > now - 24h)
  }

  state.requests.all_by(it => it.made).after((owner, now - window)).through(owner).keys()
}
