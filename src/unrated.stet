// What's kept of a flaw that scans list as `unknown`. That never makes or rates a finding. But the
// flaw is there, so its finding mustn't close, or lose its age as if it had stayed away.
import ./finding { Finding }
import ./risk { Period }

// The newest run of unrated sightings, during which the flaw was never gone for over the period.
pub data Unrated {
  first_seen: Moment,
  last_seen: Moment,
  ended_at: Moment? = none,  // The next scan that covered it, and rated it or didn't see it.
} where first_seen <= last_seen

pub fn Unrated.new(at: Moment) -> Unrated { Unrated { first_seen: at, last_seen: at } }

// Returns the run once a scan made at `at` has listed the flaw as unknown.
pub fn Unrated.seen(self, at: Moment, return_period: Period) -> Unrated {
  if at < @first_seen and @first_seen - at <= return_period {
    return Unrated { ..self, first_seen: at }
  }

  if at <= @last_seen { return self }
  if @ended_at is some(ended) and at >= ended {
    if at - ended > return_period { return Unrated(at) }
    return Unrated { ..self, last_seen: at, ended_at: none }
  }

  Unrated { ..self, last_seen: at }
}

// Whether the flaw came back within the period after its finding closed, and by `at` hasn't been
// gone for longer than that since.
pub fn Unrated.carries_age(self, known: Finding, at: Moment, return_period: Period) -> Bool {
  closed = known.closed_at else return false
  closed <= min(@last_seen, at)
    and @first_seen - closed <= return_period
    and at - (@ended_at else at) <= return_period
}
