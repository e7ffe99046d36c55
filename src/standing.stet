// Where a finding stands at one moment. Nothing here is stored, so no job has to run when a
// deadline passes.
import json { Json }
import ./finding { Finding }
import ./risk { Exposure, Policy, Risk }

pub type Status = open | overdue | closed
pub Status is Json

pub data Standing { deadline: Moment, status: Status }

pub fn of(found: Finding, exposure: Exposure, policy: Policy, now: Moment) -> Standing {
  claim result.deadline
    == policy.deadline(found.first_seen, Risk { severity: found.latest.severity, exposure })
  claim (result.status is :closed) == (found.closed_at is not none)
  claim (result.status is :overdue) == (found.closed_at is none and now > result.deadline)

  deadline = policy.deadline(found.first_seen, found.risk(exposure))
  status: Status = if not found.is_open() {
    :closed
  } else if now <= deadline {
    :open
  } else {
    :overdue
  }

  Standing { deadline, status }
}
