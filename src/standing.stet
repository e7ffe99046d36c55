// Where a finding stands at one moment. Nothing here is stored but the exception itself, so no job
// has to run when a deadline passes or an exception expires.
import json { Json }
import server/store
import ./finding { Finding }
import ./risk { Exposure, Policy, Risk }

pub type Reason = Text
  where not it.is_blank() and it.size <= 4000, "must be 1 to 4000 bytes, and not blank"

// A request's reason is saved once, and its exceptions have only its id. With a copy in each, the
// largest request wouldn't fit in one change.
pub type Grounds = direct(Reason) | request(Text)

// `accepted` is the finding's risk when the exception was granted.
pub data Exception {
  approver: Text,
  grounds: Grounds,
  granted_at: Moment,
  expires_at: Moment,
  accepted: Risk,
}

pub Exception is store.Row {
  version = 2
  fn upgrade(take old: ExceptionV1) -> Exception {
    Exception {
      approver: old.approver,
      grounds: :direct(old.reason),
      granted_at: old.granted_at,
      expires_at: old.expires_at,
      accepted: old.accepted,
    }
  }
}

// Before there were requests, every exception was granted directly.
data ExceptionV1 {
  approver: Text,
  reason: Reason,
  granted_at: Moment,
  expires_at: Moment,
  accepted: Risk,
}

pub ExceptionV1 is store.Row

pub fn Exception.request(self) -> Text? {
  if @grounds is :request(id) { id } else { none }
}

// The approver didn't agree to anything worse than they were shown.
pub fn Exception.is_in_effect(self, current: Risk, now: Moment) -> Bool {
  now < @expires_at and current.is_no_worse_than(@accepted)
}

pub fn is_allowed_expiry(expires_at: Moment, policy: Policy, now: Moment) -> Bool {
  now < expires_at <= now + risk.day * policy.max_exception_days
}

pub type Status = open | overdue | excepted | closed
pub Status is Json

pub data Standing { deadline: Moment, status: Status }

pub fn of(
  found: Finding,
  exposure: Exposure,
  exception: Exception?,
  policy: Policy,
  now: Moment,
) -> Standing {
  // An exception doesn't move the deadline.
  claim result.deadline
    == policy.deadline(found.first_seen, Risk { severity: found.latest.severity, exposure })
  claim (result.status is :closed) == (found.closed_at is not none)
  claim (result.status is :excepted)
    == (found.closed_at is none
      and exception is some(granted)
      and now < granted.expires_at
      and found.latest.severity.rank <= granted.accepted.severity.rank
      and exposure.rank <= granted.accepted.exposure.rank)

  // Nothing but an exception keeps a late finding from being overdue.
  claim (result.status is :overdue)
    == (found.closed_at is none and now > result.deadline and result.status is not :excepted)

  current = found.risk(exposure)
  deadline = policy.deadline(found.first_seen, current)
  status: Status = if not found.is_open() {
    :closed
  } else if exception is some(granted) and granted.is_in_effect(current, now) {
    :excepted
  } else if now > deadline {
    :overdue
  } else {
    :open
  }

  Standing { deadline, status }
}

pub proof fn waiting_never_clears_an_overdue_finding(
  found: Finding,
  exposure: Exposure,
  exception: Exception?,
  policy: Policy,
  now: Moment,
  later: Moment,
) {
  require now <= later and of(found, exposure, exception, policy, now).status is :overdue
  claim of(found, exposure, exception, policy, later).status is :overdue
}
