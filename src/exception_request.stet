// An owner's request for exceptions to many findings, and what has been decided about it.
import error
import json { Json }
import ./names { Name, PackageName, Vulnerability }
import ./risk { Risk }
import ./standing { Reason }

// What was asked. It never changes.
pub data Terms {
  owner: Name,
  package: PackageName?,
  vulnerability: Vulnerability?,
  reason: Reason,
  requested_at: Moment,
  expires_at: Moment,
}

// An approval has the time when its exceptions expire, and a rejection has the approver's note.
pub type Action = approve(Moment) | reject(Reason) | withdraw | revoke

pub data Decision { action: Action, by: Text, at: Moment }

// Its decisions are oldest first.
pub data ExceptionRequest { terms: Terms, decisions: List<Decision> = [] }

pub type Status = pending | lapsed | approved | rejected | withdrawn | revoked
pub Status is Json

// A lapse isn't stored, so no job has to run when a request expires.
pub fn ExceptionRequest.status(self, now: Moment) -> Status {
  last = @decisions.last() else return if now < @terms.expires_at { :pending } else { :lapsed }
  match last.action {
    :approve(_) => :approved
    :reject(_) => :rejected
    :withdraw => :withdrawn
    :revoke => :revoked
  }
}

pub fn ExceptionRequest.decided(self, decision: Decision) -> ExceptionRequest {
  spec is_pending = @decisions.is_empty() and decision.at < @terms.expires_at
  claim succeeds == match decision.action {
    :approve(expires_at) => is_pending and expires_at <= @terms.expires_at
    :reject(_) | :withdraw => is_pending
    :revoke => @decisions.last()?.action is some(:approve(_))
  }

  claim if succeeds {
    result.terms == @terms and result.decisions == @decisions + [decision]
  }

  status = @status(decision.at)
  if decision.action is :revoke {
    if status is not :approved {
      fail error.conflict("the request is {status}", code: "not_approved")
    }
  } else if status is not :pending {
    fail error.conflict("the request is {status}", code: "not_pending")
  }

  if decision.action is :approve(expires_at) {
    error.check(
      expires_at <= @terms.expires_at,
      "expires_at is later than was asked",
      code: "bad_expiry",
    )
  }

  ExceptionRequest { ..self, decisions: @decisions + [decision] }
}

// What an approval did about one finding.
pub type Outcome = moved | closed | risk_changed | already_excepted | granted
pub Outcome is Json

// One of a request's findings. `asked` is its risk when the request was made.
pub data Held { asked: Risk, outcome: Outcome? = none }
