// An owner's request for exceptions to many findings, and what has been decided about it.
import error
import json { Json }
import ./names { Name, PackageName, Vulnerability }
import ./risk { Risk }
import ./standing { Reason }

// What was asked. It never changes.
pub data Terms {
  owner: Name,
  package: PackageName?,
  vulnerability: Vulnerability?,
  reason: Reason,
  requested_at: Moment,
  expires_at: Moment,
}

// A rejection has the approver's note.
pub type Action = reject(Reason) | withdraw

pub data Decision { action: Action, by: Text, at: Moment }

// Its decisions are oldest first.
pub data ExceptionRequest { terms: Terms, decisions: List<Decision> = [] }

pub type Status = pending | lapsed | rejected | withdrawn
pub Status is Json

// A lapse isn't stored, so no job has to run when a request expires.
pub fn ExceptionRequest.status(self, now: Moment) -> Status {
  last = @decisions.last() else return if now < @terms.expires_at { :pending } else { :lapsed }
  match last.action {
    :reject(_) => :rejected
    :withdraw => :withdrawn
  }
}

pub fn ExceptionRequest.decided(self, decision: Decision) -> ExceptionRequest {
  status = @status(decision.at)
  if status is not :pending {
    fail error.conflict("the request is {status}", code: "not_pending")
  }

  ExceptionRequest { ..self, decisions: @decisions + [decision] }
}

// One of a request's findings. `asked` is its risk when the request was made.
pub data Held { asked: Risk }
