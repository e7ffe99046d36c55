// An owner's request for exceptions to many findings, and what has been decided about it.
import json { Json }
import ./names { Name, PackageName, Vulnerability }
import ./risk { Risk }
import ./standing { Reason }

// What was asked. It never changes.
pub data Terms {
  owner: Name,
  package: PackageName?,
  vulnerability: Vulnerability?,
  reason: Reason,
  requested_at: Moment,
  expires_at: Moment,
}

pub data ExceptionRequest { terms: Terms }

pub type Status = pending | lapsed
pub Status is Json

// A lapse isn't stored, so no job has to run when a request expires.
pub fn ExceptionRequest.status(self, now: Moment) -> Status {
  if now < @terms.expires_at { :pending } else { :lapsed }
}

// One of a request's findings. `asked` is its risk when the request was made.
pub data Held { asked: Risk }
