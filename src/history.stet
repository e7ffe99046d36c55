// What has happened to each finding. A scan that only sees the same flaw again adds nothing.
import json { Json }
import server/store
import ./finding { Finding }
import ./risk { Severity }

pub data Opened { severity: Severity }
pub data Rerated { from: Severity, to: Severity }
pub data Returned { kept_age: Bool }
pub data Backdated { first_seen: Moment }

// A grant from a request is saved without its reason, which is filled in when it's shown.
pub data Granted { reason: Text?, expires_at: Moment, request: Text? = none }

pub type Change =
  | opened(Opened)
  | severity_changed(Rerated)
  | closed
  | returned(Returned)
  | backdated(Backdated)
  | exception_granted(Granted)
  | exception_revoked

pub Change is Json { tag = :member("type") }

// Who caused a change, and in which report if a scanner did.
pub data Source { by: Text, report: Text? = none }

// `at` is when the scan was made, or when the approver decided.
pub data Event { at: Moment, source: Source, change: Change }

// By a finding's id, and then in the order in which they were recorded.
pub type Events = store.Table<(Text, Int), Event>

// No event that was there before has been changed or removed.
pub spec fn extends(events: Events, before: Events) -> Bool {
  every key: (Text, Int) {
    before.row(key) is none or events.row(key) == before.row(key)
  }
}

pub fn add(edit events: Events, finding_id: Str, take event: Event) {
  events.insert((finding_id, events.count_under(finding_id)), event)
}

// What one step of a report did to a finding.
pub fn changes(before: Finding?, after: Finding) -> List<Change> {
  known = before else return [:opened(Opened { severity: after.latest.severity })]
  var found = List<Change>()
  if known.is_open() and not after.is_open() { found.push(:closed) }
  if after.is_open() and not known.is_open() {
    found.push(:returned(Returned { kept_age: after.first_seen == known.first_seen }))
  }

  if after.first_seen < known.first_seen {
    found.push(:backdated(Backdated { first_seen: after.first_seen }))
  }

  if after.latest.severity != known.latest.severity {
    found.push(:severity_changed(Rerated {
      from: known.latest.severity,
      to: after.latest.severity,
    }))
  }

  found
}
