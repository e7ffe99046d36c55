import bytes
import ./sightings { Sighting }

const seen = Moment.epoch()
const high = Finding(seen, Sighting { severity: :high, installed: "1.0", fixed_in: none })

fn status(found: Finding, exception: Exception?, now: Moment) -> Status {
  of(found, :internet, exception, risk.default_policy, now).status
}

test "a finding is overdue from just after its deadline, until it closes" {
  deadline = seen + 24h * 14
  expect of(high, :internet, none, risk.default_policy, deadline)
    == Standing { deadline, status: :open }
  expect status(high, none, deadline + 1us) is :overdue
  expect status(high.checked(seen + 1s), none, deadline + 1us) is :closed
}

test "an exception ends at the instant that it expires" {
  expires_at = seen + 24h * 20
  granted = Exception {
    approver: "val",
    grounds: :direct("later"),
    granted_at: seen,
    expires_at,
    accepted: high.risk(:internet),
  }

  expect status(high, granted, expires_at - 1us) is :excepted
  expect status(high, granted, expires_at) is :overdue
}

test "an exception expires in the future, and within the policy's limit" {
  allowed = [0s, 1us, 24h * 90, 24h * 90 + 1us].map(
    length => is_allowed_expiry(seen + length, risk.default_policy, seen)
  )
  expect allowed == [false, true, true, false]
}

test "an exception that an earlier release saved is a direct one" {
  (approver, expires_at, accepted) = ("val", seen + 24h, high.risk(:internal))
  var row = List<u8>()
  bytes.write_row(
    ExceptionV1 { approver, reason: "later", granted_at: seen, expires_at, accepted },
    edit row,
  )
  expect bytes.read_row<Exception>(row)
    == Exception { approver, grounds: :direct("later"), granted_at: seen, expires_at, accepted }
}
