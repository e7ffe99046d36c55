import ./finding { Sighting }

const seen = Moment.epoch()
const high = Finding(seen, Sighting { severity: :high, installed: "1.0", fixed_in: none })

test "a finding is overdue from just after its deadline, until it closes" {
  deadline = seen + 24h * 14
  expect of(high, :internet, risk.default_policy, deadline) == Standing { deadline, status: :open }
  expect of(high, :internet, risk.default_policy, deadline + 1us).status is :overdue
  expect of(high.checked(seen + 1s), :internet, risk.default_policy, deadline + 1us).status
    is :closed
}
