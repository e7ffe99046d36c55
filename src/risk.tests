test "each severity and exposure has its own deadline" {
  seen = Moment.epoch()
  days = Exposure.all.map(exposure => {
    Severity.all.map(
      severity => (default_policy.deadline(seen, Risk { severity, exposure }) - seen) / 24h
    )
  })

  expect days == [[365, 90, 60, 30], [180, 60, 30, 14], [90, 30, 14, 7]]
}
