import bytes
import ./days { on_day }

const period = risk.day * 30
const high = Sighting { severity: :high, installed: "1.0", fixed_in: "1.1" }
const low = Sighting { ..high, severity: :low }

// First seen on day 10, and closed on day 20.
fn closed() -> Finding { Finding(on_day(10), high).checked(on_day(20)) }

test "only a later scan closes a finding" {
  found = Finding(on_day(10), high)
  expect found.checked(on_day(9)).is_open() and found.checked(on_day(10)).is_open()
  expect closed().checked(on_day(25)).closed_at == on_day(20)
}

test "a return keeps its age up to the last instant of the period" {
  in_time = closed().seen(on_day(50), high, period)
  expect in_time.is_open() and in_time.first_seen == on_day(10) and in_time.returns == 1
  expect closed().seen(on_day(50) + 1us, high, period).first_seen == on_day(50) + 1us
}

test "of two scans at one instant, the one that sees the flaw wins" {
  expect closed().seen(on_day(20), high, period).is_open()
}

test "a late report doesn't reopen a finding or undo a change of severity" {
  expect closed().seen(on_day(15), high, period).closed_at == on_day(20)
  expect Finding(on_day(10), high).seen(on_day(9), low, period).latest == high
}

test "a late report makes a finding older, unless it may have been away too long between" {
  expect Finding(on_day(40), high).seen(on_day(10), high, period).first_seen == on_day(10)
  expect Finding(on_day(40), high).seen(on_day(9), high, period).first_seen == on_day(40)
}

test "a late report of a return in time brings back the original age" {
  restarted = closed().seen(on_day(52), high, period)
  expect restarted.seen(on_day(51), high, period).first_seen == on_day(51)
  expect restarted.seen(on_day(50), high, period).first_seen == on_day(10)
}

test "late reports that fill the gaps bring back the age from before two restarts" {
  twice =
    closed().seen(on_day(60), high, period).checked(on_day(61)).seen(on_day(100), high, period)
  expect twice.first_seen == on_day(100)
  expect twice.seen(on_day(80), high, period).first_seen == on_day(60)
  expect twice.seen(on_day(40), high, period).first_seen == on_day(100)
  expect twice.seen(on_day(40), high, period).seen(on_day(80), high, period).first_seen
    == on_day(10)
}

test "a long archive takes up one spell until it joins the age, and then none" {
  var found = Finding(on_day(200), high)
  for day in 0..170 { found = found.seen(on_day(day), high, period) }
  expect found.earlier == [Spell { first_seen: on_day(0), until: on_day(169) }]
  expect found.seen(on_day(170), high, period)
    == Finding { latest: high, first_seen: on_day(0), last_seen: on_day(200) }
}

test "a finding that the first release saved keeps all that it knew" {
  saved = FindingV1 {
    latest: high,
    first_seen: on_day(52),
    last_seen: on_day(53),
    closed_at: on_day(54),
    returns: 1,
    earlier: SpellV1 { first_seen: on_day(10), closed_at: on_day(20) },
  }

  var row = List<u8>()
  bytes.write_row(saved, edit row)
  expect bytes.read_row<Finding>(row)
    == closed().seen(on_day(52), high, period).seen(on_day(53), high, period).checked(on_day(54))
}
