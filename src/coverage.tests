import bytes

fn on_day(number: Int) -> Moment { Moment.epoch() + 24h * number }

test "an earlier release's scan of all packages is kept, as no known scanner's" {
  packages = Map.of_pairs([(PackageName("ssl"), on_day(7))])
  all_at: Moment? = each(none, on_day(5))
  var row = List<u8>()
  bytes.write_row(CoverageV1 { all_at, packages }, edit row)
  covered = bytes.read_row<Coverage>(row) else panic("an old row can be read")
  expect covered.checked_at("zip", []) == all_at
  expect covered.checked_at("zip", [Scanner(1), scanners.unrecorded]) == all_at
  expect covered.checked_at("zip", [Scanner(1)]) is none
  expect covered.checked_at("ssl", [Scanner(1)]) == on_day(7)
}
