fn expect_rising(rising: [Version]) {
  for i, a in rising {
    for j, b in rising { expect is_before(a, b) == (i < j) }
  }
}

test "numbers compare as numbers, however long" {
  expect_rising(["1.2", "1.09", "1.10", "v1.11", "1.11.1", "2", "99999999999999999999999", "1:0.1"])
}

test "Debian and RPM versions" {
  expect_rising(["1.2~rc1-1", "1.2-1", "1.2-1+deb11u2", "1.2-1+deb11u10", "1.2-3", "1.2.1-1"])
  expect_rising(["3.0.2-0ubuntu1", "3.0.2-0ubuntu1.9", "3.0.2-0ubuntu1.10", "3.0.2-1"])
  expect_rising(["1:1.1.1k-9.el8", "1:1.1.1k-9.el8_7", "1:1.1.1k-12.el8", "2:1.0"])
}

test "a letter comes after a release, and a prerelease before it" {
  expect_rising(["1.1.1", "1.1.1-5", "1.1.1k", "1.1.1w", "1.1.2"])
  expect_rising(["9.3", "9.3p1", "9.3p2", "9.4"])
  expect_rising(["1.9.9", "2.0.0-alpha.1", "2.0.0-beta.2", "2.0.0-RC.1", "2.0.0rc2", "2.0.0"])
}

type Piece = Int where 0 <= it < 11

fn version_of(pieces: [Piece]) -> Version {
  "1"
    + pieces.first_items(20)
      .map(at => ["0", "1", "9", ".", "-", "~", ":", "a", "rc", "+", " é"][at])
      .join("")
}

test "any versions have one order" (x: List<Piece>, y: List<Piece>, z: List<Piece>) {
  (a, b, c) = (version_of(x), version_of(y), version_of(z))
  expect later(a, b) == later(b, a)
  expect later(later(a, b), c) == later(a, later(b, c))
}
