fn expect_rising(rising: [Version]) {
  for i, a in rising {
    for j, b in rising { expect is_before(a, b) == (i < j) }
  }
}

test "numbers compare as numbers, however long" {
  expect_rising(["1.2", "1.09", "1.10", "v1.11", "1.11.1", "2", "99999999999999999999999", "1:0.1"])
}

test "Debian and RPM versions" {
  expect_rising(["1.2~rc1-1", "1.2-1", "1.2-1+deb11u2", "1.2-1+deb11u10", "1.2-3", "1.2.1-1"])
  expect_rising(["3.0.2-0ubuntu1", "3.0.2-0ubuntu1.9", "3.0.2-0ubuntu1.10", "3.0.2-1"])
  expect_rising(["1:1.1.1k-9.el8", "1:1.1.1k-9.el8_7", "1:1.1.1k-12.el8", "2:1.0"])
}

test "a letter comes after a release, and a prerelease before it" {
  expect_rising(["1.1.1", "1.1.1-5", "1.1.1k", "1.1.1w", "1.1.2"])
  expect_rising(["9.3", "9.3p1", "9.3p2", "9.4"])
  expect_rising(["1.9.9", "2.0.0-alpha.1", "2.0.0-beta.2", "2.0.0-RC.1", "2.0.0rc2", "2.0.0"])
}

// Takes a version's parts, each with its choices in rising order, and tries every combination.
fn expect_scheme(parts: [List<Str>]) {
  var rising: List<Text> = [""]
  for choices in parts {
    rising = rising.flat_map(start => choices.map(choice => "{start}{choice}"))
  }

  for at in 1..rising.size {
    expect later(rising[at - 1], rising[at]) == rising[at]
    expect later(rising[at], rising[at - 1]) == rising[at]
  }
}

// `dpkg --compare-versions` agrees with this order.
test "every usual form of Debian version" {
  expect_scheme([
    ["", "1:"],
    ["17", "17.0.1", "17.9", "17.10"],
    ["~35", "~a7", "~b3", "~git20260101", "~rc1", "", "a", "p1", "+35", "+dfsg", "+dfsg+~3.5"],
    ["-0", "-9", "-10"],
    ["~bpo12+1", "~deb12u1", "", "build1", "ubuntu1", "ubuntu1.1", "+b1", "+deb12u1", ".1"],
  ])
}

test "every usual form of RPM version" {
  expect_scheme([
    ["", "1:"],
    ["4.9", "4.9.1", "4.10"],
    ["~b2", "~rc1", "", "a", "p1"],
    ["-0.1.b2", "-0.2.rc1", "-9", "-9.5.1", "-10"],
    [".el8", ".el8_9", ".el8_9.1", ".el8_10", ".el9"],
  ])
}

test "every usual form of semantic version" {
  words = ["alpha", "beta", "canary", "dev", "ea", "next", "nightly", "pre", "preview", "rc"]
  prereleases = words.flat_map(word => ["-{word}", "-{word}.9", "-{word}.10"])
  expect_scheme([
    ["1.9.0", "1.9.1", "1.10.0"],
    prereleases.map(text => text[..]) + [""],
    ["", "+5"],
  ])
}

test "every usual form of Python version" {
  expect_scheme([
    ["3.9", "3.9.1", "3.10"],
    [".dev1", "a1", "a10", "b1.dev1", "b1", "b2", "rc1", "", ".post1"],
  ])
}

test "every usual form of Maven version" {
  releases: List<Str> = ["9.0.0", "9.0.1", "11.0.0"]
  expect_scheme([releases, ["-alpha1", "-beta1", "-M9", "-M21", "-RC1", "-SNAPSHOT", "", "-SP1"]])
  expect_scheme([releases, [".Alpha1", ".Beta1", ".CR1", ".Final", ".SP1"]])
  expect_scheme([releases, [".M1", ".RC1", ".RELEASE"]])
}

test "a letter and a number that begin a patch come after the release" {
  expect_scheme([["1.2.3", "1.2.4"], ["", "-r0", "-r1"]])
  expect_scheme([["9.16.1", "9.16.2"], ["", "-P1", "-P2"]])
  expect_scheme([["15.7(3)M", "15.8(3)M"], ["", "8", "10"]])
}

type Piece = Int where 0 <= it < 12

fn version_of(pieces: [Piece]) -> Version {
  "1"
    + pieces.first_items(20)
      .map(at => ["0", "1", "9", ".", "-", "~", ":", "a", "dev", "rc", "+", " é"][at])
      .join("")
}

test "any versions have one order" (x: List<Piece>, y: List<Piece>, z: List<Piece>) {
  (a, b, c) = (version_of(x), version_of(y), version_of(z))
  expect later(a, b) == later(b, a)
  expect later(later(a, b), c) == later(a, later(b, c))
}
