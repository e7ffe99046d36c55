const high = Sighting { severity: :high, installed: "1.0", fixed_in: "1.1" }
const low = Sighting { ..high, severity: :low }

test "the harder of two copies to fix stands for both, whichever comes first" {
  sightings = [
    Sighting { ..high, installed: "1.0.1", fixed_in: none },
    Sighting { ..high, fixed_in: none },
    low,
    Sighting { ..high, installed: "1.0.1" },
    high,
    Sighting { ..high, fixed_in: "1.10" },
    Sighting { ..low, fixed_in: "2.0" },
  ]

  for i, a in sightings {
    for j, b in sightings {
      severity = if a.severity is :high { a.severity } else { b.severity }
      newer_copy: Version? = if i + j == 1 { "1.0.1" } else { none }
      expect combined([a, b]) == Sighting { ..sightings[max(i, j)], severity, newer_copy }
    }
  }
}

test "a fix doesn't count if a copy that already has that version is still flawed" {
  (oldest, stuck) =
    (Sighting { ..high, fixed_in: none }, Sighting { ..low, installed: "1.1", fixed_in: none })
  expect combined([oldest, high, stuck]) == Sighting { ..stuck, severity: :high }
}
