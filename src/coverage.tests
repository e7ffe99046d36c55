import bytes
import ./days { on_day }
import ./names { Vulnerability }

test "an earlier release's scan of all packages is kept, as no known scanner's" {
  packages = Map.of_pairs([(PackageName("ssl"), on_day(7))])
  all_at: Moment? = each(none, on_day(5))
  var row = List<u8>()
  bytes.write_row(ChunkV1 { all_at, packages }, edit row)
  chunk = bytes.read_row<Chunk>(row) else panic("an old row can be read")
  expect chunk.newest_covering("zip", []) == all_at
  expect chunk.newest_covering("zip", [Scanner(1), scanners.unrecorded]) == all_at
  expect chunk.newest_covering("zip", [Scanner(1)]) is none
  expect chunk.newest_covering("ssl", [Scanner(1)]) == on_day(7)
}

const web = MachineName("web")

type Few = Int where 0 <= it < 3
type Day = Int where 0 <= it < 12
type Package = Int where 0 <= it < 6

// `room` is how many other packages it may save again.
data Drawn { by: Few, day: Day, all_packages: Bool, packages: List<Package>, room: Few }

fn add_drawn(edit chunks: Coverage, drawn: Drawn, at: Moment) {
  packages = Set.of(drawn.packages).keys().map(number => PackageName("p{number}"))
  scanned = MachineScan { name: web, all_packages: drawn.all_packages, packages, problems: [] }
  add(edit chunks, at, Scanner(drawn.by), scanned, drawn.room * (2 + entry_bytes))
}

test "the chunks give the newest scans, and each scan saves little more than it lists" (
  scans: List<Drawn>,
) {
  var chunks: Coverage = store.Table()
  for drawn in scans {
    before = copy chunks
    add_drawn(edit chunks, drawn, on_day(drawn.day))
    written = chunks.all().to_list().filter(((key, chunk)) => before.get(key) != chunk)
    expect written.size <= 1
    for (_, chunk) in written {
      expect chunk.packages.size <= Set.of(drawn.packages).size + drawn.room
    }
  }

  for number in 0..6 {
    for by in 0..3 {
      covering = scans.filter(drawn => {
        drawn.packages.has(Package(number)) or (drawn.all_packages and drawn.by == by)
      })

      key: FindingKey = (web, "p{number}", Vulnerability("CVE-1"))
      expect find_last_checked(chunks, key, [Scanner(by)])
        == covering.map(drawn => on_day(drawn.day)).max()
    }
  }
}

test "however many nights pass, there's at most a chunk for each package, and one more" (
  scans: List<Drawn>,
) {
  var chunks: Coverage = store.Table()
  for night, drawn in scans + scans + scans { add_drawn(edit chunks, drawn, on_day(night)) }

  expect chunks.size() <= Set.of(scans.flat_map(drawn => drawn.packages)).size + 1
}
