// Reports that arrive on top of data from before scanners were recorded.
import server/store
import ./days { on_day }
import ./drawn_reports { Day, Drawn, Line, Three, Two, key_of, receive_all }
import ./scanners
import ./state { State }

// Scans all of a machine's packages. It finds the flaw in p0, or else lists only p1.
fn whole(by: Three, day: Day, is_flawed: Bool, machine: Two = 0) -> Drawn {
  line = if is_flawed {
    Line { machine, package: 0, all_packages: true, flaws: [(0, :high)] }
  } else {
    Line { machine, package: 1, all_packages: true, flaws: [] }
  }

  Drawn { by, day, lines: (line, none) }
}

// What these reports would have left before scanners were recorded, if none closed another's
// finding.
fn saved_without_scanners(reports: [Drawn]) -> State {
  var state = State {}
  receive_all(edit state, reports)
  state.scanners = store.Table()
  for key in state.findings.all().keys() {
    _ = state.findings.update(key, found => found.reporters.clear())
  }

  for machine in state.coverage.all().keys() {
    _ = state.coverage.update(machine, covered => {
      all_at = covered.all_by.values().max() else return
      covered.all_by = Map.of_pairs([(scanners.unrecorded, all_at)])
      covered.packages.retain((_, at) => at > all_at)
    })
  }

  state
}

fn closing(state: State) -> Moment? {
  (state.findings.get(key_of(0, 0, 0)) else panic("the flaw was reported")).closed_at
}

test "any scanner closes an old finding, until it's next reported" {
  var state = saved_without_scanners([whole(0, 2, true)])
  receive_all(edit state, [whole(1, 3, false)])
  expect closing(state) == on_day(3)

  state = saved_without_scanners([whole(0, 2, true)])
  receive_all(edit state, [whole(0, each(1, 3), true), whole(1, 4, false)])
  expect closing(state) is none
  receive_all(edit state, [whole(0, 5, false)])
  expect closing(state) == on_day(5)
}

test "an old scan of all packages closes only its own scanner's late sighting" {
  var state = saved_without_scanners([whole(0, 5, false), whole(1, 6, false, machine: 1)])
  receive_all(edit state, [whole(1, 3, true)])
  expect closing(state) is none
  receive_all(edit state, [whole(0, 2, true)])
  expect closing(state) == on_day(5)
}

test "an old scan that either of two scanners may have sent closes no late sighting" {
  var state = saved_without_scanners([whole(0, 5, false), whole(1, 5, false, machine: 1)])
  receive_all(edit state, [whole(each(0, 1), 3, true)])
  expect closing(state) is none
}

test "with one scanner, it makes no difference which reports came before the upgrade" (
  earlier: List<Drawn>,
  later: List<Drawn>,
) {
  first = earlier.map(drawn => Drawn { ..drawn, by: 0 })
  second = later.map(drawn => Drawn { ..drawn, by: 0 })
  var upgraded = saved_without_scanners(first), fresh = State {}
  receive_all(edit upgraded, second)
  receive_all(edit fresh, first + second)
  expect upgraded.events.all().to_list() == fresh.events.all().to_list()
  expect upgraded.reports.all().to_list() == fresh.reports.all().to_list()
}
