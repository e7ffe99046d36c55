// Each finding lists the scanners that have reported it. It has their numbers and not their names,
// which would be saved again with every finding of every report.
import server/store

pub type Scanner = distinct Int

// Stands for whoever sent a machine's last scan of all packages before scanners were recorded.
pub const unrecorded = Scanner(0)

// Who sent a report.
pub data Sender { id: Text, number: Scanner }

// By the id that a scanner signs in with, which is the same for every key with its name.
pub type Numbers = store.Table<Text, Scanner>

// No two scanners share a number.
pub spec fn are_distinct(numbers: Numbers) -> Bool {
  every id: Text {
    if numbers.row(id) is some(number) {
      1 <= Int(number) <= numbers.size()
        and every other: Text { other == id or numbers.row(other) != number }
    }
  }
}

pub fn number_of(edit numbers: Numbers, id: Str) -> Scanner {
  claim numbers.row(id) == result
  claim if are_distinct(old numbers) { are_distinct(numbers) }

  if numbers.get(id) is some(known) { return known }
  number = Scanner(numbers.size() + 1)
  numbers.insert(id, number)
  number
}
