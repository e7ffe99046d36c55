// A report is a repeat just if there's a receipt under the id that `choose` gives it.
//
// A report is known by what it says, whoever sends it and however it's laid out, so its usual id is
// the hash of its Scan. Ids were given out before a Sighting had a `newer_copy`, and they can't
// change (rule 14), so the hash leaves that out. Two reports may therefore share a usual id, though
// one has a newer copy that the finding's fix depends on (rule 17). The first to arrive keeps that
// id, and its receipt records its newer copies. One that adds other copies gets a second id.
import codec
import json
import sha256
import ./scan { Scan }
import ./state { State }

// Stands for all that a report's usual id leaves out.
pub type NewerCopies = distinct Text

const no_newer_copies = NewerCopies("")

pub fn usual(scan: Scan) -> Text { hash(json.encode(scan)) }

pub fn newer_copies(scan: Scan) -> NewerCopies {
  newer =
    scan.machines.flat_map(machine => machine.problems.map(problem => problem.sighting.newer_copy))
  if newer.all(version => version is none) { return no_newer_copies }
  NewerCopies(hash(json.encode(newer)))
}

fn second(scan: Scan) -> Text { hash("{usual(scan)} {Text(newer_copies(scan))}") }

// The caller works out `usual_id`, so that other writers needn't wait for that.
pub fn choose(state: State, scan: Scan, usual_id: Str) -> Text {
  claim result == usual_id or result == second(scan)

  first = state.reports.get(usual_id) else return usual_id

  // An earlier release didn't record the copies, so its receipt may be for this very report.
  recorded = first.newer_copies else return usual_id

  sent = newer_copies(scan)
  adds_nothing = sent == no_newer_copies or sent == recorded
  if adds_nothing { usual_id } else { second(scan) }
}

fn hash(text: Str) -> Text { codec.hex(sha256.sha256(text)) }
