// Proves that a reply about one machine or one finding doesn't depend on anyone else's data.
// Nothing calls this code. A proof can't compare two walks of a table, so the lists have claims of
// their own about what's in them, and access.tests compares their whole replies.
import error
import ./access { Viewer }
import ./finding { Finding }
import ./findings { FindingView }
import ./names { MachineName }
import ./state { FindingKey, Machine, State }

// The states may differ in any way at all, apart from the policy, the viewer's own machines, and
// the reasons for those machines' exceptions.
spec fn look_alike(a: State, b: State, viewer: Viewer) -> Bool {
  a.policy == b.policy
    and (every name: MachineName {
      if viewer.may_know_of(a, name) or viewer.may_know_of(b, name) {
        a.machines.row(name) == b.machines.row(name)
      }
    })
    and every key: FindingKey {
      if viewer.may_know_of(a, key.0) {
        a.findings.row(key) == b.findings.row(key)
          and a.exceptions.row(key) == b.exceptions.row(key)
          and (a.exceptions.row(key)?.grounds is not some(:request(id))
            or a.requests.row(id)?.terms.reason == b.requests.row(id)?.terms.reason)
      }
    }
}

// A refusal can give a secret away too, so those are compared as well.
type Outcome<T> = replied(T) | refused(error.Error)

fn outcome<T>(reply: fn() -> T fails error.Error) -> Outcome<T> {
  :replied(reply() catch refusal { return :refused(refusal) })
}

pub fn machine_hides_others(
  a: State,
  b: State,
  viewer: Viewer,
  name: MachineName,
) -> ProofOnly<Bool> fails nothing {
  claim result

  first = outcome(() => access.machine(a, viewer, name))
  second = outcome(() => access.machine(b, viewer, name))
  proof_only(if look_alike(a, b, viewer) { identical(first, second) })
}

pub fn finding_hides_others(
  a: State,
  b: State,
  viewer: Viewer,
  id: Str,
  now: Moment,
) -> ProofOnly<Bool> fails nothing {
  claim result

  first = outcome(() => findings.show_to(a, viewer, id, now))
  second = outcome(() => findings.show_to(b, viewer, id, now))
  proof_only(if look_alike(a, b, viewer) { identical(first, second) })
}
