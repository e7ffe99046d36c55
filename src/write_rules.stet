// The rules that every change to the stored data has to pass, which `State.rules` runs. The numbers
// are those of NOTES.md. A rule with `keeps_rule` is also proved of every route.
import server/saved_state { Tx }
import ./access
import ./coverage
import ./exception_request { Decision, Status }
import ./quota
import ./standing
import ./state { State, held_key, unknown_machine }

// What only an admin may change.
pub inline fn for_admins(before: State, after: State, edit tx: Tx) {
  State { policy, keys, machines, .. } = after

  is_admin = access.allows(tx.role, :administer)

  // Rules 2, 4 and 5 go by the policy's periods.
  tx.guard_rule("only an admin sets the policy", is_admin or policy == before.policy)

  // Rules 5, 7 and 8 go by a key's role and name.
  admin_keys = keys.all_changes(before.keys, (_, _, _) => is_admin)
  tx.guard_rule("only an admin issues or revokes a key", admin_keys)

  // Rules 4 and 7 go by these. A report may add a machine, but can't describe it.
  admin_machines = machines.all_changes(before.machines, (_, was, now) => {
    is_admin or (was is none and now == some(unknown_machine))
  })

  tx.guard_rule("only an admin sets a machine's owner or exposure", admin_machines)
}

// What only a new report may change, and what nothing may.
pub inline fn for_reports(before: State, after: State, edit tx: Tx) {
  State { scanners: numbers, coverage: chunks, findings, unrated: runs, events, reports, .. } =
    after

  is_new_report = access.allows(tx.role, :submit_reports) and reports.size() > before.reports.size()

  // Rule 3. A repeat adds no receipt.
  by_report = findings.all_changes(before.findings, (_, _, _) => is_new_report)
    and chunks.all_changes(before.coverage, (_, _, _) => is_new_report)
    and runs.all_changes(before.unrated, (_, _, _) => is_new_report)
  tx.guard_rule("only a scanner's new report changes findings", by_report)

  // Rule 8. A finding knows its scanners by their numbers.
  numbered = numbers.all_changes(before.scanners, (_, was, _) => is_new_report and was is none)
  tx.guard_rule("a scanner is numbered by a new report, for good", numbered)

  // Rules 3 and 14. A report is known to be a repeat by its receipt.
  is_fixed = events.all_old_rows(before.events, _ => false)
    and reports.all_old_rows(before.reports, _ => false)
  kept_history = tx.keeps_rule("history and receipts are never rewritten", is_fixed)
  proved require kept_history
}

// How a report may change a finding.
pub inline fn for_findings(before: State, after: State, edit tx: Tx) {
  State { policy, coverage: chunks, findings, .. } = after

  // Rules 1 and 8. A Finding's own type says that it closed after its last sighting.
  closed_by_scan = findings.all_changes(before.findings, (key, was, now) => {
    found = now else return false
    found.closed_at is none
      or found.closed_at == was?.closed_at
      or coverage.find_last_checked(chunks, key, found.reporters) == found.closed_at
  })

  kept_closing = tx.keeps_rule("a finding ends only by a later scan of its place", closed_by_scan)
  proved require kept_closing

  // Rules 1 and 15.
  closed_unseen = findings.all_changes(before.findings, (key, was, now) => {
    closed = now?.closed_at else return true
    was?.closed_at == closed or after.unrated_at(key) is not some(seen) or seen < closed
  })

  kept_open = tx.keeps_rule("a finding doesn't end while its flaw is seen unrated", closed_unseen)
  proved require kept_open

  // Rule 2.
  keeps_age = findings.all_changes(before.findings, (_, was, now) => {
    (some(known), some(found)) = (was, now) else return true
    found.first_seen <= known.first_seen
      or (known.closed_at is some(closed) and found.first_seen - closed > policy.return_period())
  })

  kept_ages =
    tx.keeps_rule("a finding keeps its age unless it was gone for the whole period", keeps_age)
  proved require kept_ages
}

// How an exception may change, directly or by a request.
pub inline fn for_exceptions(before: State, after: State, edit tx: Tx) {
  State { policy, exceptions, requests, .. } = after

  // Rule 5.
  approved = exceptions.all_changes(before.exceptions, (_, _, now) => {
    access.allows(tx.role, :grant_exceptions)
      and (now is not some(granted)
        or standing.is_allowed_expiry(granted.expires_at, policy, tx.now))
  })

  tx.guard_rule("only an approver changes an exception, and it expires in time", approved)

  // Rules 10 and 11.
  as_asked = exceptions.all_changes(before.exceptions, (key, _, now) => {
    granted = now else return true
    id = granted.request() else return true
    status_of(before, id, tx.now) == :pending
      and status_of(after, id, tx.now) == :approved
      and before.held.get(held_key(id, key)) is some(one)
      and granted.accepted.is_no_worse_than(one.asked)
  })

  tx.guard_rule("a request grants only at its approval, and only what it asked for", as_asked)

  // Rules 11 and 12.
  only_its_own = requests.all_changes(before.requests, (id, _, _) => {
    status = status_of(after, id, tx.now)
    exceptions.all_changes(before.exceptions, (_, was, now) => match now {
      some(granted) => granted.grounds == :request(id)
      none => status == :revoked and was?.grounds == some(:request(id))
    })
  })

  tx.guard_rule("a request grants or revokes only its own exceptions", only_its_own)
}

// How a request for exceptions is made and decided.
pub inline fn for_requests(before: State, after: State, edit tx: Tx) {
  State { requests, held, .. } = after

  // Rules 10 and 16 go by a request's terms and its owner.
  by_asker = requests.all_changes(before.requests, (_, was, now) => {
    asked = now else return false
    known =
      was else return asked.decisions.is_empty() and access.is_asker(tx.role, tx.user_id, asked)
    asked.terms == known.terms
  })

  tx.guard_rule("only its owner makes a request, and its terms never change", by_asker)

  // Rule 16.
  within_quota = requests.all_changes(before.requests, (_, was, now) => {
    (none, some(asked)) = (was, now) else return true
    quota.used_by(after, asked.terms.owner, asked.terms.requested_at).is_allowed()
  })

  tx.guard_rule("no owner's requests pass the limits for 24 hours", within_quota)

  // Rule 11.
  in_turn = requests.all_changes(before.requests, (_, was, now) => {
    (some(known), some(asked)) = (was, now) else return true
    last = asked.decisions.last() else return false
    may_decide = if last.action is :withdraw {
      access.is_asker(tx.role, tx.user_id, known)
    } else {
      access.allows(tx.role, :grant_exceptions)
    }

    decision = Decision { action: last.action, by: tx.user_id, at: tx.now }
    may_decide and asked == (known.decided(decision) catch _ { return false })
  })

  tx.guard_rule("a request gains one decision at a time, from someone who may make it", in_turn)

  // Rule 10.
  held_from_start = held.all_changes(before.held, ((id, _, _, _), was, now) => {
    known = was else return requests.has(id) and not before.requests.has(id)
    now?.asked == known.asked
  })

  tx.guard_rule("a request's findings and their risks are set when it's made", held_from_start)
}

fn status_of(state: State, request: Str, now: Moment) -> Status? {
  state.requests.read(request, asked => asked.status(now))
}
