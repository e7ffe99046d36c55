// The stored data, and the rules that every change to it has to pass.
import codec
import error
import json { Json }
import sha256
import server/saved_state { Tx }
import server/store
import ./access { KeyRole }
import ./coverage
import ./exception_request { Decision, ExceptionRequest, Held }
import ./finding { Finding }
import ./history
import ./names { MachineName, Name, PackageName, Vulnerability }
import ./quota
import ./report_id { NewerCopies }
import ./risk { Exposure, Policy }
import ./scanners
import ./standing { Exception, Reason, Standing }
import ./unrated { Unrated }

pub data Machine { owner: Name?, exposure: Exposure }

// Until an admin describes a machine that a report names, it gets the shortest deadlines.
pub const unknown_machine = Machine { owner: none, exposure: :internet }

pub data AccessKey { name: Name, role: KeyRole, hash: Text }
pub data KeyIndexes { hash: store.Index<Text> }

pub KeyIndexes is store.Indexes<Text, AccessKey> {
  fn add_keys(edit self, _id: Text, key: AccessKey) { @hash.add_unique(key.hash) }
}

// The installed version isn't part of the key, so an update that leaves the flaw leaves its age.
pub type FindingKey = (MachineName, PackageName, Vulnerability)

// The finding's name in URLs. Only a package can have a space, so each key hashes a different text.
pub fn finding_id(key: FindingKey) -> Text {
  (machine, package, vulnerability) = key
  codec.hex(sha256.sha256("{machine} {package} {vulnerability}")[..16])
}

pub data FindingIndexes { id: store.Index<Text>, open_on: store.Index<MachineName> }

pub FindingIndexes is store.Indexes<FindingKey, Finding> {
  fn add_keys(edit self, key: FindingKey, found: Finding) {
    @id.add_unique(finding_id(key))
    if found.is_open() { @open_on.add(key.0) }
  }
}

pub data UnratedIndexes { listed_on: store.Index<MachineName> }

pub UnratedIndexes is store.Indexes<FindingKey, Unrated> {
  fn add_keys(edit self, key: FindingKey, run: Unrated) {
    if run.ended_at is none { @listed_on.add(key.0) }
  }
}

pub data RequestIndexes { made: store.Index<(Name, Moment)> }

pub RequestIndexes is store.Indexes<Text, ExceptionRequest> {
  fn add_keys(edit self, _id: Text, asked: ExceptionRequest) {
    @made.add((asked.terms.owner, asked.terms.requested_at))
  }
}

// A request's id, and the key of one of its findings.
pub type HeldKey = (Text, MachineName, PackageName, Vulnerability)

pub fn held_key(request: Str, key: FindingKey) -> HeldKey { (request, key.0, key.1, key.2) }

pub fn finding_of(key: HeldKey) -> FindingKey { (key.1, key.2, key.3) }

// What one report held, and what it did to the findings.
pub data Tally {
  machines: Int = 0,
  problems: Int = 0,
  opened: Int = 0,
  returned: Int = 0,
  closed: Int = 0,
  skipped: Int = 0,
}

pub Tally is Json

pub data Receipt {
  scanner: Text,
  scanned_at: Moment,
  received_at: Moment,
  tally: Tally,
  newer_copies: NewerCopies? = none,  // It's none only if an earlier release saved the receipt.
}

pub data ReceiptIndexes { received_at: store.Index<Moment>, scanned_at: store.Index<Moment> }

pub ReceiptIndexes is store.Indexes<Text, Receipt> {
  fn add_keys(edit self, _id: Text, receipt: Receipt) {
    @received_at.add(receipt.received_at)
    @scanned_at.add(receipt.scanned_at)
  }
}

pub type State {
  pub policy: Policy = risk.default_policy,
  pub keys: store.Table<Text, AccessKey, store.InMemory, KeyIndexes> = store.Table(),
  pub machines: store.Table<MachineName, Machine> = store.Table(),
  pub scanners: scanners.Numbers = store.Table(),
  pub coverage: coverage.Coverage = store.Table(),
  pub findings: store.Table<FindingKey, Finding, store.InMemory, FindingIndexes> = store.Table(),
  pub exceptions: store.Table<FindingKey, Exception> = store.Table(),
  pub events: history.Events = store.Table(),
  pub reports: store.Table<Text, Receipt, store.InMemory, ReceiptIndexes> = store.Table(),

  // Requests' ids go up with time. `held` has each one's findings.
  pub requests: store.Table<Text, ExceptionRequest, store.InMemory, RequestIndexes> = store.Table(),
  pub held: store.Table<HeldKey, Held> = store.Table(),

  // Most of these flaws have no finding, but a late report may yet open one.
  pub unrated: store.Table<FindingKey, Unrated, store.InMemory, UnratedIndexes> = store.Table(),
}

pub State is store.Tables { coverage as store.key_version(2, by: coverage.upgrade_key) }

pub const database = saved_state.Database<State>.new()

pub fn State.machine_of(self, key: FindingKey) -> Machine {
  @machines.get(key.0) else panic("a report adds each machine that it names")
}

// The newest scan that saw a flaw without rating it.
pub fn State.unrated_at(self, key: FindingKey) -> Moment? { @unrated.get(key)?.last_seen }

fn State.status_of(self, request: Str, now: Moment) -> exception_request.Status? {
  @requests.read(request, asked => asked.status(now))
}

pub fn State.reason_for(self, request: Str) -> Reason {
  asked = @requests.get(request) else panic("a request is never deleted")
  asked.terms.reason
}

pub fn State.standing(
  self,
  key: FindingKey,
  found: Finding,
  machine: Machine,
  now: Moment,
) -> Standing {
  standing.of(found, machine.exposure, @exceptions.get(key), @policy, now)
}

// No finding is open after a scan that covers it, and is later than any that saw it.
pub spec fn State.is_settled(self) -> Bool {
  every key: FindingKey {
    if @findings.row(key) is some(found)
        and found.closed_at is none
        and coverage.last_checked(@coverage, key, found.reporters) is some(checked) {
      checked <= found.last_seen or (@unrated_at(key) is some(seen) and checked <= seen)
    }
  }
}

pub proof fn new_state_is_settled() { claim State {}.is_settled() }

// The overdue list goes machine by machine, so it would miss a finding whose machine wasn't stored.
pub spec fn State.has_every_machine(self) -> Bool {
  every key: FindingKey {
    @findings.row(key) is none or @machines.row(key.0) is not none
  }
}

pub proof fn new_state_has_every_machine() { claim State {}.has_every_machine() }

pub proof fn new_state_has_distinct_scanners() { claim scanners.are_distinct(State {}.scanners) }

pub State is saved_state.Stored {
  // A key may be revoked while a request that used it is still running.
  fn check_caller(self, user: saved_state.AppUser, _now: Moment) {
    hash = user.key_hash else return
    if @keys.find(it => it.hash, hash) is none { fail error.new(401, code: "key_revoked") }
  }

  // These run after every change, whichever route made it. If one is broken, nothing is saved.
  fn rules(before: State, after: State, edit tx: Tx) {
    // A new table won't compile until it's listed here. Give it a rule, or write `name: _`.
    State {
      policy,
      keys,
      machines,
      scanners: numbers,
      coverage: chunks,
      findings,
      exceptions,
      events,
      reports,
      requests,
      held,
      unrated: runs,
    } = after

    is_admin = access.allows(tx.role, :administer)

    tx.guard_rule("only an admin sets the policy", is_admin or policy == before.policy)

    admin_keys = keys.all_changes(before.keys, (_, _, _) => is_admin)
    tx.guard_rule("only an admin issues or revokes a key", admin_keys)

    admin_machines = machines.all_changes(before.machines, (_, was, now) => {
      is_admin or (was is none and now == some(unknown_machine))
    })

    tx.guard_rule("only an admin sets a machine's owner or exposure", admin_machines)

    is_new_report =
      access.allows(tx.role, :submit_reports) and reports.size() > before.reports.size()
    by_report = findings.all_changes(before.findings, (_, _, _) => is_new_report)
      and chunks.all_changes(before.coverage, (_, _, _) => is_new_report)
      and runs.all_changes(before.unrated, (_, _, _) => is_new_report)
    tx.guard_rule("only a scanner's new report changes findings", by_report)

    numbered = numbers.all_changes(before.scanners, (_, was, _) => is_new_report and was is none)
    tx.guard_rule("a scanner is numbered by a new report, for good", numbered)

    // A Finding's own type says that it closed after its last sighting.
    closed_by_scan = findings.all_changes(before.findings, (key, was, now) => {
      found = now else return false
      found.closed_at is none
        or found.closed_at == was?.closed_at
        or coverage.find_last_checked(chunks, key, found.reporters) == found.closed_at
    })

    kept_closing = tx.keeps_rule("a finding ends only by a later scan of its place", closed_by_scan)
    proved require kept_closing

    closed_unseen = findings.all_changes(before.findings, (key, was, now) => {
      closed = now?.closed_at else return true
      was?.closed_at == closed or after.unrated_at(key) is not some(seen) or seen < closed
    })

    kept_open = tx.keeps_rule("a finding doesn't end while its flaw is seen unrated", closed_unseen)
    proved require kept_open

    keeps_age = findings.all_changes(before.findings, (_, was, now) => {
      (some(known), some(found)) = (was, now) else return true
      found.first_seen <= known.first_seen
        or (known.closed_at is some(closed) and found.first_seen - closed > policy.return_period())
    })

    kept_ages =
      tx.keeps_rule("a finding keeps its age unless it was gone for the whole period", keeps_age)
    proved require kept_ages

    approved = exceptions.all_changes(before.exceptions, (_, _, now) => {
      access.allows(tx.role, :grant_exceptions)
        and (now is not some(granted)
          or standing.is_allowed_expiry(granted.expires_at, policy, tx.now))
    })

    tx.guard_rule("only an approver changes an exception, and it expires in time", approved)

    by_asker = requests.all_changes(before.requests, (_, was, now) => {
      asked = now else return false
      known =
        was else return asked.decisions.is_empty() and access.is_asker(tx.role, tx.user_id, asked)
      asked.terms == known.terms
    })

    tx.guard_rule("only its owner makes a request, and its terms never change", by_asker)

    within_quota = requests.all_changes(before.requests, (_, was, now) => {
      (none, some(asked)) = (was, now) else return true
      quota.used_by(after, asked.terms.owner, asked.terms.requested_at).is_allowed()
    })

    tx.guard_rule("no owner's requests pass the limits for 24 hours", within_quota)

    in_turn = requests.all_changes(before.requests, (_, was, now) => {
      (some(known), some(asked)) = (was, now) else return true
      last = asked.decisions.last() else return false
      may_decide = if last.action is :withdraw {
        access.is_asker(tx.role, tx.user_id, known)
      } else {
        access.allows(tx.role, :grant_exceptions)
      }

      decision = Decision { action: last.action, by: tx.user_id, at: tx.now }
      may_decide and asked == (known.decided(decision) catch _ { return false })
    })

    tx.guard_rule("a request gains one decision at a time, from someone who may make it", in_turn)

    held_from_start = held.all_changes(before.held, ((id, _, _, _), was, now) => {
      known = was else return requests.has(id) and not before.requests.has(id)
      now?.asked == known.asked
    })

    tx.guard_rule("a request's findings and their risks are set when it's made", held_from_start)

    as_asked = exceptions.all_changes(before.exceptions, (key, _, now) => {
      granted = now else return true
      id = granted.request() else return true
      before.status_of(id, tx.now) == :pending
        and after.status_of(id, tx.now) == :approved
        and before.held.get(held_key(id, key)) is some(one)
        and granted.accepted.is_no_worse_than(one.asked)
    })

    tx.guard_rule("a request grants only at its approval, and only what it asked for", as_asked)

    only_its_own = requests.all_changes(before.requests, (id, _, _) => {
      status = after.status_of(id, tx.now)
      exceptions.all_changes(before.exceptions, (_, was, now) => match now {
        some(granted) => granted.grounds == :request(id)
        none => status == :revoked and was?.grounds == some(:request(id))
      })
    })

    tx.guard_rule("a request grants or revokes only its own exceptions", only_its_own)

    is_fixed = events.all_old_rows(before.events, _ => false)
      and reports.all_old_rows(before.reports, _ => false)
    kept_history = tx.keeps_rule("history and receipts are never rewritten", is_fixed)
    proved require kept_history

    // Only the tests that break a rule on purpose skip the proof.
    if not tx.skips_proof {
      proved require if before.is_settled() { after.is_settled() }
      proved require if before.has_every_machine() { after.has_every_machine() }
      proved require if scanners.are_distinct(before.scanners) { scanners.are_distinct(numbers) }
    }
  }
}
