// The stored data. write_rules.stet has the rules that every change to it has to pass.
import codec
import error
import json { Json }
import sha256
import server/saved_state { Tx }
import server/store
import ./access { KeyRole }
import ./coverage
import ./exception_request { ExceptionRequest, Held }
import ./finding { Finding }
import ./history
import ./names { MachineName, Name, PackageName, Vulnerability }
import ./report_id { NewerCopies }
import ./risk { Exposure, Policy }
import ./scanners
import ./standing { Exception, Reason, Standing }
import ./unrated { Unrated }
import ./write_rules

pub data Machine { owner: Name?, exposure: Exposure }

// Until an admin describes a machine that a report names, it gets the shortest deadlines.
pub const unknown_machine = Machine { owner: none, exposure: :internet }

pub data AccessKey { name: Name, role: KeyRole, hash: Text }
pub data KeyIndexes { hash: store.Index<Text> }

pub KeyIndexes is store.Indexes<Text, AccessKey> {
  fn add_keys(edit self, _id: Text, key: AccessKey) { @hash.add_unique(key.hash) }
}

// The installed version isn't part of the key, so an update that leaves the flaw leaves its age.
pub type FindingKey = (MachineName, PackageName, Vulnerability)

// The finding's name in URLs. Only a package can have a space, so each key hashes a different text.
pub fn finding_id(key: FindingKey) -> Text {
  (machine, package, vulnerability) = key
  codec.hex(sha256.sha256("{machine} {package} {vulnerability}")[..16])
}

pub data FindingIndexes { id: store.Index<Text>, open_on: store.Index<MachineName> }

pub FindingIndexes is store.Indexes<FindingKey, Finding> {
  fn add_keys(edit self, key: FindingKey, found: Finding) {
    @id.add_unique(finding_id(key))
    if found.is_open() { @open_on.add(key.0) }
  }
}

pub data UnratedIndexes { listed_on: store.Index<MachineName> }

pub UnratedIndexes is store.Indexes<FindingKey, Unrated> {
  fn add_keys(edit self, key: FindingKey, run: Unrated) {
    if run.ended_at is none { @listed_on.add(key.0) }
  }
}

pub data RequestIndexes { made: store.Index<(Name, Moment)> }

pub RequestIndexes is store.Indexes<Text, ExceptionRequest> {
  fn add_keys(edit self, _id: Text, asked: ExceptionRequest) {
    @made.add((asked.terms.owner, asked.terms.requested_at))
  }
}

// A request's id, and the key of one of its findings.
pub type HeldKey = (Text, MachineName, PackageName, Vulnerability)

pub fn held_key(request: Str, key: FindingKey) -> HeldKey { (request, key.0, key.1, key.2) }

pub fn finding_of(key: HeldKey) -> FindingKey { (key.1, key.2, key.3) }

// What one report held, and what it did to the findings.
pub data Tally {
  machines: Int = 0,
  problems: Int = 0,
  opened: Int = 0,
  returned: Int = 0,
  closed: Int = 0,
  skipped: Int = 0,
}

pub Tally is Json

pub data Receipt {
  scanner: Text,
  scanned_at: Moment,
  received_at: Moment,
  tally: Tally,
  newer_copies: NewerCopies? = none,  // It's none only if an earlier release saved the receipt.
}

pub data ReceiptIndexes { received_at: store.Index<Moment>, scanned_at: store.Index<Moment> }

pub ReceiptIndexes is store.Indexes<Text, Receipt> {
  fn add_keys(edit self, _id: Text, receipt: Receipt) {
    @received_at.add(receipt.received_at)
    @scanned_at.add(receipt.scanned_at)
  }
}

pub type State {
  pub policy: Policy = risk.default_policy,
  pub keys: store.Table<Text, AccessKey, store.InMemory, KeyIndexes> = store.Table(),
  pub machines: store.Table<MachineName, Machine> = store.Table(),
  pub scanners: scanners.Numbers = store.Table(),
  pub coverage: coverage.Coverage = store.Table(),
  pub findings: store.Table<FindingKey, Finding, store.InMemory, FindingIndexes> = store.Table(),
  pub exceptions: store.Table<FindingKey, Exception> = store.Table(),
  pub events: history.Events = store.Table(),
  pub reports: store.Table<Text, Receipt, store.InMemory, ReceiptIndexes> = store.Table(),

  // Requests' ids go up with time. `held` has each one's findings.
  pub requests: store.Table<Text, ExceptionRequest, store.InMemory, RequestIndexes> = store.Table(),
  pub held: store.Table<HeldKey, Held> = store.Table(),

  // Most of these flaws have no finding, but a late report may yet open one.
  pub unrated: store.Table<FindingKey, Unrated, store.InMemory, UnratedIndexes> = store.Table(),
}

pub State is store.Tables { coverage as store.key_version(2, by: coverage.upgrade_key) }

pub const database = saved_state.Database<State>.new()

pub fn State.machine_of(self, key: FindingKey) -> Machine {
  @machines.get(key.0) else panic("a report adds each machine that it names")
}

// The newest scan that saw a flaw without rating it.
pub fn State.unrated_at(self, key: FindingKey) -> Moment? { @unrated.get(key)?.last_seen }

pub fn State.reason_for(self, request: Str) -> Reason {
  asked = @requests.get(request) else panic("a request is never deleted")
  asked.terms.reason
}

pub fn State.standing(
  self,
  key: FindingKey,
  found: Finding,
  machine: Machine,
  now: Moment,
) -> Standing {
  standing.of(found, machine.exposure, @exceptions.get(key), @policy, now)
}

// No finding is open after a scan that covers it, and is later than any that saw it.
pub spec fn State.is_settled(self) -> Bool {
  every key: FindingKey {
    if @findings.row(key) is some(found)
        and found.closed_at is none
        and coverage.last_checked(@coverage, key, found.reporters) is some(checked) {
      checked <= found.last_seen or (@unrated_at(key) is some(seen) and checked <= seen)
    }
  }
}

pub proof fn new_state_is_settled() { claim State {}.is_settled() }

// The overdue list goes machine by machine, so it would miss a finding whose machine wasn't stored.
pub spec fn State.has_every_machine(self) -> Bool {
  every key: FindingKey {
    @findings.row(key) is none or @machines.row(key.0) is not none
  }
}

pub proof fn new_state_has_every_machine() { claim State {}.has_every_machine() }

pub proof fn new_state_has_distinct_scanners() { claim scanners.are_distinct(State {}.scanners) }

pub State is saved_state.Stored {
  // A key may be revoked while a request that used it is still running.
  fn check_caller(self, user: saved_state.AppUser, _now: Moment) {
    hash = user.key_hash else return
    if @keys.find(it => it.hash, hash) is none { fail error.new(401, code: "key_revoked") }
  }

  // These run after every change, whichever route made it. If one is broken, nothing is saved.
  fn rules(before: State, after: State, edit tx: Tx) {
    // A new table won't compile until it's listed here. Give it a rule in one of the groups below.
    State {
      policy: _,
      keys: _,
      machines: _,
      scanners: _,
      coverage: _,
      findings: _,
      exceptions: _,
      events: _,
      reports: _,
      requests: _,
      held: _,
      unrated: _,
    } = after

    write_rules.for_admins(before, after, edit tx)
    write_rules.for_reports(before, after, edit tx)
    write_rules.for_findings(before, after, edit tx)
    write_rules.for_exceptions(before, after, edit tx)
    write_rules.for_requests(before, after, edit tx)

    // Only the tests that break a rule on purpose skip the proof.
    if not tx.skips_proof {
      proved require if before.is_settled() { after.is_settled() }
      proved require if before.has_every_machine() { after.has_every_machine() }
      proved require if scanners.are_distinct(before.scanners) {
        scanners.are_distinct(after.scanners)
      }
    }
  }
}
