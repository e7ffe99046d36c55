import random
import server/scenarios { kill, start }
import ./names { MachineName, Vulnerability }
import ./scan { SentMachine, SentPackage, SentProblem, SentReport }
import ./scenes { admin, days_ago, flawed, report_of_copies, signed_in, with_server }
import ./spellings { Rating, SentFix }
import ./versions { Version }

fn read(text: Str) -> Scan { Scan.of(json.decode_strict<SentReport>(text)) }

fn id_of(text: Str) -> Text { usual(read(text)) }

const plain = `
  {"scanned_at": "2027-03-01T02:00:00Z", "machines": [
    {"name": "db", "packages": []},
    {"name": "web", "packages": [
      {"name": "curl", "version": "8.0", "problems": []},
      {"name": "ssl", "version": "3.0", "problems": [
        {"id": "CVE-1", "severity": "high", "fixed_in": "3.1"}, {"id": "CVE-2", "severity": "low"}]}]}]}
  `

test "a report has one id, however it's ordered, split or spelled" {
  shuffled = `
    {"scanned_at": "2027-03-01T03:00:00+01:00", "machines": [
      {"name": "WEB.", "packages": [
        {"name": "ssl", "version": "3.0", "problems": [
          {"id": "cve-2", "severity": "low"}, {"id": "CVE-1", "severity": "high", "fixed_in": "3.1"}]}]},
      {"name": "db", "all_packages": false, "packages": []},
      {"name": "web", "packages": [
        {"name": "ssl", "version": "3.0", "problems": [{"id": "CVE-1", "severity": "medium"}]},
        {"name": "curl", "version": "8.0", "problems": []}]}]}
    `

  expect read(shuffled) == read(plain) and id_of(shuffled) == id_of(plain)
}

test "a report that says anything else has another id" {
  (old_text, new_text) = each(
    ("02:00:00Z", "02:00:00.000001Z"),
    (`"db"`, `"db2"`),
    (`"db",`, `"db", "all_packages": true,`),
    ("curl", "wget"),
    ("3.0", "3.0.1"),
    ("3.1", "3.2"),
    ("CVE-2", "CVE-3"),
    ("low", "high"),
    ("low", "unknown"),
    (`"problems": []`, `"problems": [{"id": "CVE-8", "severity": "unknown"}]`),
  )

  expect id_of(plain.replace(old_text, new_text)) != id_of(plain)
}

// Receipts are stored under these ids. If one of them changes, a report that has already been
// received will be applied again, so mend the code and leave the ids alone.
test "a known report has the id that earlier releases gave it" {
  expect id_of(plain) == "2adafd1b7bdd41a7ab1acfc9ccdcefe617651ea8e8435c60001c0e268f51bbb0"
  expect id_of(plain.replace("high", "HIGH").replace("low", "LOW")) == id_of(plain)

  // This one has a fraction of a second, every severity, and text that JSON may escape.
  unusual = `
    {"scanned_at": "2027-03-01T02:00:00.000123Z", "machines": [
      {"name": "web", "all_packages": true, "packages": [
        {"name": "zip", "version": "1:2~rc1", "problems": [
          {"id": "CVE-9", "severity": "low"}, {"id": "CVE-10", "severity": "medium"}]},
        {"name": "Café \"<x64>\"/\\", "version": "2019 é", "problems": [
          {"id": "GHSA-ab12", "severity": "high"}, {"id": "CVE-1", "severity": "critical"}]},
        {"name": "zip", "version": "1:1", "problems": [
          {"id": "CVE-9", "severity": "low", "fixed_in": "1:3"},
          {"id": "CVE-10", "severity": "medium"}]}]}]}
    `

  expect id_of(unusual) == "0a75b08b6a8f5987a56d714d7ab8cfc31950aee881a25d6ef6840b059e802afd"
}

type Few = Int where 0 <= it < 3

data Line {
  machine: Few,
  package: Few,
  version: Few,
  flaw: (Few, Rating, Few?)?,
  all_packages: Bool,
}

// "v1.0" and "1.0" are two spellings of one version, so only their text can settle a tie.
const few_versions: List<Version> = ["1.0", "v1.0", "1.10"]

fn scan_of(lines: [Line]) -> Scan {
  machines = lines.map(line => {
    var problems = List<SentProblem>()
    if line.flaw is some((id, severity, fix)) {
      fixed_in = fix.map(at => SentFix(few_versions[at]))
      problems.push(SentProblem { id: Vulnerability("CVE-{id}"), severity, fixed_in })
    }

    package = SentPackage { name: "p{line.package}", version: few_versions[line.version], problems }
    SentMachine {
      name: MachineName("m{line.machine}"),
      all_packages: line.all_packages,
      packages: [package],
    }
  })

  Scan.of(SentReport { scanned_at: Moment.epoch(), machines })
}

test "any report keeps its id when its entries are shuffled and repeated" (
  lines: List<Line>,
  seed: u64,
) {
  var rng = random.new(seed), shuffled = lines + lines.first_items(2)
  rng.shuffle(edit shuffled)
  expect usual(scan_of(shuffled)) == usual(scan_of(lines))
}

test "a report that adds only a newer copy with no fix isn't taken for a repeat" with scenarios {
  with_server(() => {
    (scanner, at) = (signed_in("nightly", "scanner"), days_ago(40))
    bodies = [
      report_of_copies(at, [flawed("1.1.1", "")]),
      report_of_copies(at, [flawed("1.1.1", ""), flawed("3.0.2", "")]),
      report_of_copies(at, [flawed("1.1.1", "1.1.2")]),
    ]

    receipts = bodies.map(body => scanner.post("/reports", body))
    expect receipts.map(receipt => receipt.status()) == [201, 201, 201]
    expect admin().get("/overdue").int_at("without_fix.counts.total") == 1

    kill()
    start([])
    for turn, body in bodies {
      again = scanner.post("/reports", body)
      expect again.status() == 200 and again.body == receipts[turn].body
    }
  })
}

test "a report is new only if it has a newer unfixed copy that the first with its id didn't"
    with scenarios {
  with_server(() => {
    (scanner, at) = (signed_in("nightly", "scanner"), days_ago(40))
    first = scanner.post("/reports", report_of_copies(at, [flawed("1.1.1"), flawed("3.0.2")]))
    fewer = scanner.post("/reports", report_of_copies(at, [flawed("1.1.1")]))
    expect first.status() == 201 and fewer.status() == 200 and fewer.body == first.body
    second = scanner.post("/reports", report_of_copies(at, [flawed("1.1.1"), flawed("3.0.5")]))
    expect second.status() == 201 and second.text_at("id") != first.text_at("id")

    kill()
    start([])
    again = scanner.post("/reports", report_of_copies(at, [flawed("3.0.5"), flawed("1.1.1")]))
    expect again.status() == 200 and again.body == second.body
    expect scanner.post("/reports", report_of_copies(at, [flawed("1.1.1", "3.0.4")])).status()
      == 201
    expect admin().get(scenes.first_finding("")).json_at("fixed_in") == "null"
  })
}
