import random

fn read(text: Str) -> Scan { Scan.of(json.decode_strict<SentReport>(text)) }

const plain = `
  {"scanned_at": "2027-03-01T02:00:00Z", "machines": [
    {"name": "db", "packages": []},
    {"name": "web", "packages": [
      {"name": "curl", "version": "8.0", "problems": []},
      {"name": "ssl", "version": "3.0", "problems": [
        {"id": "CVE-1", "severity": "high", "fixed_in": "3.1"}, {"id": "CVE-2", "severity": "low"}]}]}]}
  `

test "a report has one id, however it's ordered, split or spelled" {
  shuffled = `
    {"scanned_at": "2027-03-01T03:00:00+01:00", "machines": [
      {"name": "WEB.", "packages": [
        {"name": "ssl", "version": "3.0", "problems": [
          {"id": "cve-2", "severity": "low"}, {"id": "CVE-1", "severity": "high", "fixed_in": "3.1"}]}]},
      {"name": "db", "all_packages": false, "packages": []},
      {"name": "web", "packages": [
        {"name": "ssl", "version": "3.0", "problems": [{"id": "CVE-1", "severity": "medium"}]},
        {"name": "curl", "version": "8.0", "problems": []}]}]}
    `

  expect read(shuffled) == read(plain) and read(shuffled).id() == read(plain).id()
}

test "a report that says anything else has another id" {
  (old_text, new_text) = each(
    ("02:00:00Z", "02:00:00.000001Z"),
    (`"db"`, `"db2"`),
    (`"db",`, `"db", "all_packages": true,`),
    ("curl", "wget"),
    ("3.0", "3.0.1"),
    ("3.1", "3.2"),
    ("CVE-2", "CVE-3"),
    ("low", "high"),
    ("low", "unknown"),
    (`"problems": []`, `"problems": [{"id": "CVE-8", "severity": "unknown"}]`),
  )

  expect read(plain.replace(old_text, new_text)).id() != read(plain).id()
}

test "a package has to say what problems it has" {
  expect read(plain.replace(`, "problems": []`, "")) fails json.Error { .. }
  expect read(plain.replace(`"problems": []`, `"problems": null`)) fails json.Error { .. }
}

// Receipts are stored under these ids. If one of them changes, a report that has already been
// received will be applied again, so mend the code and leave the ids alone.
test "a known report has the id that earlier releases gave it" {
  expect read(plain).id() == "2adafd1b7bdd41a7ab1acfc9ccdcefe617651ea8e8435c60001c0e268f51bbb0"
  expect read(plain.replace("high", "HIGH").replace("low", "LOW")).id() == read(plain).id()

  // This one has a fraction of a second, every severity, and text that JSON may escape.
  unusual = `
    {"scanned_at": "2027-03-01T02:00:00.000123Z", "machines": [
      {"name": "web", "all_packages": true, "packages": [
        {"name": "zip", "version": "1:2~rc1", "problems": [
          {"id": "CVE-9", "severity": "low"}, {"id": "CVE-10", "severity": "medium"}]},
        {"name": "Café \"<x64>\"/\\", "version": "2019 é", "problems": [
          {"id": "GHSA-ab12", "severity": "high"}, {"id": "CVE-1", "severity": "critical"}]},
        {"name": "zip", "version": "1:1", "problems": [
          {"id": "CVE-9", "severity": "low", "fixed_in": "1:3"},
          {"id": "CVE-10", "severity": "medium"}]}]}]}
    `

  expect read(unusual).id() == "0a75b08b6a8f5987a56d714d7ab8cfc31950aee881a25d6ef6840b059e802afd"
}

type Few = Int where 0 <= it < 3

data Line {
  machine: Few,
  package: Few,
  version: Few,
  flaw: (Few, Rating, Few?)?,
  all_packages: Bool,
}

// "v1.0" and "1.0" are two spellings of one version, so only their text can settle a tie.
const few_versions: List<Version> = ["1.0", "v1.0", "1.10"]

fn scan_of(lines: [Line]) -> Scan {
  machines = lines.map(line => {
    var problems = List<SentProblem>()
    if line.flaw is some((id, severity, fix)) {
      fixed_in = fix.map(at => SentFix(few_versions[at]))
      problems.push(SentProblem { id: Vulnerability("CVE-{id}"), severity, fixed_in })
    }

    package = SentPackage { name: "p{line.package}", version: few_versions[line.version], problems }
    SentMachine {
      name: MachineName("m{line.machine}"),
      all_packages: line.all_packages,
      packages: [package],
    }
  })

  Scan.of(SentReport { scanned_at: Moment.epoch(), machines })
}

test "any report keeps its id when its entries are shuffled and repeated" (
  lines: List<Line>,
  seed: u64,
) {
  var rng = random.new(seed), shuffled = lines + lines.first_items(2)
  rng.shuffle(edit shuffled)
  expect scan_of(shuffled).id() == scan_of(lines).id()
}
