fn read(text: Str) -> Scan { Scan.of(json.decode_strict<SentReport>(text)) }

const plain = `
  {"scanned_at": "2027-03-01T02:00:00Z", "machines": [
    {"name": "db", "packages": []},
    {"name": "web", "packages": [
      {"name": "curl", "version": "8.0", "problems": []},
      {"name": "ssl", "version": "3.0", "problems": [
        {"id": "CVE-1", "severity": "high", "fixed_in": "3.1"}, {"id": "CVE-2", "severity": "low"}]}]}]}
  `

test "a report has one id, however it's ordered, split or spelled" {
  shuffled = `
    {"scanned_at": "2027-03-01T03:00:00+01:00", "machines": [
      {"name": "WEB.", "packages": [
        {"name": "ssl", "version": "3.0", "problems": [
          {"id": "cve-2", "severity": "low"}, {"id": "CVE-1", "severity": "high", "fixed_in": "3.1"}]}]},
      {"name": "db", "all_packages": false, "packages": []},
      {"name": "web", "packages": [
        {"name": "ssl", "version": "3.0", "problems": [{"id": "CVE-1", "severity": "medium"}]},
        {"name": "curl", "version": "8.0", "problems": []}]}]}
    `

  expect read(shuffled) == read(plain) and read(shuffled).id() == read(plain).id()
}

test "a report that says anything else has another id" {
  (old_text, new_text) = each(
    ("02:00:00Z", "02:00:00.000001Z"),
    (`"db"`, `"db2"`),
    (`"db",`, `"db", "all_packages": true,`),
    ("curl", "wget"),
    ("3.0", "3.0.1"),
    ("3.1", "3.2"),
    ("CVE-2", "CVE-3"),
    ("low", "high"),
  )

  expect read(plain.replace(old_text, new_text)).id() != read(plain).id()
}

test "a package has to say what problems it has" {
  expect read(plain.replace(`, "problems": []`, "")) fails json.Error { .. }
  expect read(plain.replace(`"problems": []`, `"problems": null`)) fails json.Error { .. }
}
