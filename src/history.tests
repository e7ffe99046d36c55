import server/scenarios
import ./scenes { admin, days_ago, now, signed_in, submit, with_server }

test "a finding's history has each change once, with who made it" with scenarios {
  with_server(() => {
    (scanner, val) = (signed_in("nightly", "scanner"), signed_in("val", "approver"))
    (first, expires_at) = (days_ago(60), now() + 1h)
    opening = submit(scanner, first + 24h, ["web ssl CVE-1 low"])
    _ = submit(scanner, first, ["web ssl CVE-1 medium"])
    _ = submit(scanner, days_ago(58), ["web ssl CVE-1 low"])
    _ = submit(scanner, days_ago(57), ["web ssl"])
    _ = submit(scanner, days_ago(56), ["web ssl CVE-1 high"])
    _ = submit(scanner, days_ago(55), ["web *"])
    _ = submit(scanner, days_ago(1), ["web ssl CVE-1 high"])
    path = scenes.first_finding("")
    _ = scenes.except_until(val, path, expires_at)
    _ = val.delete("{path}/exception")

    events = admin().get("{path}/history")
    expect List.filled_by(events.int_at("items.size"), at => events.json_at("items.{at}.change"))
      == [
        `{"type":"opened","severity":"low"}`,
        "\{\"type\":\"backdated\",\"first_seen\":\"{first}\"}",
        `{"type":"closed"}`,
        `{"type":"returned","kept_age":true}`,
        `{"type":"severity_changed","from":"low","to":"high"}`,
        `{"type":"closed"}`,
        `{"type":"returned","kept_age":false}`,
        "\{\"type\":\"exception_granted\",\"reason\":\"The vendor's fix breaks billing.\",\"expires_at\":\"{expires_at}\"}",
        `{"type":"exception_revoked"}`,
      ]

    expect events.text_at("items.0.at") == "{first + 24h}"
    expect events.text_at("items.0.report") == opening.text_at("id")
    expect events.text_at("items.2.by") == "scanner:nightly"
    expect events.text_at("items.8.by") == "approver:val"

    ann = signed_in("ann", "owner")
    expect ann.get("{path}/history").status() == 404
    _ = scenes.describe("web", "ann", "internet")
    own = ann.get("{path}/history")
    expect own.int_at("items.size") == 9 and not own.contains(opening.text_at("id"))
  })
}
