import server/scenarios { move_clock }
import ./request_scenes { ask_as, path_of, with_fleet }
import ./scenes { admin, column, days_ago, describe, submit }

test "requests are listed newest first, by status and owner, to those who may see them"
    with scenarios {
  with_fleet(cast => {
    first = ask_as(cast.ann, lasts: 1h).text_at("id")
    bos = ask_as(cast.bo).text_at("id")
    last = ask_as(cast.ann).text_at("id")
    move_clock(1h)

    page = cast.val.get("/exception-requests?limit=2")
    rest = cast.val.get("/exception-requests?limit=2&from={page.text_at("next")}")
    expect column(page, "id") == [last, bos]
    expect column(rest, "id") == [first] and rest.json_at("next") == "null"
    expect column(admin().get("/exception-requests?status=pending"), "id") == [last, bos]
    expect column(admin().get("/exception-requests?status=lapsed&owner=ann"), "id") == [first]
    expect column(admin().get("/exception-requests?owner=bo"), "id") == [bos]
    expect column(cast.ann.get("/exception-requests"), "id") == [last, first]
    expect cast.bo.get("/exception-requests?owner=ann").int_at("items.size") == 0
    expect cast.val.get("/exception-requests?status=open").status() == 400
    expect cast.scanner.get("/exception-requests").status() == 403
  })
}

test "a request's findings are paged, and keep the risk that they had when asked" with scenarios {
  with_fleet(cast => {
    path = path_of(ask_as(cast.ann))
    _ = describe("web-1", "ann", "internet")
    _ = submit(cast.scanner, days_ago(1), ["web-1 linux CVE-1 critical"])
    page = cast.ann.get("{path}/findings?limit=4")
    expect "/findings/{page.text_at("items.0.id")}" == scenes.first_finding("machine=web-1")
    fields = ["machine", "package", "vulnerability", "severity", "exposure"]
    expect fields.map(field => page.text_at("items.0.{field}"))
      == ["web-1", "linux", "CVE-1", "high", "internal"]
    rest = cast.ann.get("{path}/findings?from={page.text_at("next")}")
    expect column(rest, "machine") == ["web-3", "web-3"]
  })
}

test "once a machine changes hands, neither owner sees its findings in the request" with scenarios {
  with_fleet(cast => {
    path = path_of(ask_as(cast.ann))
    _ = describe("web-3", "bo", "internal")
    own = cast.ann.get("{path}/findings?limit=4")
    expect column(own, "machine") == ["web-1", "web-1", "web-2", "web-2"]
    expect own.json_at("next") == "null"
    expect cast.ann.get(path).int_at("counts.total") == 4
    expect cast.ann.get("/exception-requests").int_at("items.0.counts.total") == 4
    expect cast.val.get("/exception-requests").int_at("items.0.counts.total") == 6
    expect cast.bo.get("/exception-requests").int_at("items.size") == 0
    expect cast.bo.get(path).status() == 404 and cast.bo.get("{path}/findings").status() == 404
  })
}
