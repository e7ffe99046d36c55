// Each of these runs the server with a secret of Mo's and without it, and compares all that the
// other owners are sent.
import server/scenarios { Reply, TestClient, anonymous }
import server/two_worlds { Worlds }
import ./request_scenes { approve_as, ask_as, path_of }
import ./scenes { days_ago, describe, except_until, now, signed_in, submit, with_server }

data Cast { scanner: TestClient, approver: TestClient, mo: TestClient, others: List<TestClient> }

// Mo's rows lie between Ann's and Zed's, and all three have the same flaws in the same packages.
fn set_up(edit worlds: Worlds) -> Cast {
  (scanner, approver) = (signed_in("nightly", "scanner"), signed_in("val", "approver"))
  for name in ["ann", "mo", "zed"] {
    _ = describe("{name}-web", name, "internal")
    _ = submit(scanner, days_ago(40), [
      "{name}-web ssl CVE-1 high 2",
      "{name}-web zip CVE-2 high 2",
    ])
  }

  // A page that ends with someone's last row mustn't say whether anyone else has more.
  worlds.also_get([
    "/machines?limit=1",
    "/findings?limit=2",
    "/findings?status=excepted",
    "/findings?status=closed",
    "/findings?owner=mo",
    "/overdue?limit=2",
    "/overdue?owner=mo",
  ])

  others = [signed_in("ann", "owner"), signed_in("zed", "owner"), anonymous()]
  Cast { scanner, approver, mo: signed_in("mo", "owner"), others }
}

fn Cast.hide(self, edit worlds: Worlds, make_secret: fn() -> Reply) {
  _ = worlds.secretly(owner: @mo, outsiders: @others, make_secret)
}

test "no other owner can tell what machines Mo has, or how exposed they are" with scenarios {
  set_time_limit(2m)
  (machine, exposure) = each(("mo-db", "internal"), ("mo-web", "internet"))
  two_worlds.run(with_server, worlds => {
    cast = set_up(edit worlds)
    worlds.also_get(["/machines/{machine}", "/findings?machine={machine}"])
    cast.hide(edit worlds, () => describe(machine, "mo", exposure))
  })
}

test "no other owner can tell that Mo has been granted an exception, or lost it" with scenarios {
  set_time_limit(2m)
  is_revoked = each(false, true)
  two_worlds.run(with_server, worlds => {
    cast = set_up(edit worlds)
    path = scenes.first_finding("machine=mo-web")
    worlds.also_get([path, "{path}/history"])
    if is_revoked {
      _ = except_until(cast.approver, path, now() + 24h)
      cast.hide(edit worlds, () => cast.approver.delete("{path}/exception"))
    } else {
      cast.hide(edit worlds, () => except_until(cast.approver, path, now() + 24h))
    }
  })
}

test "no other owner can tell that Mo has asked for exceptions" with scenarios {
  set_time_limit(2m)
  two_worlds.run(with_server, worlds => {
    cast = set_up(edit worlds)
    _ = path_of(ask_as(cast.others[0], `"package":"ssl"`))
    worlds.also_get(["/exception-requests?limit=1", "/exception-requests?owner=mo"])
    cast.hide(edit worlds, () => ask_as(cast.mo, `"package":"ssl"`))
  })
}

test "a request tells its owner nothing of a machine that has gone to Mo" with scenarios {
  set_time_limit(2m)
  two_worlds.run(with_server, worlds => {
    cast = set_up(edit worlds)
    path = path_of(ask_as(cast.others[0], `"package":"ssl"`))
    _ = describe("ann-web", "mo", "internal")
    worlds.also_get([path, "{path}/findings"])
    cast.hide(edit worlds, () => submit(cast.scanner, days_ago(20), ["ann-web ssl"]))
    _ = approve_as(cast.approver, path)
  })
}

test "no other owner can tell what has happened to Mo's findings" with scenarios {
  set_time_limit(2m)
  (days, line) = each(
    (20, "mo-web ssl"),
    (20, "mo-web ssl CVE-1 critical 3"),
    (50, "mo-web ssl CVE-1 high 2"),
    (20, "mo-web curl CVE-3 critical 2"),
  )

  two_worlds.run(with_server, worlds => {
    cast = set_up(edit worlds)
    path = scenes.first_finding("machine=mo-web")
    worlds.also_get([path, "{path}/history"])
    cast.hide(edit worlds, () => submit(cast.scanner, days_ago(days), [line]))
  })
}

test "a report on several owners' machines tells none of them about the others'" with scenarios {
  set_time_limit(2m)
  two_worlds.run(with_server, worlds => {
    cast = set_up(edit worlds)
    worlds.also_get(["{scenes.first_finding("machine=ann-web")}/history"])
    _ = worlds.secretly_either(
      owner: cast.mo,
      outsiders: cast.others,
      () => submit(cast.scanner, days_ago(20), ["ann-web ssl", "mo-web ssl"]),
      () => submit(cast.scanner, days_ago(20), ["ann-web ssl", "mo-web ssl CVE-1 critical"]),
    )
  })
}
