#!/usr/bin/env python3
"""Takes the largest requests for exceptions through the built server, and kills it in between.

It starts in an empty folder, with the program in PROGRAM, a free port in PORT and its address in URL.
"""
from server import call, describe, flawed, in_days, key, kill, limit_calls_to, report, start, stop

MACHINES, FLAWS = 2000, 10
FINDINGS = MACHINES * FLAWS

limit_calls_to(10)
server = start()
try:
    scanner = key("nightly", "scanner")

    # First with ordinary names, and then with the longest names and reason that are allowed.
    for name_size, label_size, reason in [(0, 0, "r" * 200), (253, 255, "r" * 4000)]:
        owner_name, package = "ann".ljust(name_size, "x"), "kernel".ljust(label_size, "x")
        owner, approver = key(owner_name, "owner"), key("val".ljust(name_size, "x"), "approver")
        spare, *machines = [f"host-{n}".ljust(name_size, "x") for n in range(MACHINES + 1)]
        describe([spare, *machines], owner_name, "internal")
        report(scanner, 40, machines, flawed(package, [f"CVE-{n}".ljust(label_size, "X") for n in range(FLAWS)]))

        terms = {"package": package, "reason": reason, "expires_at": in_days(20)}
        named = {"machines": machines * FLAWS} if name_size else {}
        asked = call(201, owner, "POST", "/exception-requests", terms | named)
        assert asked["counts"]["total"] == FINDINGS, asked["counts"]
        path = f"/exception-requests/{asked['id']}"
        assert call(200, approver, "POST", f"{path}/approve", {})["outcomes"]["granted"] == FINDINGS

        kill(server)
        server = start()
        assert call(200, owner, "GET", "/overdue")["overdue"]["total"] == 0
        assert call(200, owner, "GET", "/findings?limit=1")["items"][0]["exception"]["reason"] == reason
        revoked = call(200, approver, "POST", f"{path}/revoke")
        assert call(200, owner, "GET", "/overdue")["overdue"]["total"] == FINDINGS

        report(scanner, 40, [spare], flawed(package, ["CVE-0"]))
        call(413, owner, "POST", "/exception-requests", terms)
        assert call(200, owner, "GET", "/exception-requests")["items"] == [revoked]

    stop(server, seconds=30)
finally:
    kill(server)
