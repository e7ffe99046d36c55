#!/usr/bin/env python3
"""Has one owner repeat the largest request for exceptions, on a server that's held to 1 GB.

It starts in an empty folder, with the program in PROGRAM, a free port in PORT and its address in URL.
"""
from server import call, describe, flawed, in_days, key, kill, report, start, stop

MACHINES = [f"web-{n}" for n in range(200)]


def ask(status, owner, package):
    terms = {"package": package, "reason": "Reboots are frozen.", "expires_at": in_days(20)}
    return call(status, owner, "POST", "/exception-requests", terms)


server = start(STET_MEMORY="1G")
try:
    scanner, ann, bob = key("nightly", "scanner"), key("ann", "owner"), key("bob", "owner")
    describe(MACHINES, "ann")
    describe(["db-1"], "bob")
    report(scanner, 40, MACHINES, flawed("openssl", [f"CVE-{n}" for n in range(100)]))
    report(scanner, 40, [MACHINES[0], "db-1"], flawed("curl"))

    pending, *others = [ask(201, ann, "openssl")["id"] for _ in range(20)]
    for withdrawn in others:
        call(200, ann, "POST", f"/exception-requests/{withdrawn}/withdraw")
    assert ask(429, ann, "curl")["error"] == "too_many_requests"
    ask(429, key("ann", "owner"), "curl")

    kill(server)
    server = start(STET_MEMORY="1G")
    ask(429, ann, "curl")
    assert ask(409, ann, "zip")["error"] == "no_findings"
    assert len(call(200, ann, "GET", "/exception-requests")["items"]) == 20
    call(200, key("val", "approver"), "POST", f"/exception-requests/{pending}/approve", {})
    report(scanner, 1, ["db-1"], flawed("curl"))
    ask(201, bob, "curl")
    stop(server)
finally:
    kill(server)
