#!/usr/bin/env python3
"""Takes the largest requests for exceptions through the built server, and kills it in between.

It starts in an empty folder, with the program in PROGRAM, a free port in PORT and its address in URL.
"""
import json
import os
import subprocess
import time
import urllib.error
import urllib.request
from concurrent.futures import ThreadPoolExecutor
from datetime import datetime, timedelta, timezone

ADMIN = "a-long-token-for-the-admin"
MACHINES, FLAWS = 2000, 10
FINDINGS = MACHINES * FLAWS


def start():
    settings = dict(os.environ, ADMIN_TOKENS=f"root:{ADMIN}")
    server = subprocess.Popen([os.environ["PROGRAM"]], env=settings, stdout=subprocess.PIPE)
    assert server.stdout.readline(), "the server didn't start"
    return server


def call(status, token, method, path, body=None):
    """Returns the reply's body, which has to come with this status and in under 10 seconds."""
    headers = {"authorization": f"Bearer {token}", "content-type": "application/json"}
    data = None if body is None else json.dumps(body).encode()
    began = time.monotonic()
    try:
        reply = urllib.request.urlopen(urllib.request.Request(os.environ["URL"] + path, data, headers, method=method))
    except urllib.error.HTTPError as refusal:
        reply = refusal
    answer, seconds = json.load(reply), time.monotonic() - began
    assert reply.status == status and seconds < 10, (path, reply.status, seconds, answer)
    return answer


def in_days(days):
    return (datetime.now(timezone.utc) + timedelta(days=days)).isoformat()


def key(name, role):
    return call(201, ADMIN, "POST", "/keys", {"name": name, "role": role})["token"]


def scan(machines, package, flaws):
    problems = [{"id": flaw, "severity": "high"} for flaw in flaws]
    packages = [{"name": package, "version": "1.0", "problems": problems}]
    report = {"scanned_at": in_days(-40), "machines": [{"name": name, "packages": packages} for name in machines]}
    call(201, key("nightly", "scanner"), "POST", "/reports", report)


server = start()
try:
    # First with ordinary names, and then with the longest names and reason that are allowed.
    for name_size, label_size, reason in [(0, 0, "r" * 200), (253, 255, "r" * 4000)]:
        owner_name, package = "ann".ljust(name_size, "x"), "kernel".ljust(label_size, "x")
        owner, approver = key(owner_name, "owner"), key("val".ljust(name_size, "x"), "approver")
        spare, *machines = [f"host-{n}".ljust(name_size, "x") for n in range(MACHINES + 1)]
        description = {"owner": owner_name, "exposure": "internal"}
        with ThreadPoolExecutor(16) as pool:
            list(pool.map(lambda name: call(200, ADMIN, "PUT", f"/machines/{name}", description), [spare, *machines]))
        scan(machines, package, [f"CVE-{n}".ljust(label_size, "X") for n in range(FLAWS)])

        terms = {"package": package, "reason": reason, "expires_at": in_days(20)}
        named = {"machines": machines * FLAWS} if name_size else {}
        asked = call(201, owner, "POST", "/exception-requests", terms | named)
        assert asked["counts"]["total"] == FINDINGS, asked["counts"]
        path = f"/exception-requests/{asked['id']}"
        assert call(200, approver, "POST", f"{path}/approve", {})["outcomes"]["granted"] == FINDINGS

        server.kill()
        server.wait()
        server = start()
        assert call(200, owner, "GET", "/overdue")["overdue"]["total"] == 0
        assert call(200, owner, "GET", "/findings?limit=1")["items"][0]["exception"]["reason"] == reason
        revoked = call(200, approver, "POST", f"{path}/revoke")
        assert call(200, owner, "GET", "/overdue")["overdue"]["total"] == FINDINGS

        scan([spare], package, ["CVE-0"])
        call(413, owner, "POST", "/exception-requests", terms)
        assert call(200, owner, "GET", "/exception-requests")["items"] == [revoked]

    server.terminate()
    assert server.wait(30) == 0, "the server didn't stop cleanly"
finally:
    server.kill()
