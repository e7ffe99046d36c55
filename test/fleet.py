#!/usr/bin/env python3
"""Runs the built server on reports near the largest size, and kills it in between.

It starts in an empty folder, with the program in PROGRAM, a free port in PORT and its address in URL.
"""
import json
import os
import subprocess
import urllib.error
import urllib.request
from datetime import datetime, timedelta, timezone

ADMIN = "a-long-token-for-the-admin"
MAX_BODY = 16 << 20
MACHINES, PACKAGES, FLAWED_PACKAGES, FLAWS = 400, 500, 25, 10
FINDINGS = MACHINES * FLAWED_PACKAGES * FLAWS


def start():
    settings = dict(os.environ, ADMIN_TOKENS=f"root:{ADMIN}")
    server = subprocess.Popen([os.environ["PROGRAM"]], env=settings, stdout=subprocess.PIPE)
    assert server.stdout.readline(), "the server didn't start"
    return server


def call(token, path, body=None):
    headers = {"authorization": f"Bearer {token}", "content-type": "application/json"}
    try:
        reply = urllib.request.urlopen(urllib.request.Request(os.environ["URL"] + path, body, headers))
    except urllib.error.HTTPError as refusal:
        reply = refusal
    return reply.status, json.load(reply)


def report(days_ago, flawed_packages, severity="high"):
    """Returns a report on the whole fleet, padded to the largest size."""
    problems = [{"id": f"CVE-2026-{n}", "severity": severity, "fixed_in": f"1.{n + 1}"} for n in range(FLAWS)]
    packages = [
        {"name": f"package-{n}", "version": "1.0", "problems": problems if n < flawed_packages else []}
        for n in range(PACKAGES)
    ]
    machines = [{"name": f"host-{n}", "packages": packages} for n in range(MACHINES)]
    at = datetime.now(timezone.utc) - timedelta(days=days_ago)
    body = json.dumps({"scanned_at": at.isoformat(), "machines": machines}, separators=(",", ":"))
    assert len(body) <= MAX_BODY
    return body.ljust(MAX_BODY).encode()


def wide_report():
    """Returns a report of 2,000 new machines with 95 findings each, in about 12 MiB."""
    problems = [{"id": f"CVE-2026-{1000 + n}", "severity": "high", "fixed_in": "1.1"} for n in range(5)]
    packages = [{"name": f"package-{n}", "version": "1.0", "problems": problems} for n in range(19)]
    machines = [{"name": f"node-{n}", "all_packages": True, "packages": packages} for n in range(2000)]
    at = datetime.now(timezone.utc).isoformat()
    return json.dumps({"scanned_at": at, "machines": machines}, separators=(",", ":")).encode()


def unrated_report():
    """Returns a report of 490 new machines with 1,000 unrated flaws each, in nearly 16 MiB."""
    problems = [{"id": str(n), "severity": "unknown"} for n in range(1000)]
    packages = [{"name": "linux", "version": "1.0", "problems": problems}]
    machines = [{"name": f"box-{n}", "packages": packages} for n in range(490)]
    at = datetime.now(timezone.utc).isoformat()
    return json.dumps({"scanned_at": at, "machines": machines}, separators=(",", ":")).encode()


server = start()
try:
    scanner = call(ADMIN, "/keys", b'{"name": "nightly", "role": "scanner"}')[1]["token"]
    first = report(20, FLAWED_PACKAGES)
    status, receipt = call(scanner, "/reports", first)
    assert status == 201 and receipt["counts"]["opened"] == FINDINGS, receipt

    server.kill()
    server.wait()
    server = start()
    assert call(scanner, "/reports", first) == (200, receipt)

    # Unrated flaws neither close findings nor open them.
    status, receipt = call(scanner, "/reports", report(10, FLAWED_PACKAGES, "UNKNOWN"))
    assert status == 201 and receipt["counts"]["skipped"] == FINDINGS, receipt
    status, receipt = call(scanner, "/reports", unrated_report())
    assert status == 201 and receipt["counts"]["skipped"] == 490 * 1000, receipt
    assert receipt["counts"]["opened"] == 0, receipt

    overdue = call(ADMIN, "/overdue")[1]
    assert overdue["overdue"]["total"] == FINDINGS, overdue["overdue"]
    assert len(overdue["updates"]) == FLAWED_PACKAGES
    [target] = overdue["updates"][0]["versions"]
    assert target["update_to"] == f"1.{FLAWS}" and len(target["machines"]) == MACHINES

    status, receipt = call(scanner, "/reports", report(1, 1))
    assert status == 201 and receipt["counts"]["closed"] == FINDINGS - MACHINES * FLAWS, receipt
    assert call(ADMIN, "/overdue")[1]["overdue"]["total"] == MACHINES * FLAWS

    # A long name, which each event repeats, brings this report's findings and history near 64 MiB.
    named = call(ADMIN, "/keys", json.dumps({"name": "s" * 120, "role": "scanner"}).encode())[1]["token"]
    status, receipt = call(named, "/reports", wide_report())
    assert status == 201 and receipt["counts"]["opened"] == 2000 * 95, receipt

    server.terminate()
    assert server.wait(30) == 0, "the server didn't stop cleanly"
finally:
    server.kill()
