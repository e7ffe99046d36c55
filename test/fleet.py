#!/usr/bin/env python3
"""Runs the built server on reports near the largest size, and kills it in between.

It starts in an empty folder, with the program in PROGRAM, a free port in PORT and its address in URL.
"""
from server import ADMIN, call, flawed, key, kill, report, report_body, start, stop

MAX_BODY = 16 << 20
MACHINES, PACKAGES, FLAWED_PACKAGES, FLAWS = 400, 500, 25, 10
FINDINGS = MACHINES * FLAWED_PACKAGES * FLAWS


def largest_body(days_ago, flawed_packages, severity="high"):
    """Returns a report on the whole fleet, padded to the largest size."""
    problems = [{"id": f"CVE-2026-{n}", "severity": severity, "fixed_in": f"1.{n + 1}"} for n in range(FLAWS)]
    packages = [
        {"name": f"package-{n}", "version": "1.0", "problems": problems if n < flawed_packages else []}
        for n in range(PACKAGES)
    ]
    body = report_body(days_ago, [f"host-{n}" for n in range(MACHINES)], packages)
    assert len(body) <= MAX_BODY
    return body.ljust(MAX_BODY)


server = start()
try:
    scanner = key("nightly", "scanner")
    first = largest_body(20, FLAWED_PACKAGES)
    receipt = call(201, scanner, "POST", "/reports", first)
    assert receipt["counts"]["opened"] == FINDINGS, receipt

    kill(server)
    server = start()
    assert call(200, scanner, "POST", "/reports", first) == receipt

    # Unrated flaws neither close findings nor open them. The second report is nearly 16 MiB.
    receipt = call(201, scanner, "POST", "/reports", largest_body(10, FLAWED_PACKAGES, "UNKNOWN"))
    assert receipt["counts"]["skipped"] == FINDINGS, receipt
    unrated = flawed("linux", [str(n) for n in range(1000)], "unknown")
    counts = report(scanner, 0, [f"box-{n}" for n in range(490)], unrated)
    assert counts["skipped"] == 490 * 1000 and counts["opened"] == 0, counts

    overdue = call(200, ADMIN, "GET", "/overdue")
    assert overdue["overdue"]["total"] == FINDINGS, overdue["overdue"]
    assert len(overdue["updates"]) == FLAWED_PACKAGES
    [target] = overdue["updates"][0]["versions"]
    assert target["update_to"] == f"1.{FLAWS}" and len(target["machines"]) == MACHINES

    receipt = call(201, scanner, "POST", "/reports", largest_body(1, 1))
    assert receipt["counts"]["closed"] == FINDINGS - MACHINES * FLAWS, receipt
    assert call(200, ADMIN, "GET", "/overdue")["overdue"]["total"] == MACHINES * FLAWS

    # This report of about 12 MiB has 2,000 new machines with 95 findings each. A long name, which
    # each event repeats, brings its findings and history near 64 MiB.
    problems = [{"id": f"CVE-2026-{1000 + n}", "severity": "high", "fixed_in": "1.1"} for n in range(5)]
    packages = [{"name": f"package-{n}", "version": "1.0", "problems": problems} for n in range(19)]
    counts = report(key("s" * 120, "scanner"), 0, [f"node-{n}" for n in range(2000)], packages, all_packages=True)
    assert counts["opened"] == 2000 * 95, counts

    stop(server, seconds=30)
finally:
    kill(server)
