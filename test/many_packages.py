#!/usr/bin/env python3
"""Sends small reports about a fleet on which earlier scans have listed three million packages.

It starts in an empty folder, with the program in PROGRAM, a free port in PORT and its address in URL.
"""
from server import ADMIN, call, describe, flawed, key, kill, report, start, stop

MACHINES = [f"host-{n}" for n in range(2000)]
CLEAN = [{"name": f"libexample-pkg-{n:04}", "version": "1.0", "problems": []} for n in range(1500)]

server = start()
try:
    system, libraries, ann = key("system", "scanner"), key("libraries", "scanner"), key("ann", "owner")
    describe(MACHINES, "ann")
    for first in range(0, len(MACHINES), 125):
        report(system, 30, MACHINES[first : first + 125], CLEAN, all_packages=True)

    assert report(libraries, 20, MACHINES, flawed("log4j-core", severity="critical"))["opened"] == 2000
    assert call(200, ann, "GET", "/overdue")["overdue"]["total"] == 2000

    kill(server)
    server = start()
    assert report(libraries, 10, MACHINES, [], all_packages=True)["closed"] == 2000
    late = report(libraries, 35, MACHINES[:1], flawed("libexample-pkg-0001", severity="critical"))
    assert (late["opened"], late["closed"]) == (1, 1), late

    # The scanner that listed all those packages can retire the machines too.
    report(system, 5, MACHINES, [], all_packages=True)
    assert call(200, ADMIN, "GET", "/overdue")["overdue"]["total"] == 0
    stop(server)
finally:
    kill(server)
