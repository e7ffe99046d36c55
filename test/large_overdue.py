#!/usr/bin/env python3
"""Reads an overdue list of 900,000 findings, on 9,000 machines.

It starts in an empty folder, with the program in PROGRAM, a free port in PORT and its address in URL.
"""
from server import ADMIN, call, describe, key, kill, overdue_updates, report, start, stop

MACHINES = [f"host-{n:05}.prod.eu-west-1.example.com" for n in range(1, 9001)]
NAMES = [f"pkg-{n:02}" for n in range(100)]
FLAW = {"id": "CVE-1", "severity": "high", "fixed_in": "3.0.2-0ubuntu1.10"}
TARGETS = [{"update_to": FLAW["fixed_in"], "machines": MACHINES}]

server = start()
try:
    scanner, ann = key("nightly", "scanner"), key("ann", "owner")
    describe(MACHINES, "ann")
    packages = [{"name": name, "version": "3.0.2", "problems": [FLAW]} for name in NAMES]
    for first in range(0, len(MACHINES), 1000):
        report(scanner, 40, MACHINES[first : first + 1000], packages)

    for reader in [ann, ADMIN]:
        page = call(200, reader, "GET", "/overdue?limit=1")
        [update] = page["updates"]
        assert page["overdue"]["total"] == 900_000 and page["next"] == 1
        assert (update["package"], update["clears"]["total"], update["versions"]) == ("pkg-00", 9000, TARGETS)

    for reader, query in [(ann, ""), (ADMIN, "limit=200")]:
        listed = [(update["package"], update["versions"] == TARGETS) for update in overdue_updates(reader, query)]
        assert listed == [(name, True) for name in NAMES], listed
    stop(server)
finally:
    kill(server)
