#!/usr/bin/env python3
"""Reads the overdue list of a million findings, however they're spread over machines and packages.

It takes about ten minutes, so the gate doesn't run it. After `stet build`, run it from the
project's top. To try only some shapes, give their names.
"""
import os
import sys
import tempfile
import time

sys.path.insert(0, os.path.join(os.path.dirname(__file__), "..", "test"))
from server import ADMIN, call, key, kill, report, start

# Each has a million findings: its machines, its packages, the flaws in each, and its names' size.
SHAPES = {
    "square": (1000, 1000, 1, 20),
    "many-flaws": (100, 10, 1000, 20),
    "full-groups": (50, 20_000, 1, 20),
    "one-package": (1_000_000, 1, 1, 20),
    "one-machine": (1, 1_000_000, 1, 20),
    "longest-square": (5000, 200, 1, 253),
    "longest-one-package": (1_000_000, 1, 1, 253),
    "longest-packages": (50, 1_000_000, 1, 253),
}


def fill(machines, packages, flaws, size):
    """Gives each machine every package, or its share of them if that would be over a million."""
    scanner, batch = key("nightly", "scanner"), 50_000 if size < 100 else 10_000
    problems = [{"id": f"CVE-{n}".ljust(size, "X"), "severity": "high", "fixed_in": "2".ljust(size, "0")} for n in range(flaws)]
    each = min(packages, 1_000_000 // machines)
    wide, deep = max(1, batch // (each * flaws)), min(each, batch)
    for machine in range(0, machines, wide):
        names = [f"host-{n}-".ljust(size, "x") for n in range(machine, min(machine + wide, machines))]
        for first in range(0, each, deep):
            numbers = ((machine * each + n) % packages for n in range(first, first + deep))
            listed = [{"name": f"pkg-{n}-".ljust(size, "x"), "version": "1", "problems": problems} for n in numbers]
            report(scanner, 40, names, listed)
    return machines * each // packages


def check(name, machines, packages, flaws, size):
    with tempfile.TemporaryDirectory() as folder:
        server = start(DATA=folder)
        try:
            machines_each = fill(machines, packages, flaws, size)
            for position, limit in [(0, 1), (0, 200), (packages - 1, 50)]:
                began = time.monotonic()
                page = call(200, ADMIN, "GET", f"/overdue?from={position}&limit={limit}")
                end = position + len(page["updates"])
                print(f"{name}: updates {position} to {end} in {time.monotonic() - began:.1f} s", flush=True)
                assert page["overdue"]["total"] == 1_000_000 and position < end <= position + limit
                assert page["next"] == (end if end < packages else None)
                for update in page["updates"]:
                    [target] = update["versions"]
                    assert len(target["machines"]) == machines_each
                    assert len(update["findings"]) == min(50, machines_each * flaws)
        finally:
            kill(server)


os.environ.setdefault("PROGRAM", "tmp/main")
os.environ.setdefault("PORT", "8099")
os.environ.setdefault("URL", f"http://127.0.0.1:{os.environ['PORT']}")
for shape in sys.argv[1:] or SHAPES:
    check(shape, *SHAPES[shape])
