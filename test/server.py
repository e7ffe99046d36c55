"""Helpers for the scripts that run the built server."""
import json
import os
import subprocess
import urllib.error
import urllib.request
from concurrent.futures import ThreadPoolExecutor
from datetime import datetime, timedelta, timezone

ADMIN = "a-long-token-for-the-admin"
TODAY = datetime.now(timezone.utc)


def start(**more_settings):
    settings = dict(os.environ, ADMIN_TOKENS=f"root:{ADMIN}", **more_settings)
    server = subprocess.Popen([os.environ["PROGRAM"]], env=settings, stdout=subprocess.PIPE)
    assert server.stdout.readline(), "the server didn't start"
    return server


def kill(server):
    server.kill()
    server.wait()


def stop(server):
    server.terminate()
    assert server.wait(60) == 0, "the server didn't stop cleanly"


def call(status, token, method, path, body=None):
    """Returns the reply's body, which has to come with this status."""
    headers = {"authorization": f"Bearer {token}", "content-type": "application/json"}
    data = None if body is None else json.dumps(body, separators=(",", ":")).encode()
    try:
        reply = urllib.request.urlopen(urllib.request.Request(os.environ["URL"] + path, data, headers, method=method))
    except urllib.error.HTTPError as refusal:
        reply = refusal
    answer = json.load(reply)
    assert reply.status == status, (path, reply.status, str(answer)[:500])
    return answer


def in_days(days):
    return (TODAY + timedelta(days=days)).isoformat()


def key(name, role):
    return call(201, ADMIN, "POST", "/keys", {"name": name, "role": role})["token"]


def describe(machines, owner):
    description = {"owner": owner, "exposure": "internet"}
    with ThreadPoolExecutor(16) as pool:
        list(pool.map(lambda name: call(200, ADMIN, "PUT", f"/machines/{name}", description), machines))


def report(scanner, days_ago, machines, packages, all_packages=False):
    """Reports the same packages on each machine, and returns the receipt's counts."""
    scanned = [{"name": name, "all_packages": all_packages, "packages": packages} for name in machines]
    return call(201, scanner, "POST", "/reports", {"scanned_at": in_days(-days_ago), "machines": scanned})["counts"]


def overdue_updates(reader, query):
    """Yields each update in the overdue list, following `next` from page to page."""
    position = 0
    while position is not None:
        page = call(200, reader, "GET", f"/overdue?{query}&from={position}")
        assert page["updates"], "a page has no updates"
        yield from page["updates"]
        position = page["next"]
