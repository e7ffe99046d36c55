"""Helpers for the scripts that run the built server."""
import json
import os
import subprocess
import time
import urllib.error
import urllib.request
from concurrent.futures import ThreadPoolExecutor
from datetime import datetime, timedelta, timezone

ADMIN = "a-long-token-for-the-admin"
TODAY = datetime.now(timezone.utc)

max_call_seconds = None


def start(**more_settings):
    settings = dict(os.environ, ADMIN_TOKENS=f"root:{ADMIN}", **more_settings)
    server = subprocess.Popen([os.environ["PROGRAM"]], env=settings, stdout=subprocess.PIPE)
    assert server.stdout.readline(), "the server didn't start"
    return server


def kill(server):
    server.kill()
    server.wait()


def stop(server, seconds=60):
    server.terminate()
    assert server.wait(seconds) == 0, "the server didn't stop cleanly"


def limit_calls_to(seconds):
    """From now on, each call has to take less than this."""
    global max_call_seconds
    max_call_seconds = seconds


def encode(body):
    return json.dumps(body, separators=(",", ":")).encode()


def call(status, token, method, path, body=None):
    """Returns the reply's body, which has to come with this status. A body of bytes is sent as it is."""
    headers = {"authorization": f"Bearer {token}", "content-type": "application/json"}
    data = body if body is None or isinstance(body, bytes) else encode(body)
    began = time.monotonic()
    try:
        reply = urllib.request.urlopen(urllib.request.Request(os.environ["URL"] + path, data, headers, method=method))
    except urllib.error.HTTPError as refusal:
        reply = refusal
    answer, seconds = json.load(reply), time.monotonic() - began
    assert reply.status == status, (path, reply.status, str(answer)[:500])
    assert max_call_seconds is None or seconds < max_call_seconds, (path, seconds)
    return answer


def in_days(days):
    return (TODAY + timedelta(days=days)).isoformat()


def key(name, role):
    return call(201, ADMIN, "POST", "/keys", {"name": name, "role": role})["token"]


def describe(machines, owner, exposure="internet"):
    description = {"owner": owner, "exposure": exposure}
    with ThreadPoolExecutor(16) as pool:
        list(pool.map(lambda name: call(200, ADMIN, "PUT", f"/machines/{name}", description), machines))


def flawed(package, flaws=("CVE-1",), severity="high"):
    """Returns a list of one package, which has these flaws and no fix for them."""
    problems = [{"id": flaw, "severity": severity} for flaw in flaws]
    return [{"name": package, "version": "1.0", "problems": problems}]


def report_body(days_ago, machines, packages, all_packages=False):
    scanned = [{"name": name, "all_packages": all_packages, "packages": packages} for name in machines]
    return encode({"scanned_at": in_days(-days_ago), "machines": scanned})


def report(scanner, days_ago, machines, packages, all_packages=False):
    """Reports the same packages on each machine, and returns the receipt's counts."""
    return call(201, scanner, "POST", "/reports", report_body(days_ago, machines, packages, all_packages))["counts"]


def overdue_updates(reader, query):
    """Yields each update in the overdue list, following `next` from page to page."""
    position = 0
    while position is not None:
        page = call(200, reader, "GET", f"/overdue?{query}&from={position}")
        assert page["updates"], "a page has no updates"
        yield from page["updates"]
        position = page["next"]
