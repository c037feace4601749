#!/usr/bin/env python3
"""Two copies of the built program audit one log, while one of them is killed and restarted.

The log has full pages of the largest entries allowed, and a package with thousands of versions.
Once they've caught up, the log changes its last entry, and then puts it back. Last, it loses an
entry, and asks for a day's pause in a reply that's cut off.
Set ENTRIES to try a longer one.
"""
import csv
import http.server
import io
import json
import os
import subprocess
import threading
import time
import urllib.error
import urllib.parse
import urllib.request

ENTRIES = int(os.environ.get("ENTRIES", 8000))
PORT = int(os.environ["PORT"])
TOKEN = os.urandom(16).hex()
REQUESTS_PER_MINUTE = 600


def make_log():
    """Returns the entries, and the (kind, position, earlier position) of each finding."""
    log, findings = [], []

    def add(package, version, digest=None):
        entry = {"position": len(log), "kind": "yank", "package": package, "version": version}
        log.append({**entry, "kind": "publish", "digest": digest} if digest else entry)
        return len(log) - 1

    # These are random, so that Postgres can't compress them to fit its index.
    for _ in range(1000):
        package, version = os.urandom(500).hex(), ".".join(str(1 + b % 9) for b in os.urandom(128))
        first = add(package, version, os.urandom(500).hex())
        findings.append(("changed_digest", add(package, version, os.urandom(500).hex()), first))

    while len(log) < ENTRIES:
        minor = len(log)
        highest = add("busy", f"1.{minor}", "a")
        findings.append(("regression", add("busy", f"1.{minor}-rc.1", "b"), highest))
        add("busy", f"2.{minor}", "c")
        add("busy", f"2.{minor}")
        add("busy", f"1.{minor}", "a")

    return log, findings


log, expected = make_log()
asked_at = []
is_busy = False


class LogServer(http.server.BaseHTTPRequestHandler):
    def do_GET(self):
        asked_at.append(time.monotonic())
        if is_busy:
            head = b"HTTP/1.1 503 Busy\r\nRetry-After: 86400\r\nContent-Length: 100\r\n\r\n"
            self.wfile.write(head + b"slow")
            return
        query = urllib.parse.parse_qs(urllib.parse.urlsplit(self.path).query)
        start, limit = int(query["start"][0]), int(query["limit"][0])
        body = json.dumps({"entries": log[start : start + limit]}).encode()
        self.send_response(200)
        self.end_headers()

        # There's no content-length, so only the JSON shows that the third reply is cut off.
        self.wfile.write(body[:-5] if len(asked_at) == 3 else body)

    def log_message(self, *_):
        pass


def start_copy(port):
    settings = {
        "PORT": str(port),
        "AUDITOR_TOKEN": TOKEN,
        "LOG_URL": f"http://127.0.0.1:{PORT + 2}",
        "LOG_REQUESTS_PER_MINUTE": str(REQUESTS_PER_MINUTE),
        "BATCH_SIZE": "1000",
        "POLL_INTERVAL": "1s",
    }
    return subprocess.Popen([os.environ["PROGRAM"]], env={**os.environ, **settings})


def get(path, port=PORT):
    request = urllib.request.Request(
        f"http://127.0.0.1:{port}{path}", headers={"Authorization": f"Bearer {TOKEN}"}
    )
    with urllib.request.urlopen(request, timeout=60) as reply:
        return reply.read().decode("utf-8-sig")


def wait_for(is_reached, port=PORT):
    deadline, status = time.monotonic() + 120 + ENTRIES / 200, None
    while time.monotonic() < deadline:
        try:
            status = json.loads(get("/status", port))
            if is_reached(status):
                return status
        except urllib.error.URLError as error:
            if not isinstance(error.reason, ConnectionRefusedError):
                raise
        time.sleep(0.1)
    raise AssertionError(f"the audit got no further than {status}")


server = http.server.ThreadingHTTPServer(("127.0.0.1", PORT + 2), LogServer)
threading.Thread(target=server.serve_forever, daemon=True).start()
copies = [start_copy(PORT), start_copy(PORT + 1)]
try:
    wait_for(lambda status: status["next_position"] >= 3000)
    copies[1].kill()
    copies[1].wait()
    copies[1] = start_copy(PORT + 1)
    status = wait_for(lambda status: status["caught_up"])
    assert (status["next_position"], status["changed_position"]) == (len(log), None), status

    last = len(log) - 1
    original = log[last]
    log[last:] = [{**original, "digest": "swapped"}, {**original, "position": last + 1}]
    wait_for(lambda status: f"has changed at position {last}" in (status["last_error"] or ""))
    assert json.loads(get("/status"))["next_position"] == last + 1
    log[last] = original
    wait_for(lambda status: status["next_position"] == len(log) and not status["last_error"])
    mended = wait_for(lambda status: status["caught_up"], PORT + 1)
    assert mended["changed_position"] == last and mended["changed_at"], mended

    rows = list(csv.DictReader(io.StringIO(get("/findings.csv"))))
    found = [(row["kind"], int(row["position"]), int(row["earlier_position"])) for row in rows]
    assert found == expected, f"{len(found)} findings, and {len(expected)} were expected"
    for row in rows:
        later, earlier = log[int(row["position"])], log[int(row["earlier_position"])]
        named = [row[column].lstrip("'") for column in ("package", "digest", "earlier_digest")]
        assert named == [later["package"], later["digest"], earlier["digest"]], row

    log.pop()
    wait_for(lambda status: status["changed_position"] == len(log))
    is_busy = True
    paused = wait_for(lambda status: "pause" in status["last_error"])
    assert f"has changed at position {len(log)}" in paused["last_error"], paused
    assert paused["changed_at"] > mended["changed_at"] and not paused["caught_up"], paused
    asked = len(asked_at)
    copies[0].kill()
    copies[0].wait()
    copies[0] = start_copy(PORT)
    for port in (PORT, PORT + 1):
        assert wait_for(lambda _: True, port) == paused
    time.sleep(3)
    assert len(asked_at) == asked, "the log was asked during its pause"

    gap = min(after - before for before, after in zip(asked_at, asked_at[1:]))
    assert gap >= 60 / REQUESTS_PER_MINUTE, f"two requests were {gap} s apart"
finally:
    for copy in copies:
        copy.kill()
        copy.wait()
