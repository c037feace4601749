#!/usr/bin/env python3
"""Reviewers decide through two copies of the built program, while the sheets are downloaded.

They race for the same findings, send the largest requests allowed, and lose a copy part way.
"""
import concurrent.futures
import csv
import http.client
import http.server
import io
import json
import os
import subprocess
import threading
import time
import urllib.error
import urllib.parse
import urllib.request

PORT = int(os.environ["PORT"])
TOKENS = {name: os.urandom(16).hex() for name in ("auditor", "ann", "bob")}
STATES = ["open", "benign", "confirmed"]

# Each entry is unreadable, so there's a finding at every position.
log = [{"position": position} for position in range(2000)]


class LogServer(http.server.BaseHTTPRequestHandler):
    def do_GET(self):
        query = urllib.parse.parse_qs(urllib.parse.urlsplit(self.path).query)
        start, limit = int(query["start"][0]), int(query["limit"][0])
        self.send_response(200)
        self.end_headers()
        self.wfile.write(json.dumps({"entries": log[start : start + limit]}).encode())

    def log_message(self, *_):
        pass


def start_copy(copy):
    settings = {
        "PORT": str(PORT + copy),
        "AUDITOR_TOKEN": TOKENS["auditor"],
        "REVIEWERS": f"ann:{TOKENS['ann']},bob:{TOKENS['bob']}",
        "LOG_URL": f"http://127.0.0.1:{PORT + 2}",
        "LOG_REQUESTS_PER_MINUTE": "600",
        "POLL_INTERVAL": "1s",
    }
    return subprocess.Popen([os.environ["PROGRAM"]], env={**os.environ, **settings})


def call(copy, name, path, body=None):
    """Returns the status and the text of the reply."""
    request = urllib.request.Request(
        f"http://127.0.0.1:{PORT + copy}{path}",
        data=body and json.dumps(body).encode(),
        headers={"Authorization": f"Bearer {TOKENS[name]}"},
    )
    try:
        with urllib.request.urlopen(request, timeout=60) as reply:
            return reply.status, reply.read().decode("utf-8-sig")
    except urllib.error.HTTPError as refusal:
        return refusal.code, refusal.read().decode()


def decide(copy, positions, before, after, note):
    """ann uses one copy, and bob the other."""
    body = {"positions": list(positions), "from": before, "to": after, "note": note}
    return call(copy, ["ann", "bob"][copy], "/decisions", body)


def download(path):
    status, text = call(0, "auditor", path)
    assert status == 200, text
    return list(csv.DictReader(io.StringIO(text)))


def wait_to_catch_up(copy):
    deadline = time.monotonic() + 120
    while time.monotonic() < deadline:
        try:
            if json.loads(call(copy, "auditor", "/status")[1])["next_position"] == len(log):
                return
        except urllib.error.URLError as error:
            if not isinstance(error.reason, ConnectionRefusedError):
                raise
        time.sleep(0.1)
    raise AssertionError("the audit didn't catch up")


def race_in_pairs():
    for at in range(0, 200, 10):
        wanted = [[at + 3, at + 5], [at + 5, at + 9]]
        replies = list(pool.map(lambda c: decide(c, wanted[c], "open", "confirmed", "mine"), [0, 1]))
        assert sorted(status for status, _ in replies) == [200, 409], replies
        winner = 0 if replies[0][0] == 200 else 1
        assert f"position {at + 5} " in replies[1 - winner][1], replies
        confirmed = download(f"/findings.csv?state=confirmed&start={at}")
        assert [int(row["position"]) for row in confirmed] == wanted[winner], confirmed

    assert len(download("/decisions.csv")) == 40


def decide_apart_while_the_log_grows():
    log.extend({"position": position} for position in range(2000, 4000))
    statuses = list(
        pool.map(lambda at: decide(at % 2, [at], "open", "benign", "apart")[0], range(200, 1000))
    )
    assert set(statuses) == {200}, [status for status in statuses if status != 200]
    assert len(download("/findings.csv?state=benign")) == 800
    wait_to_catch_up(0)


def keep_moving(copy, accepted, stop):
    """Moves 1000 findings around the states, and adds each note that got 200 to `accepted`."""
    tries = 0
    while not stop.is_set():
        tries += 1
        note = f"copy {copy}, try {tries} ".ljust(1000, "x")
        before, after = STATES[tries % 3], STATES[(tries + 1) % 3]
        try:
            status, text = decide(copy, range(1000, 2000), before, after, note)
        except (OSError, http.client.HTTPException):
            assert copy == 1, "only that copy is killed"
            return
        assert status in (200, 409), text
        if status == 200:
            accepted.append(note)


def race_with_the_largest_requests():
    accepted, stop = [], threading.Event()
    movers = [pool.submit(keep_moving, copy, accepted, stop) for copy in (0, 1)]
    try:
        while len(accepted) < 16 and not movers[0].done():
            if len(accepted) >= 8:
                copies[1].kill()
            rows = download("/findings.csv?start=1000")[:1000]
            assert len({(row["state"], row["note"]) for row in rows}) == 1, "half of a request"
    finally:
        stop.set()
    for mover in movers:
        mover.result()

    histories = {}
    for row in download("/decisions.csv"):
        histories.setdefault(int(row.pop("position")), []).append(row)
    history = histories[1000]
    assert all(histories[position] == history for position in range(1000, 2000))
    assert [row["from"] for row in history] == ["open"] + [row["to"] for row in history[:-1]]

    # The copy that was killed may have saved one request that it didn't answer.
    saved = [row["note"] for row in history]
    assert set(accepted) <= set(saved) and len(saved) <= len(accepted) + 1


server = http.server.ThreadingHTTPServer(("127.0.0.1", PORT + 2), LogServer)
threading.Thread(target=server.serve_forever, daemon=True).start()
pool = concurrent.futures.ThreadPoolExecutor(32)
copies = [start_copy(0), start_copy(1)]
try:
    wait_to_catch_up(0)
    wait_to_catch_up(1)
    race_in_pairs()
    decide_apart_while_the_log_grows()
    race_with_the_largest_requests()
finally:
    for copy in copies:
        copy.kill()
        copy.wait()
