#!/usr/bin/env python3
"""A reviewer asks for polls through two copies of the built program, whose interval is an hour.

Requests come at any point in a poll, many come at once, and a copy is killed once it has answered.
"""
import concurrent.futures
import csv
import http.server
import io
import json
import os
import random
import subprocess
import threading
import time
import urllib.error
import urllib.parse
import urllib.request

PORT = int(os.environ["PORT"])
TOKEN = os.urandom(16).hex()
REQUESTS_PER_MINUTE = 600

log, asked_at = [], []


def publish(package, version, digest):
    entry = {"kind": "publish", "package": package, "version": version, "digest": digest}
    log.append({**entry, "position": len(log)})


class LogServer(http.server.BaseHTTPRequestHandler):
    def do_GET(self):
        asked_at.append(time.monotonic())
        query = urllib.parse.parse_qs(urllib.parse.urlsplit(self.path).query)
        start, limit = int(query["start"][0]), int(query["limit"][0])
        body = json.dumps({"entries": log[start : start + limit]}).encode()
        time.sleep(0.05)  # So the page can be out of date when it arrives.
        self.send_response(200)
        self.end_headers()
        self.wfile.write(body)

    def log_message(self, *_):
        pass


def start_copy(copy):
    settings = {
        "PORT": str(PORT + copy),
        "AUDITOR_TOKEN": os.urandom(16).hex(),
        "REVIEWERS": f"ann:{TOKEN}",
        "LOG_URL": f"http://127.0.0.1:{PORT + 2}",
        "LOG_REQUESTS_PER_MINUTE": str(REQUESTS_PER_MINUTE),
        "POLL_INTERVAL": "1h",
    }
    return subprocess.Popen([os.environ["PROGRAM"]], env={**os.environ, **settings})


def call(copy, method, path):
    """Returns the status and the text of the reply, and raises an error for a refusal."""
    request = urllib.request.Request(
        f"http://127.0.0.1:{PORT + copy}{path}",
        method=method,
        headers={"Authorization": f"Bearer {TOKEN}"},
    )
    with urllib.request.urlopen(request, timeout=60) as reply:
        return reply.status, reply.read().decode("utf-8-sig")


def ask(copy):
    status, text = call(copy, "POST", "/poll")
    assert (status, json.loads(text)) == (202, {"requested": True}), text


def wait_until(is_reached, seconds):
    deadline = time.monotonic() + seconds
    while time.monotonic() < deadline:
        try:
            if is_reached():
                return
        except urllib.error.URLError as error:
            if not isinstance(error.reason, ConnectionRefusedError):
                raise
        time.sleep(0.005)
    raise AssertionError(f"that didn't happen within {seconds} s")


def wait_to_catch_up(copy, seconds):
    wait_until(
        lambda: json.loads(call(copy, "GET", "/status")[1])["next_position"] == len(log), seconds
    )


def is_caught_up(copy):
    """For use after a request, while the log isn't growing."""
    status = json.loads(call(copy, "GET", "/status")[1])
    assert not status["caught_up"] or status["next_position"] == len(log), status
    return status["caught_up"]


def wait_to_rest():
    wait_until(lambda: time.monotonic() - asked_at[-1] > 2, 30)


def findings():
    rows = csv.DictReader(io.StringIO(call(0, "GET", "/findings.csv")[1]))
    return [(row["kind"], int(row["position"]), int(row["earlier_position"])) for row in rows]


def ask_through_a_second_copy():
    copies.append(start_copy(1))
    wait_to_catch_up(1, 60)
    wait_to_rest()
    publish("pad", "1.0.0", "F")
    ask(1)
    wait_until(lambda: is_caught_up(0), 10)
    wait_to_catch_up(1, 10)
    assert findings() == [("changed_digest", 1, 0)]


def ask_as_the_last_poll_ends():
    for turn in range(15):
        # An empty poll follows each batch. This waits for its second request, which is its last.
        asked = len(asked_at)
        wait_until(lambda: len(asked_at) >= asked + 2 or time.monotonic() - asked_at[-1] > 2, 30)
        time.sleep(random.uniform(0.03, 0.07))
        publish("pad", f"2.{turn}", "A")
        ask(turn % 2)
        is_caught_up(1 - turn % 2)
        wait_to_catch_up(0, 10)


def keep_asking(copy, stop):
    while not stop.is_set():
        ask(copy)
        time.sleep(0.02)


def ask_from_all_sides():
    wait_to_rest()
    stop = threading.Event()
    with concurrent.futures.ThreadPoolExecutor(32) as pool:
        askers = [pool.submit(keep_asking, at % 2, stop) for at in range(32)]
        try:
            time.sleep(3)
            for patch in range(1200):
                publish("ink", f"1.0.{patch}", "C")
            wait_to_catch_up(0, 60)
        finally:
            stop.set()
    for asker in askers:
        asker.result()
    wait_until(lambda: is_caught_up(1), 10)


def ask_a_copy_that_then_dies():
    wait_to_rest()
    publish("pad", "0.9.0", "E")
    ask(1)
    copies[1].kill()
    wait_until(lambda: is_caught_up(0), 60)


publish("pad", "1.0.0", "A")
server = http.server.ThreadingHTTPServer(("127.0.0.1", PORT + 2), LogServer)
threading.Thread(target=server.serve_forever, daemon=True).start()
copies = [start_copy(0)]
try:
    wait_to_catch_up(0, 60)
    ask_through_a_second_copy()
    ask_as_the_last_poll_ends()
    ask_from_all_sides()
    ask_a_copy_that_then_dies()
    assert findings() == [("changed_digest", 1, 0), ("regression", 1217, 16)], findings()
    gap = min(after - before for before, after in zip(asked_at, asked_at[1:]))
    assert gap >= 60 / REQUESTS_PER_MINUTE, f"two requests were {gap} s apart"
finally:
    for copy in copies:
        copy.kill()
        copy.wait()
