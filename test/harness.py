"""What the scripts share: a fake log, and copies of the built program that audit it.

This file has no #! line, so `stet test --scripts` doesn't run it as a script.
"""
import csv
import http.server
import io
import json
import os
import subprocess
import threading
import time
import urllib.error
import urllib.parse
import urllib.request

# Two copies listen on this port and the next, and the log on the one after.
PORT = int(os.environ["PORT"])
LOG_PORT = PORT + 2
REQUESTS_PER_MINUTE = 600
TOKENS = {name: os.urandom(16).hex() for name in ("auditor", "ann", "bob")}


class FakeLog:
    """Serves `entries`, and keeps the time of each request in `asked_at`."""

    def __init__(self, entries):
        self.entries, self.asked_at = entries, []

    def reply(self, page):
        """Returns the bytes to send for a page. A script can override this to misbehave."""
        return b"HTTP/1.0 200 OK\r\n\r\n" + page

    def serve(self):
        log = self

        class Handler(http.server.BaseHTTPRequestHandler):
            def do_GET(self):
                log.asked_at.append(time.monotonic())
                query = urllib.parse.parse_qs(urllib.parse.urlsplit(self.path).query)
                start, limit = int(query["start"][0]), int(query["limit"][0])
                page = json.dumps({"entries": log.entries[start : start + limit]})
                self.wfile.write(log.reply(page.encode()))

        server = http.server.ThreadingHTTPServer(("127.0.0.1", LOG_PORT), Handler)
        threading.Thread(target=server.serve_forever, daemon=True).start()

    def check_request_limit(self):
        gap = min(after - before for before, after in zip(self.asked_at, self.asked_at[1:]))
        assert gap >= 60 / REQUESTS_PER_MINUTE, f"two requests were {gap} s apart"


class Copy:
    """Copy 0 or 1 of the program. It's killed at the end of a `with`, if it was started."""

    def __init__(self, number, **settings):
        self.port, self.settings, self.process = PORT + number, settings, None

    def __enter__(self):
        return self

    def __exit__(self, *_):
        self.kill()

    def start(self):
        settings = {
            "PORT": str(self.port),
            "AUDITOR_TOKEN": TOKENS["auditor"],
            "LOG_URL": f"http://127.0.0.1:{LOG_PORT}",
            "LOG_REQUESTS_PER_MINUTE": str(REQUESTS_PER_MINUTE),
            **self.settings,
        }
        self.process = subprocess.Popen([os.environ["PROGRAM"]], env={**os.environ, **settings})

    def kill(self):
        if self.process:
            self.process.kill()
            self.process.wait()

    def call(self, caller, method, path, body=None):
        """Returns the status and the text of the reply."""
        request = urllib.request.Request(
            f"http://127.0.0.1:{self.port}{path}",
            method=method,
            data=body and json.dumps(body).encode(),
            headers={"Authorization": f"Bearer {TOKENS[caller]}"},
        )
        try:
            with urllib.request.urlopen(request, timeout=60) as reply:
                return reply.status, reply.read().decode("utf-8-sig")
        except urllib.error.HTTPError as refusal:
            return refusal.code, refusal.read().decode()

    def get(self, path):
        status, text = self.call("auditor", "GET", path)
        assert status == 200, (status, text)
        return text

    def status(self):
        return json.loads(self.get("/status"))

    def download(self, path):
        return list(csv.DictReader(io.StringIO(self.get(path))))

    def findings(self):
        """Returns the (kind, position, earlier position) of each finding."""
        rows = self.download("/findings.csv")
        return [(row["kind"], int(row["position"]), int(row["earlier_position"])) for row in rows]

    def wait_for(self, is_reached, seconds):
        """Returns the first status that `is_reached` accepts. The copy may still be starting."""
        status = None

        def read_status():
            nonlocal status
            try:
                status = self.status()
            except urllib.error.URLError as error:
                if isinstance(error.reason, ConnectionRefusedError):
                    return False
                raise
            return is_reached(status)

        assert becomes_true(read_status, seconds), f"after {seconds} s, the status was {status}"
        return status

    def wait_for_end_of(self, log, seconds):
        self.wait_for(lambda status: status["next_position"] == len(log.entries), seconds)


def reviewers(*names):
    """Returns the value of REVIEWERS that has these names."""
    return ",".join(f"{name}:{TOKENS[name]}" for name in names)


def becomes_true(condition, seconds):
    deadline = time.monotonic() + seconds
    while time.monotonic() < deadline:
        if condition():
            return True
        time.sleep(0.005)
    return False
