#!/usr/bin/env python3
"""Two copies of the built program audit one log, while they're killed and the log misbehaves.

The log has full pages of the largest entries allowed, and a package with thousands of versions.
Set ENTRIES to try a longer one.
"""
import os
import time

from harness import Copy, FakeLog

ENTRIES = int(os.environ.get("ENTRIES", 8000))
TIME_LIMIT = 120 + ENTRIES / 200
SETTINGS = {"BATCH_SIZE": "1000", "POLL_INTERVAL": "1s"}


def make_log():
    """Returns the entries, and the (kind, position, earlier position) of each finding."""
    log, findings = [], []

    def add(package, version, digest=None):
        entry = {"position": len(log), "kind": "yank", "package": package, "version": version}
        log.append({**entry, "kind": "publish", "digest": digest} if digest else entry)
        return len(log) - 1

    # These are random, so that Postgres can't compress them to fit its index.
    for _ in range(1000):
        package, version = os.urandom(500).hex(), ".".join(str(1 + b % 9) for b in os.urandom(128))
        first = add(package, version, os.urandom(500).hex())
        findings.append(("changed_digest", add(package, version, os.urandom(500).hex()), first))

    while len(log) < ENTRIES:
        minor = len(log)
        highest = add("busy", f"1.{minor}", "a")
        findings.append(("regression", add("busy", f"1.{minor}-rc.1", "b"), highest))
        add("busy", f"2.{minor}", "c")
        add("busy", f"2.{minor}")
        add("busy", f"1.{minor}", "a")

    return log, findings


class UnreliableLog(FakeLog):
    is_busy = False

    def reply(self, page):
        if self.is_busy:
            return b"HTTP/1.1 503 Busy\r\nRetry-After: 86400\r\nContent-Length: 100\r\n\r\nslow"

        # There's no content-length, so only the JSON shows that the third reply is cut off.
        return super().reply(page[:-5] if len(self.asked_at) == 3 else page)


def wait_for(is_reached):
    return first.wait_for(is_reached, TIME_LIMIT)


def catch_up_while_a_copy_is_killed():
    wait_for(lambda status: status["next_position"] >= 3000)
    second.kill()
    second.start()
    status = wait_for(lambda status: status["caught_up"])
    assert (status["next_position"], status["changed_position"]) == (len(entries), None), status


def change_the_last_entry_and_put_it_back():
    """Returns the time of the change, as the status gives it."""
    last = len(entries) - 1
    original = entries[last]
    entries[last:] = [{**original, "digest": "swapped"}, {**original, "position": last + 1}]
    wait_for(lambda status: f"has changed at position {last}" in (status["last_error"] or ""))
    assert first.status()["next_position"] == last + 1

    entries[last] = original
    wait_for(lambda status: status["next_position"] == len(entries) and not status["last_error"])
    mended = second.wait_for(lambda status: status["caught_up"], TIME_LIMIT)
    assert mended["changed_position"] == last and mended["changed_at"], mended
    return mended["changed_at"]


def check_the_sheet():
    found = first.findings()
    assert found == expected, f"{len(found)} findings, and {len(expected)} were expected"
    for row in first.download("/findings.csv"):
        later, earlier = entries[int(row["position"])], entries[int(row["earlier_position"])]
        named = [row[column].lstrip("'") for column in ("package", "digest", "earlier_digest")]
        assert named == [later["package"], later["digest"], earlier["digest"]], row


def lose_an_entry_and_pause_for_a_day(last_changed_at):
    entries.pop()
    wait_for(lambda status: status["changed_position"] == len(entries))
    log.is_busy = True
    paused = wait_for(lambda status: "pause" in status["last_error"])
    assert f"has changed at position {len(entries)}" in paused["last_error"], paused
    assert paused["changed_at"] > last_changed_at and not paused["caught_up"], paused

    asked = len(log.asked_at)
    first.kill()
    first.start()
    for copy in (first, second):
        assert copy.wait_for(lambda _: True, TIME_LIMIT) == paused
    time.sleep(3)
    assert len(log.asked_at) == asked, "the log was asked during its pause"


entries, expected = make_log()
log = UnreliableLog(entries)
log.serve()
with Copy(0, **SETTINGS) as first, Copy(1, **SETTINGS) as second:
    first.start()
    second.start()
    catch_up_while_a_copy_is_killed()
    changed_at = change_the_last_entry_and_put_it_back()
    check_the_sheet()
    lose_an_entry_and_pause_for_a_day(changed_at)
    log.check_request_limit()
