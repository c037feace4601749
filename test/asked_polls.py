#!/usr/bin/env python3
"""A reviewer asks for polls through two copies of the built program, whose interval is an hour.

Requests come at any point in a poll, many come at once, and a copy is killed once it has answered.
"""
import concurrent.futures
import json
import random
import threading
import time

from harness import Copy, FakeLog, becomes_true, reviewers

SETTINGS = {"REVIEWERS": reviewers("ann"), "POLL_INTERVAL": "1h"}


class SlowLog(FakeLog):
    def reply(self, page):
        time.sleep(0.05)  # So the page can be out of date when it arrives.
        return super().reply(page)

    def is_resting(self):
        return time.monotonic() - self.asked_at[-1] > 2


def publish(package, version, digest):
    entry = {"kind": "publish", "package": package, "version": version, "digest": digest}
    log.entries.append({**entry, "position": len(log.entries)})


def ask(copy):
    status, text = copy.call("ann", "POST", "/poll")
    assert (status, json.loads(text)) == (202, {"requested": True}), text


def is_caught_up(status):
    """For use after a request, while the log isn't growing."""
    assert not status["caught_up"] or status["next_position"] == len(log.entries), status
    return status["caught_up"]


def wait_to_rest():
    assert becomes_true(log.is_resting, 30)


def ask_through_a_second_copy():
    second.start()
    second.wait_for_end_of(log, 60)
    wait_to_rest()
    publish("pad", "1.0.0", "F")
    ask(second)
    first.wait_for(is_caught_up, 10)
    second.wait_for_end_of(log, 10)
    assert first.findings() == [("changed_digest", 1, 0)]


def ask_as_the_last_poll_ends():
    for turn in range(15):
        # An empty poll follows each batch. This waits for its second request, which is its last.
        asked = len(log.asked_at)
        assert becomes_true(lambda: len(log.asked_at) >= asked + 2 or log.is_resting(), 30)
        time.sleep(random.uniform(0.03, 0.07))
        publish("pad", f"2.{turn}", "A")
        one, other = (second, first) if turn % 2 else (first, second)
        ask(one)
        is_caught_up(other.status())
        first.wait_for_end_of(log, 10)


def keep_asking(copy, stop):
    while not stop.is_set():
        ask(copy)
        time.sleep(0.02)


def ask_from_all_sides():
    wait_to_rest()
    stop = threading.Event()
    with concurrent.futures.ThreadPoolExecutor(32) as pool:
        askers = [pool.submit(keep_asking, copy, stop) for copy in [first, second] * 16]
        try:
            time.sleep(3)
            for patch in range(1200):
                publish("ink", f"1.0.{patch}", "C")
            first.wait_for_end_of(log, 60)
        finally:
            stop.set()
    for asker in askers:
        asker.result()
    second.wait_for(is_caught_up, 10)


def ask_a_copy_that_then_dies():
    wait_to_rest()
    publish("pad", "0.9.0", "E")
    ask(second)
    second.kill()
    first.wait_for(is_caught_up, 60)


log = SlowLog([])
publish("pad", "1.0.0", "A")
log.serve()
with Copy(0, **SETTINGS) as first, Copy(1, **SETTINGS) as second:
    first.start()
    first.wait_for_end_of(log, 60)
    ask_through_a_second_copy()
    ask_as_the_last_poll_ends()
    ask_from_all_sides()
    ask_a_copy_that_then_dies()
    found = first.findings()
    assert found == [("changed_digest", 1, 0), ("regression", 1217, 16)], found
    log.check_request_limit()
