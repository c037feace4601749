#!/usr/bin/env python3
"""Reviewers decide through two copies of the built program, while the sheets are downloaded.

They race for the same findings, send the largest requests allowed, and lose a copy part way.
"""
import concurrent.futures
import http.client
import threading

from harness import Copy, FakeLog, reviewers

SETTINGS = {"REVIEWERS": reviewers("ann", "bob"), "POLL_INTERVAL": "1s"}
STATES = ["open", "benign", "confirmed"]


def decide(copy, positions, before, after, note):
    """ann uses copy 0, and bob copy 1."""
    body = {"positions": list(positions), "from": before, "to": after, "note": note}
    return [first, second][copy].call(["ann", "bob"][copy], "POST", "/decisions", body)


def race_in_pairs():
    for at in range(0, 200, 10):
        wanted = [[at + 3, at + 5], [at + 5, at + 9]]
        replies = list(pool.map(lambda c: decide(c, wanted[c], "open", "confirmed", "mine"), [0, 1]))
        assert sorted(status for status, _ in replies) == [200, 409], replies
        winner = 0 if replies[0][0] == 200 else 1
        assert f"position {at + 5} " in replies[1 - winner][1], replies
        confirmed = first.download(f"/findings.csv?state=confirmed&start={at}")
        assert [int(row["position"]) for row in confirmed] == wanted[winner], confirmed

    assert len(first.download("/decisions.csv")) == 40


def decide_apart_while_the_log_grows():
    log.entries.extend({"position": position} for position in range(2000, 4000))
    statuses = list(
        pool.map(lambda at: decide(at % 2, [at], "open", "benign", "apart")[0], range(200, 1000))
    )
    assert set(statuses) == {200}, [status for status in statuses if status != 200]
    assert len(first.download("/findings.csv?state=benign")) == 800
    first.wait_for_end_of(log, 120)


def keep_moving(copy, accepted, stop):
    """Moves 1000 findings around the states, and adds each note that got 200 to `accepted`."""
    tries = 0
    while not stop.is_set():
        tries += 1
        note = f"copy {copy}, try {tries} ".ljust(1000, "x")
        before, after = STATES[tries % 3], STATES[(tries + 1) % 3]
        try:
            status, text = decide(copy, range(1000, 2000), before, after, note)
        except (OSError, http.client.HTTPException):
            assert copy == 1, "only that copy is killed"
            return
        assert status in (200, 409), text
        if status == 200:
            accepted.append(note)


def race_with_the_largest_requests():
    accepted, stop = [], threading.Event()
    movers = [pool.submit(keep_moving, copy, accepted, stop) for copy in (0, 1)]
    try:
        while len(accepted) < 16 and not movers[0].done():
            if len(accepted) >= 8:
                second.kill()
            rows = first.download("/findings.csv?start=1000")[:1000]
            assert len({(row["state"], row["note"]) for row in rows}) == 1, "half of a request"
    finally:
        stop.set()
    for mover in movers:
        mover.result()

    histories = {}
    for row in first.download("/decisions.csv"):
        histories.setdefault(int(row.pop("position")), []).append(row)
    history = histories[1000]
    assert all(histories[position] == history for position in range(1000, 2000))
    assert [row["from"] for row in history] == ["open"] + [row["to"] for row in history[:-1]]

    # The copy that was killed may have saved one request that it didn't answer.
    saved = [row["note"] for row in history]
    assert set(accepted) <= set(saved) and len(saved) <= len(accepted) + 1


# Each entry is unreadable, so there's a finding at every position.
log = FakeLog([{"position": position} for position in range(2000)])
log.serve()
pool = concurrent.futures.ThreadPoolExecutor(32)
with Copy(0, **SETTINGS) as first, Copy(1, **SETTINGS) as second:
    first.start()
    second.start()
    first.wait_for_end_of(log, 120)
    second.wait_for_end_of(log, 120)
    race_in_pairs()
    decide_apart_while_the_log_grows()
    race_with_the_largest_requests()
