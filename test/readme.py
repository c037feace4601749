#!/usr/bin/env python3
"""Runs README.md's example as it's written, with the built program and ports that are free."""
import contextlib
import os
import pathlib
import re
import signal
import subprocess

from harness import LOG_PORT, PORT

PROJECT = pathlib.Path(__file__).resolve().parent.parent


def blocks(language):
    return re.findall(rf"```{language}\n(.*?)```", (PROJECT / "README.md").read_text(), re.S)


def run(*commands):
    """Returns the last command's exit code, and all that was printed. It stops what they start."""
    stand_ins = {"8080": str(PORT), "8081": str(LOG_PORT), "stet run": '"$PROGRAM"'}
    script = re.sub("|".join(stand_ins), lambda found: stand_ins[found[0]], "\n".join(commands))
    stop_jobs = "trap 'kill -9 $(jobs -p); wait' EXIT\n"
    with open("printed.txt", "w") as printed:
        shell = subprocess.Popen(
            ["bash", "-c", stop_jobs + script], stdout=printed, stderr=printed, start_new_session=True
        )
    try:
        return shell.wait(timeout=120), pathlib.Path("printed.txt").read_text()
    finally:
        with contextlib.suppress(ProcessLookupError):
            os.killpg(shell.pid, signal.SIGKILL)


def follow_the_example():
    code, printed = run(start, routine, decide)
    assert code == 0 and '{"decided":1}' in printed, printed
    assert pathlib.Path("today.csv").read_text("utf-8-sig") == blocks("csv")[0]
    os.remove("today.csv")


def follow_it_with_a_wrong_token():
    # The routine stops at its first request, so its wait and a download are tried alone too.
    download = "as_ann -o today.csv 127.0.0.1:8080/findings.csv"
    for steps in [[routine], [routine, "wait_until_caught_up"], [routine, download], [decide]]:
        code, printed = run(start, "ANN_TOKEN=wrong", *steps)
        assert code != 0 and printed.count("returned error: 401") == len(steps), printed
        assert not os.path.exists("today.csv")


os.symlink(PROJECT / "sample", "sample")
start, routine, decide = blocks("sh")
follow_the_example()
follow_it_with_a_wrong_token()
