#!/usr/bin/env python3
"""Races a feed that rewrites a file in place against the built watcher.

The feed's pauses are random, and about as long as a read, so that its opens, writes and closes fall
between any two of the watcher's calls. Only versions that the feed finished may be counted.
"""
import json
import os
import random
import subprocess
import time

VERSIONS = 10000
REGISTERED = 1000000
PROGRAM = os.environ["PROGRAM"]


def report(sequence, votes):
    return json.dumps({
        "district": "a", "sequence": sequence, "registered": REGISTERED,
        "votes": {"Ana": votes, "Bruno": 0}, "blank": 0, "null": 0, "total": votes,
    }).ljust(200).encode()


def pause():
    # A sleep would be too coarse.
    end = time.perf_counter() + random.uniform(0, random.choice([30e-6, 500e-6]))
    while time.perf_counter() < end:
        pass


def rewrite(sequence):
    """A finished version has as many votes as its number. Halfway, it still has the last one's."""
    halfway, finished = report(sequence, sequence - 1), report(sequence, sequence)
    file = os.open("night/inbox/a.json", os.O_WRONLY | os.O_CREAT, 0o644)
    os.pwrite(file, halfway, 0)
    pause()
    os.pwrite(file, finished, 0)
    os.close(file)
    pause()


def wait_for(sequence):
    deadline = time.monotonic() + 60
    while True:
        with open("night/public/results.json") as file:
            [row] = json.load(file)["districts"]
        assert row["totals"]["votes"] == [row["sequence"], 0], f"the feed never sent {row}"
        if row["sequence"] == sequence:
            return
        assert time.monotonic() < deadline, "the watcher didn't catch up"
        time.sleep(0.05)


random.seed(1)
os.makedirs("night/inbox")
with open("night/election.json", "w") as file:
    place = {"id": "a", "state": "PE", "city": "Recife", "registered": REGISTERED}
    json.dump({"candidates": ["Ana", "Bruno"], "districts": [place]}, file)
subprocess.run([PROGRAM, "once", "night"], check=True)

rewrite(1)
watcher = subprocess.Popen([PROGRAM, "watch", "night", "--rescan", "1s"], stderr=open("log", "w"))
try:
    wait_for(1)
    for sequence in range(2, VERSIONS + 1):
        rewrite(sequence)
    wait_for(VERSIONS)
finally:
    watcher.terminate()
    watcher.wait()

# Counting a version halfway would have used up its number.
with open("log") as log:
    refused = [line for line in log if "refused" in line]
assert not refused, f"{len(refused)} finished versions were refused, as in {refused[0]}"
