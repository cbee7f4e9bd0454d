#!/usr/bin/env python3
"""Races a feed that rewrites a file in place against the built watcher.

The feed's pauses are random, and about as long as a read, so that its opens, writes and closes fall
between any two of the watcher's calls. Only versions that the feed finished may be counted.
"""
import os
import random
import time

from common import logged, once, place, published, report, running, wait_until, write_election

VERSIONS = 10000
REGISTERED = 1000000


def padded_report(sequence, votes):
    return report("a", sequence, REGISTERED, {"Ana": votes, "Bruno": 0}).ljust(200)


def pause():
    # A sleep would be too coarse.
    end = time.perf_counter() + random.uniform(0, random.choice([30e-6, 500e-6]))
    while time.perf_counter() < end:
        pass


def rewrite(sequence):
    """A finished version has as many votes as its number. Halfway, it still has the last one's."""
    halfway, finished = padded_report(sequence, sequence - 1), padded_report(sequence, sequence)
    file = os.open("night/inbox/a.json", os.O_WRONLY | os.O_CREAT, 0o644)
    os.pwrite(file, halfway, 0)
    pause()
    os.pwrite(file, finished, 0)
    os.close(file)
    pause()


def counted_version():
    [row] = published()["districts"]
    assert row["totals"]["votes"] == [row["sequence"], 0], f"the feed never sent {row}"
    return row["sequence"]


random.seed(1)
write_election(["Ana", "Bruno"], [place("a", REGISTERED)])
once()

rewrite(1)
with running("watch", "--rescan", "1s"):
    wait_until(lambda: counted_version() == 1, seconds=60)
    for sequence in range(2, VERSIONS + 1):
        rewrite(sequence)
    wait_until(lambda: counted_version() == VERSIONS, seconds=60)

# Counting a version halfway would have used up its number.
refused = logged("refused")
assert not refused, f"{len(refused)} finished versions were refused, as in {refused[0]}"
