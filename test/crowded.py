#!/usr/bin/env python3
"""Plays a night in which each version has its own name, and stays in the inbox.

That's 310,000 files. A watcher that has caught up with them has to publish each new one promptly,
and stay small, whether it saw them arrive or found them there.
"""
import os
import shutil
import time

from common import logged, once, place, report, running, send, wait_until, write_election

DISTRICTS = 6200
VERSIONS = 50
CANDIDATES = [f"Candidate {n}" for n in range(12)]
REGISTERED = 25000
MAX_WAIT = 2  # seconds
MAX_MEMORY = 400e6

counted = [0] * DISTRICTS


def send_next(district):
    counted[district] += 1
    sequence = counted[district]
    votes = dict.fromkeys(CANDIDATES, sequence)
    send(f"d{district}.{sequence}.json", report(f"d{district}", sequence, REGISTERED, votes))


def is_all_published():
    """Each version has as many votes for a candidate as its number, so one total tells of all."""
    with open("night/public/results.json") as file:
        return f'"national":{{"votes":[{sum(counted)},' in file.read(2000)


def longest_wait():
    """Sends one file after another for long enough to meet every part of a rescan."""
    end = time.monotonic() + 8
    waits = []
    while time.monotonic() < end:
        send_next(len(waits))
        waits.append(wait_until(is_all_published))
    return max(waits)


def peak_memory(process):
    with open(f"/proc/{process.pid}/status") as status:
        return next(int(line.split()[1]) * 1024 for line in status if line.startswith("VmHWM"))


def watch(catch_up):
    with running("watch", "--rescan", "5s") as watcher:
        catch_up()
        wait_until(is_all_published)
        send_next(0)  # Once this is published, the batch before it has been logged too.
        wait_until(is_all_published)
        wait, memory = longest_wait(), peak_memory(watcher)

    older = len(logged("older than the accepted one"))
    summary = f"{wait:.1f} s at most, {memory / 1e6:.0f} MB, {older} files called older"
    print(summary)
    assert wait < MAX_WAIT and memory < MAX_MEMORY and older == 0, summary


def feed_the_night():
    for _ in range(VERSIONS):
        for district in range(DISTRICTS):
            send_next(district)


if shutil.disk_usage(".").free < 2e9:
    with open(os.environ["SKIP_FILE"], "w") as file:
        file.write("the inbox needs 2 GB of free disk")
    raise SystemExit

write_election(
    CANDIDATES, [place(f"d{n}", REGISTERED, f"S{n % 27}", f"C{n}") for n in range(DISTRICTS)]
)
once()
shutil.copytree("night", "empty")

watch(feed_the_night)

# Another watcher finds them all there, and none of them counted.
for folder in ["state", "public"]:
    shutil.copytree(f"empty/{folder}", f"night/{folder}", dirs_exist_ok=True)
watch(lambda: None)
