#!/usr/bin/env python3
"""Plays a night in which each version has its own name, and stays in the inbox.

That's 310,000 files. A watcher that has caught up with them has to publish each new one promptly,
and stay small, whether it saw them arrive or found them there.
"""
import json
import os
import shutil
import subprocess
import time

DISTRICTS = 6200
VERSIONS = 50
CANDIDATES = [f"Candidate {n}" for n in range(12)]
REGISTERED = 25000
MAX_WAIT = 2  # seconds
MAX_MEMORY = 400e6
PROGRAM = os.environ["PROGRAM"]


def report(district, sequence):
    return json.dumps({
        "district": f"d{district}", "sequence": sequence, "registered": REGISTERED,
        "votes": dict.fromkeys(CANDIDATES, sequence), "blank": 0, "null": 0,
        "total": sequence * len(CANDIDATES),
    }).encode()


def write(path, contents):
    file = os.open(path, os.O_WRONLY | os.O_CREAT, 0o644)
    os.write(file, contents)
    os.close(file)


counted = [0] * DISTRICTS


def send(district):
    counted[district] += 1
    write("night/inbox/.new", report(district, counted[district]))
    os.rename("night/inbox/.new", f"night/inbox/d{district}.{counted[district]}.json")


def time_until_published():
    """Each version has as many votes for a candidate as its number, so one total tells of all."""
    start = time.monotonic()
    while True:
        with open("night/public/results.json") as file:
            if f'"national":{{"votes":[{sum(counted)},' in file.read(2000):
                return time.monotonic() - start
        assert time.monotonic() < start + 120, "the watcher didn't catch up"
        time.sleep(0.02)


def longest_wait():
    """Sends one file after another for long enough to meet every part of a rescan."""
    end = time.monotonic() + 8
    waits = []
    while time.monotonic() < end:
        send(len(waits))
        waits.append(time_until_published())
    return max(waits)


def peak_memory(process):
    with open(f"/proc/{process.pid}/status") as status:
        return next(int(line.split()[1]) * 1024 for line in status if line.startswith("VmHWM"))


def watch(catch_up):
    with open("log", "w") as log:
        watcher = subprocess.Popen([PROGRAM, "watch", "night", "--rescan", "5s"], stderr=log)
    try:
        catch_up()
        time_until_published()
        send(0)  # Once this is published, the batch before it has been logged too.
        time_until_published()
        wait, memory = longest_wait(), peak_memory(watcher)
    finally:
        watcher.terminate()
        watcher.wait()

    with open("log") as log:
        older = sum("older than the accepted one" in line for line in log)
    summary = f"{wait:.1f} s at most, {memory / 1e6:.0f} MB, {older} files called older"
    print(summary)
    assert wait < MAX_WAIT and memory < MAX_MEMORY and older == 0, summary


def feed_the_night():
    for _ in range(VERSIONS):
        for district in range(DISTRICTS):
            send(district)


if shutil.disk_usage(".").free < 2e9:
    with open(os.environ["SKIP_FILE"], "w") as file:
        file.write("the inbox needs 2 GB of free disk")
    raise SystemExit

os.makedirs("night/inbox")
with open("night/election.json", "w") as file:
    places = [
        {"id": f"d{n}", "state": f"S{n % 27}", "city": f"C{n}", "registered": REGISTERED}
        for n in range(DISTRICTS)
    ]
    json.dump({"candidates": CANDIDATES, "districts": places}, file)
subprocess.run([PROGRAM, "once", "night"], check=True)
shutil.copytree("night", "empty")

watch(feed_the_night)

# Another watcher finds them all there, and none of them counted.
for folder in ["state", "public"]:
    shutil.copytree(f"empty/{folder}", f"night/{folder}", dirs_exist_ok=True)
watch(lambda: None)
