#!/usr/bin/env python3
"""Checks that no version is skipped for a later one, in an election of 6,200 districts.

Each version has its own name. Bruno's count drops at versions 10 and 14, so a district that skips
the version before accepts the drop, where it should hold it.
"""
import json
import os
import shutil
import signal
import subprocess
import time

DISTRICTS = 6200
PROGRAM = os.environ["PROGRAM"]


def send(district, sequence, ana, bruno):
    with open("night/inbox/.new", "w") as file:
        json.dump({
            "district": f"d{district}", "sequence": sequence, "registered": 1000,
            "votes": {"Ana": ana, "Bruno": bruno}, "blank": 0, "null": 0, "total": ana + bruno,
        }, file)
    os.rename("night/inbox/.new", f"night/inbox/{sequence}.d{district}.json")


def start(*arguments):
    return subprocess.Popen([PROGRAM, *arguments], stderr=subprocess.DEVNULL)


def once():
    assert start("once", "night").wait() == 0


def expect_versions(districts, accepted, held):
    with open("night/public/results.json") as file:
        published = json.load(file)["districts"]
    rows = [published[district] for district in districts]
    wrong = [row for row in rows if (row["sequence"], row["held"]) != (accepted, held)]
    assert not wrong, f"{len(wrong)} of {len(districts)} districts are wrong, such as {wrong[0]}"


def stop_while_catching_up(delay, stop):
    for folder in ["state", "public"]:
        shutil.rmtree(f"night/{folder}", ignore_errors=True)
    watcher = start("watch", "night")
    time.sleep(delay)
    watcher.send_signal(stop)
    watcher.wait()
    once()
    expect_versions(range(DISTRICTS), 9, [10, 11, 12])


def send_while_scanning(districts, *command):
    """Listing this inbox takes long enough for many pairs of versions to arrive meanwhile."""
    process = start(*command)
    try:
        for district in districts:
            if process.poll() is not None:
                assert process.returncode == 0
                process = start(*command)
            send(district, 13, 100, 800)
            time.sleep(0.001)
            send(district, 14, 300, 650)
            time.sleep(0.001)
    finally:
        process.terminate()
        process.wait()
    once()
    expect_versions(districts, 13, [14])


os.makedirs("night/inbox")
with open("night/election.json", "w") as file:
    places = [
        {"id": f"d{n}", "state": "PE", "city": "Recife", "registered": 1000}
        for n in range(DISTRICTS)
    ]
    json.dump({"candidates": ["Ana", "Bruno"], "districts": places}, file)

for sequence in range(1, 13):
    votes = (10 * sequence, 70 * sequence) if sequence < 10 else (600 + sequence, 100 + sequence)
    for district in range(DISTRICTS):
        send(district, sequence, *votes)

for delay, stop in [(0.4, signal.SIGTERM), (0.8, signal.SIGINT), (1.2, signal.SIGHUP)]:
    stop_while_catching_up(delay, stop)

send_while_scanning(range(0, DISTRICTS, 2), "watch", "night", "--rescan", "1s")
send_while_scanning(range(1, DISTRICTS, 2), "once", "night")
