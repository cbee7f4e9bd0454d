#!/usr/bin/env python3
"""Checks that no version is skipped for a later one, in an election of 6,200 districts.

Each version has its own name. Bruno's count drops at versions 10 and 14, so a district that skips
the version before accepts the drop, where it should hold it.
"""
import shutil
import signal
import time

from common import once, place, published, report, running, send, write_election

DISTRICTS = 6200
REGISTERED = 1000


def send_version(district, sequence, ana, bruno):
    version = report(f"d{district}", sequence, REGISTERED, {"Ana": ana, "Bruno": bruno})
    send(f"{sequence}.d{district}.json", version)


def expect_versions(districts, accepted, held):
    all_rows = published()["districts"]
    rows = [all_rows[district] for district in districts]
    wrong = [row for row in rows if (row["sequence"], row["held"]) != (accepted, held)]
    assert not wrong, f"{len(wrong)} of {len(districts)} districts are wrong, such as {wrong[0]}"


def stop_while_catching_up(delay, stop):
    for folder in ["state", "public"]:
        shutil.rmtree(f"night/{folder}", ignore_errors=True)
    with running("watch") as watcher:
        time.sleep(delay)
        watcher.send_signal(stop)
        watcher.wait()
    once()
    expect_versions(range(DISTRICTS), 9, [10, 11, 12])


def send_while_scanning(districts, *command):
    """Listing this inbox takes long enough for many pairs of versions to arrive meanwhile."""
    left = list(reversed(districts))
    while left:
        with running(*command) as process:
            while left and process.poll() is None:
                district = left.pop()
                send_version(district, 13, 100, 800)
                time.sleep(0.001)
                send_version(district, 14, 300, 650)
                time.sleep(0.001)
            assert not left or process.returncode == 0
    once()
    expect_versions(districts, 13, [14])


write_election(["Ana", "Bruno"], [place(f"d{n}", REGISTERED) for n in range(DISTRICTS)])
for sequence in range(1, 13):
    votes = (10 * sequence, 70 * sequence) if sequence < 10 else (600 + sequence, 100 + sequence)
    for district in range(DISTRICTS):
        send_version(district, sequence, *votes)

for delay, stop in [(0.4, signal.SIGTERM), (0.8, signal.SIGINT), (1.2, signal.SIGHUP)]:
    stop_while_catching_up(delay, stop)

send_while_scanning(range(0, DISTRICTS, 2), "watch", "--rescan", "1s")
send_while_scanning(range(1, DISTRICTS, 2), "once")
