#!/usr/bin/env python3
"""Plays a night of Brazil's size against the built watcher, and checks each results file it sees.

Files arrive out of order, some revisions go down, an editor approves them, and the watcher is killed
part of the way through. Two states are embargoed at first. For a larger night, pass a number of
districts.
"""
import multiprocessing
import random
import subprocess
import sys
import time

from common import (
    PROGRAM, once, place, published, report, running, send, wait_until, write_election,
)

DISTRICTS = int(sys.argv[1]) if len(sys.argv) > 1 else 6200
CANDIDATES = [f"Candidate {n}" for n in range(12)]
SHARES = [40, 30] + [2] * 10
REGISTERED = 25000
LAST = 6  # Each district's final version.

places = [place(f"d{n}", REGISTERED, f"S{n % 5570 % 27}", f"C{n % 5570}") for n in range(DISTRICTS)]
corrected = range(0, DISTRICTS, DISTRICTS // 5)  # Their final versions take votes away.
embargoed = [n for n, each in enumerate(places) if each["state"] in ["S0", "S26"]]


def votes_in(district, sequence):
    votes = [sequence * (share * 30 + district % 7) for share in SHARES]
    if sequence == LAST and district in corrected:
        votes[0] = 0
    return votes


def send_version(district, sequence):
    votes = votes_in(district, sequence)
    total = sum(votes) + 2 * sequence
    absent = REGISTERED - total if sequence == LAST else 1000 * sequence
    version = report(
        f"d{district}", sequence, REGISTERED, dict(zip(CANDIDATES, votes)),
        blank=sequence, null=sequence, absent=absent,
    )
    send(f"d{district}.json", version)


def feed(sequences):
    deliveries = [(district, sequence) for district in range(DISTRICTS) for sequence in sequences]
    random.Random(1).shuffle(deliveries)
    for delivery in deliveries:
        send_version(*delivery)


counted = [0] * DISTRICTS


def read_results():
    """Returns the results, after checking every total against the versions that they name."""
    results = published()
    sums = {}
    for district, (each, row) in enumerate(zip(places, results["districts"])):
        assert row["sequence"] >= counted[district], f"{row['id']} went back"
        counted[district] = row["sequence"]
        votes = votes_in(district, row["sequence"])
        for area in [(), (each["state"],), (each["state"], each["city"])]:
            sums[area] = [a + b for a, b in zip(sums.get(area, [0] * len(votes)), votes)]

    rows = [((), results["national"])]
    rows += [((row["state"],), row["totals"]) for row in results["states"]]
    rows += [((row["state"], row["city"]), row["totals"]) for row in results["cities"]]
    assert len(rows) == len(sums) and {area: totals["votes"] for area, totals in rows} == sums
    return results


def summary(*area):
    output = subprocess.check_output([PROGRAM, "summary", "night", *area], text=True)
    return output.splitlines()


def feed_while_reading(sequences):
    # A thread would stand still whenever the results are being checked.
    feeder = multiprocessing.get_context("fork").Process(target=feed, args=[sequences])
    feeder.start()
    while feeder.is_alive():
        read_results()
        time.sleep(0.2)


def has_everything(results):
    return all(
        (row["sequence"], row["held"]) == ((LAST - 1, [LAST]) if n in corrected else (LAST, []))
        for n, row in enumerate(results["districts"])
    )


def wait_for_results(condition):
    wait_until(lambda: condition(read_results()))


write_election(CANDIDATES, places, embargoed=["S0", "S26"])
once()

with running("watch") as watcher:
    feed_while_reading([1, 2])
    watcher.kill()

with running("watch"):
    feed_while_reading([3, 4])
    assert not read_results()["lead"]["safe"] and read_results()["call"]["outcome"] == "open"

    # No district ever goes back, so these have shown nothing all along.
    assert not any(counted[n] for n in embargoed)
    assert summary("S0")[0].startswith("Counted: 0.00% of")
    write_election(CANDIDATES, places, embargoed=[])
    wait_for_results(lambda _: all(counted[n] for n in embargoed))

    feed_while_reading([LAST - 1])
    wait_for_results(lambda _: min(counted) == LAST - 1)
    feed_while_reading([LAST])
    wait_for_results(has_everything)
    assert f"Waiting: {len(corrected)} held, 0 disputed" in summary()

    editors = [
        subprocess.Popen([PROGRAM, "approve", "night", f"d{n}", str(LAST)]) for n in corrected
    ]
    assert all(editor.wait() == 0 for editor in editors)
    assert read_results()["lead"]["safe"] and min(counted) == LAST

    results = read_results()
    assert results["call"] == {"outcome": "second_round", "winner": None, "top_two": CANDIDATES[:2]}
    assert summary()[-2:] == ["Call: second round", "Top two: Candidate 0, Candidate 1"]
    assert all(row["lead"]["safe"] for row in results["states"] + results["cities"])
    for row in [results["states"][0], results["cities"][0], results["cities"][-1]]:
        area = [row[name] for name in ["state", "city"] if name in row]
        assert f"Lead: {row['lead']['name']} by {row['lead']['margin']}, safe" in summary(*area)
