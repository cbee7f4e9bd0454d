#!/usr/bin/env python3
"""Plays a night of Brazil's size against the built watcher, and checks each results file it sees.

Files arrive out of order, some revisions go down, an editor approves them, and the watcher is killed
part of the way through. Two states are embargoed at first. For a larger night, pass a number of
districts.
"""
import json
import multiprocessing
import os
import random
import subprocess
import sys
import time

DISTRICTS = int(sys.argv[1]) if len(sys.argv) > 1 else 6200
CANDIDATES = [f"Candidate {n}" for n in range(12)]
SHARES = [40, 30] + [2] * 10
REGISTERED = 25000
LAST = 6  # Each district's final version.
PROGRAM = os.environ["PROGRAM"]

places = [
    {"id": f"d{n}", "state": f"S{n % 5570 % 27}", "city": f"C{n % 5570}", "registered": REGISTERED}
    for n in range(DISTRICTS)
]
corrected = range(0, DISTRICTS, DISTRICTS // 5)  # Their final versions take votes away.
embargoed = [n for n, place in enumerate(places) if place["state"] in ["S0", "S26"]]


def write_election(embargoed_states):
    with open("night/election.new", "w") as file:
        election = {"candidates": CANDIDATES, "districts": places, "embargoed": embargoed_states}
        json.dump(election, file)
    os.rename("night/election.new", "night/election.json")


def votes_in(district, sequence):
    votes = [sequence * (share * 30 + district % 7) for share in SHARES]
    if sequence == LAST and district in corrected:
        votes[0] = 0
    return votes


def send(district, sequence):
    votes = votes_in(district, sequence)
    total = sum(votes) + 2 * sequence
    report = {
        "district": f"d{district}", "sequence": sequence, "registered": REGISTERED,
        "votes": dict(zip(CANDIDATES, votes)), "blank": sequence, "null": sequence, "total": total,
        "absent": REGISTERED - total if sequence == LAST else 1000 * sequence,
    }
    with open("night/inbox/.new", "w") as file:
        json.dump(report, file)
    os.rename("night/inbox/.new", f"night/inbox/d{district}.json")


def feed(sequences):
    deliveries = [(district, sequence) for district in range(DISTRICTS) for sequence in sequences]
    random.Random(1).shuffle(deliveries)
    for delivery in deliveries:
        send(*delivery)


counted = [0] * DISTRICTS


def read_results():
    """Returns the results, after checking every total against the versions that they name."""
    with open("night/public/results.json") as file:
        results = json.load(file)
    sums = {}
    for district, (place, row) in enumerate(zip(places, results["districts"])):
        assert row["sequence"] >= counted[district], f"{row['id']} went back"
        counted[district] = row["sequence"]
        votes = votes_in(district, row["sequence"])
        for area in [(), (place["state"],), (place["state"], place["city"])]:
            sums[area] = [a + b for a, b in zip(sums.get(area, [0] * len(votes)), votes)]

    rows = [((), results["national"])]
    rows += [((row["state"],), row["totals"]) for row in results["states"]]
    rows += [((row["state"], row["city"]), row["totals"]) for row in results["cities"]]
    assert len(rows) == len(sums) and {area: totals["votes"] for area, totals in rows} == sums
    return results


def summary(*area):
    output = subprocess.check_output([PROGRAM, "summary", "night", *area], text=True)
    return output.splitlines()


def feed_while_reading(sequences):
    # A thread would stand still whenever the results are being checked.
    feeder = multiprocessing.get_context("fork").Process(target=feed, args=[sequences])
    feeder.start()
    while feeder.is_alive():
        read_results()
        time.sleep(0.2)


def has_everything(results):
    return all(
        (row["sequence"], row["held"]) == ((LAST - 1, [LAST]) if n in corrected else (LAST, []))
        for n, row in enumerate(results["districts"])
    )


def wait_until(condition):
    deadline = time.monotonic() + 120
    while not condition(read_results()):
        assert time.monotonic() < deadline, "the watcher didn't catch up"
        time.sleep(0.1)


def start():
    return subprocess.Popen([PROGRAM, "watch", "night"], stderr=open("log", "a"))


os.makedirs("night/inbox")
write_election(["S0", "S26"])
subprocess.run([PROGRAM, "once", "night"], check=True)

watcher = start()
try:
    feed_while_reading([1, 2])
    watcher.kill()
    watcher.wait()
    watcher = start()
    feed_while_reading([3, 4])
    assert not read_results()["lead"]["safe"] and read_results()["call"]["outcome"] == "open"

    # No district ever goes back, so these have shown nothing all along.
    assert not any(counted[n] for n in embargoed)
    assert summary("S0")[0].startswith("Counted: 0.00% of")
    write_election([])
    wait_until(lambda _: all(counted[n] for n in embargoed))

    feed_while_reading([LAST - 1])
    wait_until(lambda _: min(counted) == LAST - 1)
    feed_while_reading([LAST])
    wait_until(has_everything)
    assert f"Waiting: {len(corrected)} held, 0 disputed" in summary()

    editors = [
        subprocess.Popen([PROGRAM, "approve", "night", f"d{n}", str(LAST)]) for n in corrected
    ]
    assert all(editor.wait() == 0 for editor in editors)
    assert read_results()["lead"]["safe"] and min(counted) == LAST

    results = read_results()
    assert results["call"] == {"outcome": "second_round", "winner": None, "top_two": CANDIDATES[:2]}
    assert summary()[-2:] == ["Call: second round", "Top two: Candidate 0, Candidate 1"]
    assert all(row["lead"]["safe"] for row in results["states"] + results["cities"])
    for row in [results["states"][0], results["cities"][0], results["cities"][-1]]:
        area = [row[name] for name in ["state", "city"] if name in row]
        assert f"Lead: {row['lead']['name']} by {row['lead']['margin']}, safe" in summary(*area)
finally:
    watcher.terminate()
    watcher.wait()
