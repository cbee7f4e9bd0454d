"""Helpers for the scripts beside this file. Each runs in an empty folder, and tests $PROGRAM."""
import contextlib
import json
import os
import subprocess
import time

PROGRAM = os.environ["PROGRAM"]


def place(district, registered, state="PE", city="Recife"):
    return {"id": district, "state": state, "city": city, "registered": registered}


def write_election(candidates, places, **more_fields):
    """Makes the folder night, or replaces its election."""
    os.makedirs("night/inbox", exist_ok=True)
    election = {"candidates": candidates, "districts": places, **more_fields}
    rename_into("night", "election.json", json.dumps(election).encode())


def report(district, sequence, registered, votes, blank=0, null=0, **more_fields):
    """Returns a district file whose total adds up. The votes are by candidate."""
    return json.dumps({
        "district": district, "sequence": sequence, "registered": registered, "votes": votes,
        "blank": blank, "null": null, "total": sum(votes.values()) + blank + null, **more_fields,
    }).encode()


def send(name, contents):
    rename_into("night/inbox", name, contents)


def rename_into(folder, name, contents):
    # This is quicker than `open`, which matters for 310,000 files.
    file = os.open(f"{folder}/.new", os.O_WRONLY | os.O_CREAT | os.O_TRUNC, 0o644)
    os.write(file, contents)
    os.close(file)
    os.rename(f"{folder}/.new", f"{folder}/{name}")


@contextlib.contextmanager
def running(command, *options):
    """Starts a command on the night, with a new log, and stops it at the end of the block."""
    with open("log", "w") as log:
        process = subprocess.Popen([PROGRAM, command, "night", *options], stderr=log)
    try:
        yield process
    finally:
        process.terminate()
        process.wait()


def logged(words):
    """Returns the lines of the last command's log that have these words."""
    with open("log") as log:
        return [line for line in log if words in line]


def once():
    with running("once") as process:
        assert process.wait() == 0, f"once exited with {process.returncode}: {logged('')[-3:]}"


def published():
    with open("night/public/results.json") as file:
        return json.load(file)


def wait_until(condition, seconds=120):
    """Returns how long it took."""
    start = time.monotonic()
    while not condition():
        assert time.monotonic() < start + seconds, "the watcher didn't catch up"
        time.sleep(0.02)
    return time.monotonic() - start
