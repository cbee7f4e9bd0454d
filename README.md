# tally

tally keeps a news site's results up to date on election night. A *feed* drops each district's running count into a folder, many times over and sometimes out of order. tally checks each of these *versions*, *accepts* one for each district, and publishes their city, state and national totals in a single results file. It asks an editor about any count that goes down, and says when the voters who are left can no longer change the outcome.

It runs on Linux. Build it with `stet build`, which writes tmp/main, and put that on your PATH as `tally`.

## Running a night

Make a folder for the night, and describe the election in it.

```sh
mkdir -p night/inbox
cat > night/election.json <<'END'
{"candidates": ["Ana", "Bruno"], "districts": [
  {"id": "pe-1", "state": "PE", "city": "Recife", "registered": 1000},
  {"id": "sp-1", "state": "SP", "city": "Santos", "registered": 200}]}
END
```

On a real night you would now leave `tally watch night` running, and serve night/public/results.json. This example plays the feed by hand, and uses `tally once` to count what has arrived.

```sh
cat > night/inbox/pe-1.1.json <<'END'
{"district": "pe-1", "sequence": 1, "registered": 1000, "votes": {"Ana": 600, "Bruno": 200},
 "blank": 10, "null": 20, "total": 830, "absent": 150}
END
tally once night
tally summary night
```
```text
"pe-1.1.json": accepted version 1 of pe-1
Counted: 81.66% of 1200 voters
Ana: 600 (75.00%)
Bruno: 200 (25.00%)
Lead: Ana by 400, safe
Waiting: 0 held, 0 disputed
Call: Ana is elected
Top two: Ana, Bruno
```

Ana is 400 ahead with only 220 voters uncounted, so her lead is *safe*. She is also sure of more than half of the votes, so tally *calls* the election for her.

But the next version takes votes away from her. tally *holds* it, which means that the totals stay as they were until an editor decides. Meanwhile her lead is no longer called safe.

```sh
cat > night/inbox/pe-1.2.json <<'END'
{"district": "pe-1", "sequence": 2, "registered": 1000, "votes": {"Ana": 450, "Bruno": 350},
 "blank": 10, "null": 20, "total": 830, "absent": 150}
END
tally once night
tally held night
```
```text
"pe-1.2.json": held version 2 of pe-1 for an editor, as a count goes down
pe-1 (Recife, PE): version 2 would replace version 1
  Ana: 600 -> 450 (down 150)
  Bruno: 200 -> 350
```

The editor finds that the revision is right, and approves it. That is published at once.

```sh
tally approve night pe-1 2
tally summary night PE
```
```text
Approved version 2 of pe-1.
Counted: 98.00% of 1000 voters
Ana: 450 (56.25%)
Bruno: 350 (43.75%)
Lead: Ana by 100, safe
Waiting: 0 held, 0 disputed
```

## The editor's job

**Decide on holds.** `tally held` lists all that's waiting for you. Approve a held version to count it, or reject it to set it aside.

**Settle disputes.** A *dispute* arises when a newer file gives its district more registered voters than election.json does, and is otherwise sound. A district that election.json omits has 0 voters for this. The file isn't counted, but either figure could be right, so tally assumes that the district could vote in any way. If the file is wrong, reject it. If election.json is wrong, correct it, and the file is then accepted or held.

**Mend the election.** A *mend* is any change to election.json during the count. If it leaves too few voters for a version that's accepted, held or on the site, commands fail with "doesn't fit the election" and nothing is published. To get past a held version, put the old figure back, reject that version, and mend again.

**Set embargoes.** An *embargo* keeps a state's votes off the site. Add `"embargoed": ["SP"]` to election.json, and that state's districts look as if they hadn't reported, though their files are checked, saved and decided on as usual. Take the state off the list to publish its count. List it before its first file arrives, because an embargo doesn't take down what has been published.

## Commands

| Command | What it does |
|-|-|
| `tally watch FOLDER` | It counts files as they arrive, until SIGTERM, SIGINT or SIGHUP. It also scans every file each 10 seconds, or as often as `--rescan 30s` says, for changes that Linux doesn't report. |
| `tally once FOLDER` | It counts what's in the inbox now, and exits. |
| `tally summary FOLDER [STATE [CITY]]` | It describes the saved count of the nation, a state or a city. |
| `tally held FOLDER` | It lists the held versions, and then the disputes. |
| `tally approve FOLDER DISTRICT SEQUENCE` | It counts a held version, or one that was rejected by mistake. |
| `tally reject FOLDER DISTRICT SEQUENCE` | It sets aside the held version or the dispute with that number, or both. |

They can all run at the same time, and they log to standard error. The exit code is 1 for a failure, 2 for a wrong command line, and 3 if `once` published but refused some files.

## The files

**The feed** should give each version a new name that ends in .json, rename each finished file into inbox/ in order, and leave it there. Then no version that fits election.json is skipped for a later one. tally never changes those files. With 310,000 of them, a watcher catches up in about 10 s and under 300 MB, and then publishes a new file in about half a second.

In a district's file, `sequence` starts at 1 and rises with each version. `total` has to equal the candidates' votes plus `blank` and `null`. `absent` is optional, and counts those who didn't vote at the polling stations counted so far. `registered` has to match election.json, and be at least `total` plus `absent`. A file that fails a check is refused, and its district keeps its last count.

**The ledger,** state/ledger.json, is tally's record of the count. It has the embargoed votes, so don't serve it.

**The results,** public/results.json, are always replaced whole. They have `candidates`, `lead`, `call`, `national`, `states`, `cities` and `districts`. Each set of totals has `votes` (in the order of `candidates`), `blank`, `null`, `absent`, `uncounted` and `registered`. A district's row also has the `sequence` that's counted, and those that are `held`.

Leads and calls rest on *endings*, which are all the ways that the count could finish. In an ending, each district goes on from its accepted version or from a held one, and its uncounted voters do anything. A disputed or embargoed district can finish in any way that it has the voters for.

- The nation, each state and each city has a `lead`, which is null during a tie. It gives the leader's `name` and `position` in `candidates`, their `margin` now, and their `worst_margin` over any rival in any ending. It's `safe` if that is above zero, so the leader will finish first, though perhaps not with a majority.
- The `call` has an `outcome`. That's `"elected"`, with a `winner`, if one candidate has more than half of the candidates' votes in every ending. It's `"second_round"` if there are at least three candidates and nobody has more than half in any ending. Otherwise it's `"open"`. Its `top_two` names those whom at most one rival could still catch.

## Limits

- A safe lead or a call can be overturned by what the endings leave out: a later revision or dispute, a rejected or refused file, or a mend.
- A version may be missed if it's overwritten before tally reads it, or if Linux doesn't report its arrival, as for a hard link or a write over NFS. Nor does the next version wait for a file that can't be read or is still open for writing. A drop from the missed version then isn't held.
- Linux can't always tell tally that a file is open for writing, as when it's another user's. One that's read halfway is counted if it passes the checks.
- A far too high sequence number stands until the feed passes it, and a late, older version is ignored whatever its counts.
- If a scan finds two files with one number, the first by name stands.
- If the feed stops sending `absent`, each district that had absent voters is held, and needs an approval of its own.
- A dispute whose district id has a NUL can't be rejected, so it can keep the call open. Any other control character has to be typed, though `tally held` doesn't show which it is.
- After a mend, a new version waits for its district's earlier files to be judged again, which takes about 10 s if that's all 310,000.
- A ledger that's restored from a backup is trusted, and takes the results back.
- While publishing fails, the last results stay up, and only the log says so.
- A watcher that's stopped while it can't save loses what it has read, if those files have since gone or been replaced.
- A lease on a district file, or a log pipe that nobody reads, can stall publishing.

## What's proved

The proofs are about the saved count and election.json as it stands, and not about files that have yet to be judged. They cover calls that return, and don't rule out a panic. [NOTES.md](NOTES.md) has the finer rules.

- **Totals.** Every published total is exactly the sum of its districts' accepted versions, or of what an embargo shows in their place. Every state, city and district has exactly one row.
- **Leads and calls.** A lead names the candidate who is ahead, with the right margin. A safe lead, a winner, a second round and the top two hold in every ending. Each is called exactly when it holds with every district at its worst case.
- **Files.** Once it has been parsed, a file is refused unless it passes the checks above. One that passes, with a newer, unused number, is accepted if no count goes down, and held if one does. No other file changes a version, and none changes another district.
- **Disputes and decisions.** A file is disputed exactly as described above, and a dispute only ends by an accepted version, a held one or a rejection. A decision takes effect exactly when something is waiting for it, and changes no other district.
- **Embargoes.** An embargoed district shows the last version that was saved before its embargo, or no votes, and no file or decision changes that. A district with no embargo shows its accepted version.
- **Mends.** A mend ends no dispute and loses no accepted or held version, and no rejected version can block it.
- **Saving.** Between the ledger that a command loads and the one that it saves, no district is lost or goes back to an older version, and no count goes down without an approval. It keeps one lock from loading to publishing, publishes only what it has saved, and writes no file but the ledger and the results.
- **The summary.** It has the totals, lead and call that would be published now, its percentages are rightly rounded, and it writes no file.

## What's only tested

`stet test --thorough --scripts` runs these tests.

- Simulated kills, power cuts, failing disks and commands that run at once check that the ledger that's read is the last one saved. So a vanished file keeps its count, and a reader always gets whole results.
- Generated nights check that every finished file is found, parsed and judged in order, and that no stop, scan or mend makes tally skip a version. Only the order of a few of those steps is proved.
- A slow model tries every ending of a tiny election. It checks that `worst_margin` is no lower than it need be, that leads and calls come as soon as they can, and which version an approval ends on. It also checks that a night ends the same once its embargoes are lifted as it would without them.
- Examples check the command line, the log, the exit codes, the text of `tally held` and `tally summary`, and the summary's `Waiting` line. They also check that older ledgers still open, that a summary shows no count whose embargo begins while it runs, and that the watcher picks up a lifted embargo.
- The scripts in test/ try events, locks, signals and named pipes on the real kernel, and play nights of 6,200 districts and up to 310,000 files. One of them runs the example above.
