# tally

Watches a folder of cumulative district counts on election night, and publishes one results file with city, state and national totals. It holds counts that go down for an editor, says when each place's leader can no longer be caught, and calls the election or a second round. A state's votes can be kept off the site until its embargo is lifted.

Build it with `stet build`, which writes tmp/main, and put that on your PATH as `tally`.

## Try it

```sh
mkdir -p night/inbox
cat > night/election.json <<'END'
{"candidates": ["Ana", "Bruno"], "districts": [
  {"id": "pe-1", "state": "PE", "city": "Recife", "registered": 1000},
  {"id": "sp-1", "state": "SP", "city": "Santos", "registered": 200}]}
END
tally watch night &

cat > night/inbox/pe-1.json <<'END'
{"district": "pe-1", "sequence": 1, "registered": 1000, "votes": {"Ana": 600, "Bruno": 200},
 "blank": 10, "null": 20, "total": 830, "absent": 150}
END
sleep 1; cat night/public/results.json    # Ana is safe: 400 ahead, with 220 uncounted.
tally summary night                       # So she's elected.

cat > night/inbox/pe-1.json <<'END'
{"district": "pe-1", "sequence": 2, "registered": 1000, "votes": {"Ana": 450, "Bruno": 350},
 "blank": 10, "null": 20, "total": 830, "absent": 150}
END
sleep 1; tally held night    # The totals stay, but the lead is no longer safe.
tally approve night pe-1 2   # Now Ana is 100 ahead.
kill $!
```

## Commands

| Command | What it does |
|-|-|
| `tally watch FOLDER` | Counts files as they arrive, until SIGTERM, SIGINT or SIGHUP. It also reads every file each 10 seconds, or as often as `--rescan 30s` says, for changes that Linux doesn't report. |
| `tally once FOLDER` | Counts what's in the inbox now, and exits. |
| `tally summary FOLDER [STATE [CITY]]` | Describes the saved count of the nation, or of that state or city. Names have to match exactly. |
| `tally held FOLDER` | Lists the held versions, with the counts that each would change, and then the disputes. |
| `tally approve FOLDER DISTRICT SEQUENCE` | Counts a held version, or one that was rejected by mistake. |
| `tally reject FOLDER DISTRICT SEQUENCE` | Sets a held version or a dispute aside, or both if they have that number. |

They can all run at the same time, and a decision is published at once, even if no watcher is running. What became of each file is logged on standard error. If a change is saved but its results can't be published, the command reports both. The exit code is 1 for that or any other failure, 2 for a wrong command line, and 3 if `once` published but refused some files.

## The folder

| Path | Written by | What it is |
|-|-|-|
| election.json | you | The candidates, each district's place and registered voters, and any embargoed states. |
| inbox/*.json | the feed | District files, under any names. tally never changes them. |
| state/ledger.json | tally | The accepted, held and rejected versions, the disputes, and what each embargoed district shows. It has the embargoed counts, so don't serve it. |
| public/results.json | tally | The file to serve. It's replaced whole, by a rename. |

**A district file** has the fields shown above. `sequence` starts at 1 and rises with each version. `total` has to equal the candidates' votes plus `blank` and `null`. `absent` is optional, and counts those who didn't vote at the polling stations counted so far. `registered` has to match election.json, and be at least `total` plus `absent`. A file that fails a check is refused, and its district keeps its last count. A version in which any count is lower than in the accepted one is held.

**A dispute** is a refused file that gives more registered voters than election.json does, would pass every check if its figure were right, and is newer than its district's accepted version. A district that election.json omits has 0 voters for this. The file enters no total, but the dispute is saved, and outlasts it. There's one for each district and number, with the highest figure seen. It ends when a version with its number or a higher one is accepted, when one with its number becomes held while election.json gives at least that figure, or by `tally reject`, after which that number isn't disputed again. It can't be approved, and a mend to election.json doesn't end it. After a mend to the file's figure, the file is counted or held at the next scan, or as soon as a later version comes. If it has gone, or the mend gives another figure, the dispute waits for a later version or an editor.

**A mend** is a change to election.json during the count. If it leaves a district fewer voters than a rejected version's `total` plus `absent`, that version is forgotten: it can't be approved, and its number is free again. An accepted or held version that doesn't fit blocks the mend, and so does one that's still shown under an embargo. Commands then fail with "doesn't fit the election", and nothing is published. To get past a held one, put the old figure back, `tally reject` that version, and mend again.

**The feed** should give each version a new name, such as pe-1.7.json, rename each finished file into place in order, and leave it there. Then no version that fits election.json is skipped for a later one, whatever stop, scan or mend comes between. "Limits" says what can still be missed. With 310,000 old files, a watcher takes about 10 s to catch up when it starts and under 300 MB, and from then on publishes a new file in about half a second, even during a rescan. After a mend, a new version waits for its district's earlier files to be judged again, which takes about 10 s if that's all 310,000. tally leaves a file alone while it's open for writing, but Linux can't always tell it so, as for another user's file. One that's then read halfway is counted if it passes the checks.

**The results** have `candidates`, `lead`, `call`, `national`, `states`, `cities` and `districts`. Each set of totals has `votes` (in the order of `candidates`), `blank`, `null`, `absent`, `uncounted` and `registered`. A district's row also has the `sequence` that's counted, which is 0 before its first, and those that are `held`.

`lead` is null while first place is tied. Otherwise it has the leader's `name` and `position` in `candidates`, their `margin` over the runner-up, and their `worst_margin`. That's their least margin over any rival, if every uncounted voter chose that rival and every hold were decided in that rival's favor. A district with disputes is wholly open, so it adds minus the highest of their figures and election.json's, whatever has been counted there. `safe` is true if `worst_margin` is above zero. It means that the leader will finish first, and not that they'll avoid a second round. A later revision that lowers a count, or a later dispute, can make a safe lead unsafe again.

Each state's and city's row has a `lead` too, over its own districts. A disputed district that election.json omits could be anywhere, so it counts against all of them.

**The call** looks at every *ending*, or way that the count could finish. Each district goes on from its accepted version or from a held one, and its uncounted voters do anything. A district with disputes can end in any way with at most that highest figure of voters. *Valid votes* are the candidates' votes, without blank or null.
- `outcome` is `"elected"` if the same candidate has more than half of the valid votes in every ending. It's `"second_round"` if nobody has more than half in any, and there are at least three candidates. Otherwise it's `"open"`.
- `winner` is the elected candidate's name, or null.
- `top_two` names, in the order of `candidates`, those who have more votes in every ending than each of their rivals but at most one. That one has to be the same rival in all of them.

A later hold, dispute or decision can take a call back.

**An embargo** keeps a state's votes off the site. List the states in election.json, as in `"embargoed": ["ZZ"]`. Their files are checked, saved and logged as usual, and `tally held`, `approve` and `reject` work on them. But in the results and the summary their districts look as if they hadn't reported, and only their disputes count. Taking a state off the list publishes its saved count, at the watcher's next batch or rescan, or by `tally once`. A name that isn't exactly one of the election's states stops all publishing until it's mended.

List a state before its first file arrives, because **an embargo doesn't take down what has been published.** A district that's already on the site keeps showing that version, with none held, and all that comes later is withheld. Since that may include a revision, `worst_margin` and the call take all of an embargoed district's voters as uncounted, whatever it shows.

**The summary** gives the same figures as the results:

```
Counted: 86.66% of 1500 voters
Ana: 660 (62.86%)
Bruno: 330 (31.43%)
Caio: 60 (5.71%)
Lead: Ana by 330, safe
Waiting: 0 held, 0 disputed
Call: Ana is elected
Top two: Ana, Bruno
```

`Counted` is rounded down, so 100.00% means that no voter is left. The candidates' shares are of the valid votes, to the nearest hundredth, with halves up. `Waiting` counts the held versions and the disputes that count against the place. The last two lines are for the nation alone.

## Limits

- In an inbox of any size, a version may be missed if it's overwritten before tally reads it, or if Linux doesn't report its arrival, as for a hard link or a write over NFS. So may one whose file can't be read, or is still open for writing, when the next version is counted. The next is then compared with the last one that was accepted, so a drop from the missed one isn't held.
- A far too high sequence number stands until the feed passes it.
- A late, older version is ignored, whatever its counts.
- A ledger that's restored from a backup is trusted, and takes the results back.
- While publishing fails, the last results stay up, and only the log says so.

## What's proved

These are about the saved count and election.json as it stands. They say nothing of a file that's in the inbox but hasn't been judged, or hasn't been judged again since election.json was mended.

**The results**
- The national total, and each state, city and district row, is exactly the sum of its districts' accepted versions. Each state, city and district has exactly one row, and there are no others. A district's row names its accepted version and all its held ones.
- All through the results, an embargoed district has no held versions, and a *stand-in* takes the place of its accepted one. That's the version that it had when its embargo began, or no votes if it hadn't reported.
- In the nation, and in each state and city, there's a lead exactly when one candidate has more votes than each of the others. It names that candidate, and `margin`, `worst_margin` and `safe` are as described above.
- A leader who is called safe finishes ahead of every rival in that place, in every ending. Endings are as described under "The call", and in them an embargoed district's voters may vote in any way.
- In every ending, a candidate who is called elected has more than half of the valid votes. If a second round is called, nobody has. At most one rival finishes level with or ahead of anyone in `top_two`. Each of these is called exactly when it holds with every district at its worst case.

A safe lead or a call can still be overturned by what the endings leave out:
- a later revision that lowers a count, or a later dispute
- a rejected version or dispute, or a refused file that isn't disputed
- a mend to election.json, such as one that adds voters

**The summary**
- It has the totals, the lead and the call that the results would have for that place if they were published now. So just after election.json is edited, it can be ahead of the site.
- It's refused exactly when the election has no such state or city, and it writes no file.
- Its percentages are rounded as described above. Putting the figures into lines is only tested, and so is `Waiting`.

**An embargo**
- A district is embargoed exactly when election.json lists its state, and every name on that list is one of the election's states.
- No file or decision changes a stand-in, and nor does any mend that leaves the district embargoed. A mend that moves it to a state with no embargo shows its count.
- A stand-in is the last version that was *saved* without an embargo. If publishing failed then, its votes can first reach the site during the embargo.
- A district with no embargo shows its accepted version. What's proved below of files and decisions holds with or without an embargo.

**A file or a decision**
- Once it has been parsed, a district file passes its checks exactly when it names a district, has a sequence number from 1 up and a count for just the candidates, its total adds up, and its registered voters match and suffice. Its version has the file's own numbers. No version that's kept has more voters than are registered.
- A file that passes, with a newer, unused number, is accepted if no count goes down, and held if one does. Any other file changes no version, and none changes another district.
- A file is disputed exactly as described above. It's then refused and changes no version, and its dispute has the highest figure seen, unless that number's dispute was rejected. A dispute ends in the three ways described above, and in no other, so never by a mend alone.
- A decision takes effect exactly when its version or dispute is waiting for it, and changes no other district. An approval accepts that version, or a later held one in which no count is lower. A version stays held until it's rejected, or it or a newer one is accepted.

**From one batch or command to the next**
- The ledger's JSON has every accepted, held and rejected version, every stand-in and every dispute. Restoring it gives each district the same ones, even in a mended election, but for the rejected versions that the mend leaves no room for, and the embargoes that it begins or lifts. It fails only if the rest don't fit that election, so never because of a rejected version.
- A command's election is the one in election.json, and its count comes from the ledger that it read. It starts from nothing only if it found neither a ledger nor results.
- Between what a command loads and what it saves, no district is lost, an accepted version is only replaced by one with a higher number, and no count goes down unless an approval took effect. So a vanished file keeps its count, as long as the ledger that's read is the last one saved.
- A change takes one exclusive lock on state/ before it loads the ledger, and still has it when it saves and publishes.
- A change that succeeds has been saved and published, unless it left the ledger as it was and the results already matched. The results are the JSON of a tally that has just been saved and synced. A change that's reported as saved but not published has been saved. No other code writes a file.

The proofs are about calls that return, and don't rule out a panic. Indexes, overflow and there being two candidates are checked at run time wherever the compiler doesn't prove them.

## What's only tested

- That the ledger that's read is the last one saved, and that a reader always gets whole results. Those rest on the lock and the disk. Simulations try kills, power cuts, a failing disk and commands that run at once.
- That each file in the inbox is found, parsed and handed to the tally in order, that unfinished ones are left alone, and that a command line becomes the right decision or place.
- That a lead is called safe, and the call is made, as soon as every ending allows it, and which of several later held versions an approval ends on. These are compared with a model that tries every ending of a tiny election.
- That a whole night ends with the same results once its embargoes are lifted as it would have without them, which the model checks too. That a summary shows no count whose embargo begins while it runs, and that the watcher picks up a lifted embargo.
- That no version is skipped for a later one. Generated nights have stops, mends and listings that miss new files. test/order.py stops a watcher that's catching up with 6,200 districts, and races the feed against its scans and against `tally once`.
- That a rescan misses nothing. Generated nights of unreported changes, mended elections and restored ledgers compare the watcher with `tally once`.
- That a ledger from before there were disputes or embargoes still opens, and that no command waits at a named pipe.
- The log, the exit codes, and what `tally held` and `tally summary` print.
- Watching, lost events, locking and signals, against the real kernel too. test/night.py plays a night of 6,200 districts and 12 candidates, with two states embargoed at first, at which size reading every file and publishing takes about 0.15 s. test/crowded.py leaves 50 versions of each in the inbox, and expects a new file to be published within 2 s, in under 400 MB. test/rewrite.py races the watcher against a feed that rewrites a file in place.
