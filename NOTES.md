# Notes

## Rules that always hold
These assume that nobody but tally changes state/. README.md explains the terms.

1. Every published total is exactly the sum of one accepted version per district. A file that's refused or disputed enters none.
2. An older version never displaces a newer one, and no published count goes down unless an editor approved that revision.
3. A version whose votes don't add up, or exceed its registered voters, is never counted.
4. A saved count isn't lost to a vanished file, a restart, a power cut or a newer tally.
5. Whoever reads the results file gets a whole one, and a crash never loses a count that they saw.
6. No lead of the nation, a state or a city is called safe, nobody is called elected or sure of the top two, and no second round is called, unless that's true in every ending.
7. For the same saved count, the summary and the results agree.
8. No count that arrives for a state while it's embargoed is published before the embargo is lifted. Once every embargo is lifted, the results are just what they'd have been without any.
9. A mend by itself never ends a dispute.
10. A rejected version never stops publishing.
11. If a district's versions are renamed into place in order, each under its own name, and stay there, none that fits election.json is skipped for a later one, whatever stop, scan or mend comes between. But a later version doesn't wait for a file that can't be read or is still open for writing.

## Other rules

### The inbox
- Names that begin with a dot or don't end in .json are ignored, and so are subfolders' contents. The inbox may be a link, but not to a place outside the night's folder.
- A link, a pipe or a file over 1 MiB is refused. So is one that can't be read, which is tried again at the next scan. One that's known to be open for writing waits until it's closed, and `once` leaves it out without calling it refused.
- A district file has to give a count for every candidate, and for nobody else. Other fields are ignored.
- A scan reads new names first, and then goes through the other files between batches. It judges an unchanged file again only if it's newer than its district's accepted version. A file that arrives during a scan may be left to its event or the next run, unless the scan has found a later version of its district.
- A watcher doesn't call a file older if it accepted that file itself, and the file hasn't changed. Another watcher, or `once`, does.
- A watcher that's stopped saves what it has read, but leaves the files of an unfinished scan to the next run.

### Versions and holds
- The first version with a sequence number stands, and another with other counts is refused. A refused file doesn't use up its number.
- Blank, null and absent are counts too, so a version that lowers one of them is held.
- A district can have several held versions. Accepting a version ends the holds on older ones, and leaves newer ones held. An approval also accepts, in order, each later held one in which nothing goes down from the one before.
- A rejected version isn't held again. It can be approved until a newer one is accepted, or a mend forgets it.

### Disputes
- There's one dispute for each district and number, with the highest figure seen, and it outlasts its file. In an ending, the district has at most the highest of its disputed figures and election.json's. One that election.json omits counts against every state and city.
- A dispute ends when a version with its number or a higher one is accepted, when one with its number becomes held while election.json gives at least its figure, or when it's rejected. A version that was already held before such a mend doesn't end it.
- A dispute can't be approved, though a held version with its number can. Its rejection can't be undone, so that number is never disputed again. Rejecting a number that's only held doesn't stop it from being disputed later.
- After a mend to the disputed figure, the file is judged at the next scan, or as soon as a later version comes. If it has gone, or the mend gives another figure, the dispute waits for a later version or an editor.
- `tally held` shows a control character in a disputed district's id as U+FFFD.

### The election, mends and embargoes
- An election has at least two candidates, and a district has at most a billion voters. A city is known by its state and its name.
- Nothing is published while election.json changes the candidates or their order from the first run's, drops a district that has reported, or has an `embargoed` that's anything but a list of its own states, spelled exactly.
- A mend forgets a rejected version whose `total` plus `absent` no longer fits, which frees its number. That's only for good once a command has saved under the mend, which `held` and `summary` don't.
- Under an embargo, a district shows no holds, but its disputes count. It keeps showing the last version that was saved without an embargo, even if the results couldn't be written then, or an editor approves a lower one meanwhile.
- An embargo doesn't follow a district that a mend moves to another state. A lifted one is published at the watcher's next batch or scan, or by `tally once`.

### The results and the summary
- A district's `sequence` is 0 until it reports. `winner` is null unless someone is elected, and `top_two` is in the order of `candidates`.
- A candidate whom either of two rivals could catch, but not both at once, isn't in `top_two`.
- With two candidates, both are in `top_two` from the start, and a final tie stays open. With more, a count that ends with no votes for any of them is a second round.
- The summary rounds `Counted` down, so 100.00% means that no voter is left. Shares are of the candidates' votes, to the nearest hundredth, with halves up. Only the nation has a call.
- `Waiting` counts the held versions and the disputes that count against the place, so a number that's both counts once under each.
- The summary goes by election.json as it stands, so just after a mend it can be ahead of the site. Names have to match exactly, and if both a state and a city are unknown, its message names the state.

### Trouble
- Nothing is published if the ledger is damaged, or is missing while there are results. To start again, as after a rehearsal, stop the watcher, remove state/ and public/, and empty the inbox.
- A results file that's removed, edited or replaced by a named pipe is put back at the next scan. A pipe in place of election.json or the ledger is like a damaged file.
- Once it has started, the watcher outlasts a full disk, a missing inbox or a broken election.json. It logs the trouble once, and tries again each second.
- If a change is saved but can't be published, the command reports both, and exits with 1. If it's killed, or the disk fails while the ledger is being saved, a change may take effect without being reported.
- A command waits 30 seconds for another to finish saving, and then fails.
