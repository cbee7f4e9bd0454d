# Notes

## Rules that always hold
These assume that nobody but tally changes state/.

1. Every published total is exactly the sum of one accepted version per district.
2. An older version never displaces a newer one.
3. A vanished file keeps its last count, even across a restart or a power cut.
4. No published count of votes goes down unless an editor approved that revision.
5. A version whose votes don't add up, or exceed its registered voters, is never counted.
6. No lead of the nation, a state or a city is called safe that held, uncounted or disputed voters could erase.
7. Whoever reads the results file gets a whole one, and a crash never loses a count that they saw.
8. A disputed file changes no published total.
9. A night that an earlier tally saved carries on.
10. Nobody is called elected or sure of the top two, and no second round is called, unless that's true in every ending.
11. For the same saved count, the summary and the results agree.
12. No count that arrives for a state while it's embargoed is published before the embargo is lifted.
13. Once every embargo is lifted, the results are just what they'd have been without any.
14. A mend by itself never ends a dispute.
15. A rejected version never stops publishing.
16. If a district's versions are renamed into place in order, each under its own name, and stay there, none that fits election.json is skipped for a later one, whatever stop, scan or mend comes between. But a later version doesn't wait for a file that can't be read or is still open for writing.

## Other rules
- Blank, null and absent are counts too, so a version that lowers one of them is held.
- A district can have several held versions. Accepting a version ends the holds on older ones, with no editor needed, and leaves newer ones held.
- Approving a version also accepts, in order, each later held one in which nothing goes down from the one before.
- A rejected version no longer counts against the lead, and isn't held again. It can be approved until a newer one is accepted, or a mend forgets it.
- A mend only forgets a rejected version for good once a command has saved under it, which `held` and `summary` don't. If that number's dispute was rejected too, it still isn't disputed again.
- A refused file doesn't use up its sequence number, and has no effect on the lead unless it's disputed.
- The first version with a sequence number stands. Another with that number and other counts is refused, and doesn't go to an editor.
- A dispute's rejection can't be undone.
- A version that's already held when a mend gives its number's disputed figure doesn't end that dispute.
- Rejecting a number that's only held doesn't stop it from being disputed later. That dispute needs a `tally reject` of its own.
- Approving a number that's both held and disputed accepts the held version, which ends the dispute.
- `tally held` shows a control character in a disputed district's id as U+FFFD.
- A candidate whom either of two rivals could catch, but not both at once, isn't in `top_two`.
- A number that's both held and disputed counts once under each in the summary's `Waiting`.
- With two candidates, both are in `top_two` from the start, and a final tie stays open. With more, a count that ends with no valid votes is a second round.
- If the summary is given an unknown state and a city, its message names the state.
- A district file has to give a count for every candidate, and for nobody else. Other fields are ignored.
- Names in the inbox that begin with a dot or don't end in .json are ignored, and so are subfolders' contents. A link, a pipe or a file over 1 MiB is refused. A file that's known to be open for writing waits until it's closed, and `once` leaves it out without calling it refused. One that can't be read is refused, and tried again at the next scan.
- A watcher doesn't call a file older if it accepted that file itself, and the file hasn't changed. Another watcher, or `once`, does.
- A scan judges an unchanged file again only if it's newer than its district's accepted version, as it may be if it was refused or the ledger has been restored. Nothing more is logged of the others.
- A watcher that's stopped saves what it has read, except for the files of a scan that it hadn't finished. Those are left to the next run.
- A scan reads new names first, and then goes through the other files between batches. A file that arrives during a scan may be left to its event or the next run, unless the scan has found a later version of its district.
- The inbox may be a link, but not to a place outside the night's folder.
- An election has at least two candidates, and a district has at most a billion voters. A city is known by its state and its name.
- election.json may be mended during the count. Nothing is published while it changes the candidates or their order, drops a district that has reported, or has too few voters for an accepted, held or shown version. The candidates are fixed by the first run, even if no district has reported.
- An embargoed state's files are judged, saved, logged and decided on like any others. In the results and the summary its districts haven't reported, but their disputes count.
- A version that was saved while its district had no embargo counts as published, even if the results file couldn't be written then. It stays up under a later embargo, even if an editor approves a lower one meanwhile.
- An embargo takes no published votes down, and doesn't follow a district that a mend moves to another state.
- The worst margins and the call take all of an embargoed district's voters as uncounted, even if it still shows an earlier version.
- Nothing is published while `embargoed` has a name that isn't exactly one of the election's states, or is anything but a list.
- Nothing is published if the ledger is damaged, or is missing while there are results. To start again, as after a rehearsal, stop the watcher, remove state/ and public/, and empty the inbox.
- Once it has started, the watcher outlasts a full disk, a missing inbox or a broken election.json. It logs the trouble once, tries again each second, and leaves the last results up.
- A results file that's removed, edited or replaced by a named pipe is put back at the next scan. A pipe in place of election.json or the ledger is trouble, like a damaged file.
- If a command is killed, or the disk fails while the ledger is being saved, a change may take effect without being reported. `tally held` always lists the holds and disputes.
- A command waits 30 seconds for another to finish saving, and then fails.
