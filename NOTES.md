# Notes

## Open questions
1. **Should `top_two` list a candidate whom either of two rivals could catch, but not both at once?** They're sure of second place, but the ticket's exact rule leaves them out, so they aren't listed.
2. **Does a number that's both held and disputed count twice in the summary's `Waiting`?** It counts once as held and once as disputed, as `tally held` lists it under both.

## Rules that always hold
These assume that nobody but tally changes state/.

1. Every published total is exactly the sum of one accepted version per district.
2. An older version never displaces a newer one.
3. A vanished file keeps its last count, even across a restart or a power cut.
4. No published count of votes goes down unless an editor approved that revision.
5. A version whose votes don't add up, or exceed its registered voters, is never counted.
6. No lead of the nation, a state or a city is called safe that held, uncounted or disputed voters could erase.
7. Whoever reads the results file gets a whole one, and a crash never loses a count that they saw.
8. A disputed file changes no published total.
9. A night that an earlier tally saved carries on.
10. Nobody is called elected or sure of the top two, and no second round is called, unless that's true in every ending.
11. For the same saved count, the summary and the results agree.

## Other rules
- Blank, null and absent are counts too, so a version that lowers one of them is held.
- A district can have several held versions. Accepting a version ends the holds on older ones, with no editor needed, and leaves newer ones held.
- Approving a version also accepts, in order, each later held one in which nothing goes down from the one before.
- A rejected version no longer counts against the lead, and isn't held again. It can be approved until a newer one is accepted.
- A refused file doesn't use up its sequence number, and has no effect on the lead unless it's disputed.
- The first version with a sequence number stands. Another with that number and other counts is refused, and doesn't go to an editor.
- A dispute's rejection can't be undone.
- Rejecting a number that's only held doesn't stop it from being disputed later. That dispute needs a `tally reject` of its own.
- Approving a number that's both held and disputed accepts the held version, which ends the dispute.
- `tally held` shows a control character in a disputed district's id as U+FFFD.
- With two candidates, both are in `top_two` from the start, and a final tie stays open. With more, a count that ends with no valid votes is a second round.
- If the summary is given an unknown state and a city, its message names the state.
- A district file has to give a count for every candidate, and for nobody else. Other fields are ignored.
- Names in the inbox that begin with a dot or don't end in .json are ignored, and so are subfolders' contents. A link, a pipe or a file over 1 MiB is refused. A file that's known to be open for writing waits until it's closed, and `once` leaves it out without calling it refused. One that can't be read is refused, and tried again at the next scan.
- A watcher doesn't call a file older if it accepted that file itself, and the file hasn't changed. Another watcher, or `once`, does.
- A scan judges an unchanged file again only if it's newer than its district's accepted version, as it may be if it was refused or the ledger has been restored. Nothing more is logged of the others.
- A scan reads new names first, and then goes through the other files between batches. So in a crowded inbox, a change that Linux doesn't report can be overtaken by a newer version, and is then ignored as late.
- The inbox may be a link, but not to a place outside the night's folder.
- An election has at least two candidates, and a district has at most a billion voters. A city is known by its state and its name.
- election.json may be mended during the count. Nothing is published while it changes the candidates or their order, drops a district that has reported, or has too few voters for a saved version. The candidates are fixed by the first run, even if no district has reported.
- Nothing is published if the ledger is damaged, or is missing while there are results. To start again, as after a rehearsal, stop the watcher, remove state/ and public/, and empty the inbox.
- Once it has started, the watcher outlasts a full disk, a missing inbox or a broken election.json. It logs the trouble once, tries again each second, and leaves the last results up.
- A results file that's removed, edited or replaced by a named pipe is put back at the next scan. A pipe in place of election.json or the ledger is trouble, like a damaged file.
- If a command is killed, or the disk fails while the ledger is being saved, a change may take effect without being reported. `tally held` always lists the holds and disputes.
- A command waits 30 seconds for another to finish saving, and then fails.
