# Notes

## Open questions
The spec is a brief, so these were decided without the owner.

1. **What do the feed's files look like?** The spec gives no format, so the program has its own, which README.md describes. The electoral court's files would need a converter.
2. **Does "safe" mean elected?** No. It means that the national leader will finish first. Whether they pass half of the valid votes, and so avoid a second round, isn't worked out.
3. **Can people who stayed at home still vote?** Not once their district's file reports them as `absent`. Without that field every registered voter with no ballot might still come, and a close race is never safe.
4. **Should a reused sequence number go to an editor?** It doesn't. The first version with that number stands, and one with other counts is refused.
5. **What if the feed sends a far too high sequence number, with counts that pass?** It's accepted, and that district then ignores lower numbers, since an older version never displaces a newer one. The feed has to go on from the high number. The alternative is to hold a large jump for an editor.
6. **Should a file that's refused or rejected stop a safe call?** It doesn't. If election.json gives a district 100 voters and the feed says 1,000, the file is refused, and a lead can be called safe on the 100. Approving a rejected version can overturn a safe lead too. The alternative is to withhold "safe" while there's such a file, which would let one stray file block the call.
7. **Should the results say that they're out of date?** They don't. While nothing can be published, the last results stay up, with their safe call, and only the log says so. The alternative is a time in the results, renewed at each scan.
8. **May a ledger be restored from a backup?** It's trusted if it's well formed, so the results go back to it, but for what's still in the inbox. The alternative is to refuse a ledger that's behind the results, and then edited results couldn't always be put back.
9. **Does the feed rename its files into place?** If it overwrites them as another user or over NFS, Linux can't say that they're open. One that's read halfway is refused if it's malformed, but counted if it passes the checks. The alternative is to wait until such a file has been still for a while, which would miss more short-lived versions.
10. **Must every version be seen?** One that's overwritten before it's read is lost. A name for each version prevents that, but the scans slow down unless someone removes old files, since tally never changes the inbox.
11. **Should a late version cast doubt on a newer one?** It doesn't. If version 3 is accepted, and version 2 then comes with higher counts, it's ignored. In the other order, version 3 would have been held.

## Rules that always hold
These assume that nobody but tally changes state/.

1. Every published total is exactly the sum of one accepted version per district.
2. An older version never displaces a newer one.
3. A vanished file keeps its last count, even across a restart or a power cut.
4. No published count of votes goes down unless an editor approved that revision.
5. A version whose votes don't add up, or exceed its registered voters, is never counted.
6. A lead is called safe only if held and uncounted votes couldn't erase it.
7. Whoever reads the results file gets a whole one, and a crash never loses a count that they saw.

## Other rules
- Blank, null and absent are counts too, so a version that lowers one of them is held.
- A district can have several held versions. Accepting a version ends the holds on older ones, with no editor needed, and leaves newer ones held.
- Approving a version also accepts, in order, each later held one in which nothing goes down from the one before.
- A rejected version no longer counts against the lead, and isn't held again. It can be approved until a newer one is accepted.
- A refused file has no effect on the lead, and doesn't use up its sequence number.
- A district file has to give a count for every candidate, and for nobody else. Other fields are ignored.
- Names in the inbox that begin with a dot or don't end in .json are ignored, and so are subfolders' contents. A link, a pipe or a file over 1 MiB is refused. A file that's known to be open for writing waits until it's closed, and `once` leaves it out without calling it refused. One that can't be read is refused, and tried again at the next scan.
- The inbox may be a link, but not to a place outside the night's folder.
- An election has at least two candidates, and a district has at most a billion voters. A city is known by its state and its name.
- election.json may be mended during the count. Nothing is published while it changes the candidates or their order, drops a district that has reported, or has too few voters for a saved version. The candidates are fixed by the first run, even if no district has reported.
- Nothing is published if the ledger is damaged, or is missing while there are results. To start again, as after a rehearsal, stop the watcher, remove state/ and public/, and empty the inbox.
- Once it has started, the watcher outlasts a full disk, a missing inbox or a broken election.json. It logs the trouble once, tries again each second, and leaves the last results up.
- A results file that's removed or edited is put back at the next scan.
- If a command is killed, or the disk fails while the ledger is being saved, a change may take effect without being reported. `tally held` always lists the holds.
- A command waits 30 seconds for another to finish saving, and then fails.
