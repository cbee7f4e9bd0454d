# Reviews

These describe the code as it was. Of their bugs, only the first review's third, a district id with a NUL, is still open. Its question 4 and the second review's questions 1 and 2 have led to new rules, and the owner has left the rest as built.

## 2027-01-07, second review, at 9844da6

The code is as it was at 4bb0fe3, so the first review's bugs, below, are still open. Its conventions hold here too: votes are Ana/Bruno, and blank, null and absent are 0 unless they're given.

### Bugs
In both, each version has its own file name, none comes late, and election.json never changes. README.md offers that as the way to have no version missed.

**1. Stopping a watcher while it catches up lets counts go down with no editor, for good, and can call the election.**
1. Give election.json 6,200 districts, d0 to d6199, with 1000 voters each.
2. Put versions 1 to 12 of each in the inbox, named as `9.d0.json`. Version *s* has votes 10*s*/70*s* up to version 9, which is 90/630. From version 10 it has (600 + *s*)/(100 + *s*), so Bruno drops from 630 to 110.
3. Start `tally watch`, and send it SIGTERM or SIGINT about 0.3 s later. Catching up takes about 1.3 s here, and README.md gives 10 s for a full night.
4. Run `tally once`, or start the watcher again.

Right answer: each district counts version 9 and holds 10 to 12. Bruno leads by 3,906,000 to 558,000, and the call is open. SPEC.md holds counts that go down, and that's what an unbroken run gives. So does a SIGKILL in step 3, in all 40 tries.

What it did: the stopping watcher accepted versions 1, 10 and 11. Step 4 accepted 12, ignored version 9 as "older than the accepted one", and exited 0. The summary had **"Ana is elected"**, by 3,794,400 to 694,400, and "0 held, 0 disputed". No command brings version 9 back. Of 20 stops between 0.1 and 0.9 s, 10 left over 2,000 districts wrong, and 6 of those elected Ana.

With names in README.md's style, as `d0.9.json`, the same happens to one district at a time. It did in 3 of 20 stops.

**2. In a crowded inbox, a version that arrives during a scan can be overtaken by the next, so a drop never reaches an editor.**
1. Give election.json 6,200 districts with 100,000 voters each. Leave versions 1 to 50 of each in the inbox, named as `d0.50.json`, where version *s* has *s*/*s*. Run `tally once`.
2. Start `tally watch` with its default rescan, and let it catch up.
3. For one district after another, rename version 51 into place, with 200/700. Wait 5 ms, do the same for version 52, with 800/100, and wait 5 ms again. Go on for 45 s.

Right answer: each of those districts counts version 51 and holds 52, since Bruno goes from 700 to 100. This isn't NOTES.md's change that Linux doesn't report. Linux reports each rename, and with `--rescan 1h` all 4,099 pairs came out right.

What it did: in 5 of 4,148 districts it logged "accepted version 52", and then "ignored: version 51 … is older than the accepted one". Nothing was held there, and neither later rescans nor `once` changed that. With waits of 50 ms it was 1 of 589. Running `tally once` over and over, with no watcher, got 14 of 4,121 wrong. I didn't see it with 1 or 10 old versions of each district.

### For the owner to decide
These could hurt, though the documents allow them or say nothing.

1. **Should a rejected version be able to block the right electorate?** `a` has 1000 voters and counts 700/200, with 100 absent. Version 2 comes with 1100 registered and 200/700, so an editor mends election.json to 1100, sees it held, and rejects it. The feed's version 3 has 1000 again, and 200/700. With election.json back at 1000, `once`, `held` and `reject` all fail with "the saved count of district a doesn't fit the election", and the whole site freezes. At 1100, version 3 is refused and isn't disputed. Either way **Ana stays elected**, and no command gets out of it. (NOTES.md: "too few voters for a saved version".)
2. **Should a mend that overshoots end a dispute?** `a` counts 800/100, and 200/700 is disputed with 1100 voters. After a mend to 1101, that file is refused at each scan, nothing is held, and Ana is elected. (README.md: "at least that figure".)
3. **Should a stopping watcher say that it's dropping what it has read?** While an embargo is misspelled nothing is saved, though the log only says "can't publish". A watcher read 200/700 and then 800/100 at one name, and a file of `b` that was then removed. Stopping it lost `b`'s count and the 200/700 without a word. After the mend, Ana was elected with nothing held. Left running, it held the drop.
4. **Should an unreported file be overtaken even in an inbox that isn't crowded?** NOTES.md says this of a crowded one. But with three files, version 2 came by a hard link and version 3 by a rename 3 s later, and version 3's drop was accepted.
5. **Which of two files with one number is the first, if a scan finds both?** It's the first by name. a.10.json stood, and a.9.json, written a second earlier with the other winner, was refused.
6. **Should one file, or the log, be able to stall the site?** A write lease on one old district file, as a file server might hold and fail to give up, delayed another district's count by 44 s with nothing logged. A log pipe that nobody reads stopped publishing until the watcher was stopped.
7. **Should an editor be able to decide many holds at once?** If the feed stops sending the optional `absent`, every later version of every district is held, and each district needs its own `tally approve`. With 304,000 held, one took 1.3 s, a new file waited up to 3.3 s, and a mended electorate's file 41 s, which lengthens the gap in the first review's bugs 1 and 2. With 11,000 held, those were 0.1 s, 0.8 s and 8 s.
8. **Should `once` lift an embargo if the inbox folder itself has gone?** It exits 1 and publishes nothing.

### What else was tried, with no bug found
- Disputed ids that are empty, look like flags, or have spaces, a newline or a right-to-left mark. Each could be rejected.
- District files with a candidate repeated by an escape, 100,000 candidates, numbers such as 1e2 and 1.0000000000000000001, a null `absent`, and one report inside or after another.
- A feed that makes and removes a subfolder for each of 600 versions, a subfolder deeper than the longest path, and a folder named old.json.
- `--rescan` up to 292 years, a strict umask over existing results, and 60 tied candidates in the summary.
- Closed standard streams. With no standard output, `approve` takes effect and then exits 101, where README.md has 1.

Not tried: NFS, another user's files, a real power cut, and running out of inotify watches.

## 2027-01-07, at 4bb0fe3

### Bugs
All three begin with candidates Ana and Bruno, and two districts: `a` with 1000 registered voters, and `b` with 100. Votes are given as Ana/Bruno. Blank and null are 0, and so is absent unless it's given. The watcher runs with its default rescan, and a step is about half a second after the one before.

**1. Mending a disputed electorate publishes "elected" while the file that rules it out is still in the inbox.**
1. Start `tally watch`. Write a.json: version 1, registered 1000, votes 700/200, absent 100.
2. Replace it with version 2, registered 1100, votes 200/700, absent 200. It's disputed, and the call is open.
3. Mend election.json to give `a` 1100 voters.
4. Write b.json: version 1, registered 100, votes 50/50.

Right answer: the lead isn't safe and the call stays open. Version 2 has been read, is still in the inbox, and would make Bruno the winner. It counted against the lead before the mend, and has to be held after it. SPEC.md calls a lead safe only if held votes couldn't erase it, and `tally once` after such a mend holds version 2 and calls nothing.

What it did: from step 3, `tally held` said "Nothing is held." and `tally summary` said "Ana is elected". After step 4, results.json had `"safe": true` and `"outcome": "elected"` for Ana **for 9 seconds**, until the rescan held version 2 and took the call back. With no watcher, and `once` after steps 1 and 2, `tally reject night a 2` after step 3 fails with "isn't held" and publishes Ana as elected, which stays up until the next `once`.

**2. After such a mend, the watcher skips a version that came first, so a drop of 600 votes never reaches an editor.**
1. Start `tally watch`. Write a.1.json: version 1, registered 1000, votes 100/100.
2. Write a.2.json: version 2, registered 1100, votes 200/700. It's disputed.
3. Mend election.json to give `a` 1100 voters, and then write a.3.json: version 3, registered 1100, votes 800/100, absent 200.

Right answer: version 2 is accepted, and version 3 is held, since Bruno goes from 700 to 100. The call is open. That's what `tally once` gives if it's run after each step. SPEC.md holds counts that go down, and README.md offers a name for each version as the way to have none missed. Version 2 isn't late, and this isn't NOTES.md's unreported change in a crowded inbox: the three files came in order, and the watcher read each at once.

What it did: it accepted version 3 and published **Ana as elected**, with nothing held. The rescan didn't change that, and the log never mentioned a.2.json again. No published count went down.

**3. A dispute whose district id has a NUL can't be rejected.** This is minor, since it takes a faulty feed.
1. Write a.json as in bug 1, step 1, and x.json: district `"b\u0000"`, version 1, registered 1000, votes 1/1. Run `tally once`.
2. Remove x.json. Write b.json: version 2, registered 100, votes 50/50. Run `tally once`.
3. `tally held` lists `b�: version 1 …`. Run `tally reject night 'b�' 1`.

Right answer: the editor can set the dispute aside, as README.md says, and Ana is then elected.

What it did: "the election has no district", exit 1. `b`, `b\x00` and `b\u0000` fail too, and no argument can hold a NUL. So with 100.00% counted and Ana 500 ahead, her lead stays unsafe and the call open. An id that ends in a carriage return can be rejected, but only as `$'b\r'`, which `tally held` doesn't show.

### For the owner to decide
README.md or NOTES.md names each of these, and each did as it says there. But they could hurt.

Embargoes:
1. **Should a late embargo take votes down, or at least warn?** Embargoing a state that had reported 60/40 leaves 60/40 on the site, with exit 0 and nothing logged. That stays up even after an editor approves a revision to 10/90. The ticket has the state look as if it hadn't reported. (NOTES.md, question 1.)
2. **Should an embargo publish votes that were never on the site?** A count was saved while public/ couldn't be written. Its state was then embargoed and public/ mended, and the votes appeared for the first time, under the embargo.
3. **Should a slip in a district's state lift its embargo for good?** Moving a district out of an embargoed state publishes its count, and moving it back leaves that up. (NOTES.md, question 2.)

Calls that the feed has contradicted:

4. **Should a mend end a dispute whose file has gone?** In bug 1, remove a.json before the mend. Ana is then elected on 700/200, even by `tally once`, though the last word from `a` was 200/700.
5. **Should other refused files count against a lead?** Ana stayed elected on 700/200, with "0 held, 0 disputed", after 200/700 came with the same sequence number, or with 999 registered voters, or with a total that was off by one. Only the log and `once`'s exit code say so.
6. **Should a rejection cover a figure that the editor never saw?** After a dispute of 101 voters was rejected, the same number with 5000 voters wasn't disputed, and Ana was elected with a lead of 500.

Others:

7. **Should a mend count a file that an editor rejected?** A rejected dispute's file that's still in the inbox is accepted once election.json gives its figure.
8. **Should an editor be able to undo a far too high sequence number?** After version 2026100418, version 2 is ignored as older, and `tally reject` refuses.
9. **Should stale results say so?** A restored ledger took 700/200 back to 1/1 with nothing logged, and a misspelled embargo freezes the whole site with one line in the log.

### What else was tried, with no bug found
- 150 random nights of 30 steps, each played with and without embargoes through the built program, with holds, disputes, decisions, mends and vanished files. No withheld count showed, the logs and `tally held` matched, and so did the results whenever no embargo was left.
- 60 rounds of killing or stopping a watcher and a `once` that ran together on 2,000 districts, half embargoed. The results were always whole, and never went back.
- Links in place of each file and folder, the night's folder swapped under a watcher, the inbox linked to public/, a ledger cut short, a full standard output or error, and `nohup`.
- Malformed `embargoed` lists, odd file names and encodings, deep nesting, and sequence numbers up to 2^63.
- Size: `once` took 11 s and 1 GB for 470,000 districts, and 4 s for 1,500 candidates in 645 districts. 310,000 files that can't be parsed delay publishing by about 4 s at each rescan.

Not tried: NFS, another user's files, and a real power cut.
