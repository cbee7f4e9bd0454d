# Reviews

## 2027-01-07, at 4bb0fe3

### Bugs
All three begin with candidates Ana and Bruno, and two districts: `a` with 1000 registered voters, and `b` with 100. Votes are given as Ana/Bruno. Blank and null are 0, and so is absent unless it's given. The watcher runs with its default rescan, and a step is about half a second after the one before.

**1. Mending a disputed electorate publishes "elected" while the file that rules it out is still in the inbox.**
1. Start `tally watch`. Write a.json: version 1, registered 1000, votes 700/200, absent 100.
2. Replace it with version 2, registered 1100, votes 200/700, absent 200. It's disputed, and the call is open.
3. Mend election.json to give `a` 1100 voters.
4. Write b.json: version 1, registered 100, votes 50/50.

Right answer: the lead isn't safe and the call stays open. Version 2 has been read, is still in the inbox, and would make Bruno the winner. It counted against the lead before the mend, and has to be held after it. SPEC.md calls a lead safe only if held votes couldn't erase it, and `tally once` after such a mend holds version 2 and calls nothing.

What it did: from step 3, `tally held` said "Nothing is held." and `tally summary` said "Ana is elected". After step 4, results.json had `"safe": true` and `"outcome": "elected"` for Ana **for 9 seconds**, until the rescan held version 2 and took the call back. With no watcher, and `once` after steps 1 and 2, `tally reject night a 2` after step 3 fails with "isn't held" and publishes Ana as elected, which stays up until the next `once`.

**2. After such a mend, the watcher skips a version that came first, so a drop of 600 votes never reaches an editor.**
1. Start `tally watch`. Write a.1.json: version 1, registered 1000, votes 100/100.
2. Write a.2.json: version 2, registered 1100, votes 200/700. It's disputed.
3. Mend election.json to give `a` 1100 voters, and then write a.3.json: version 3, registered 1100, votes 800/100, absent 200.

Right answer: version 2 is accepted, and version 3 is held, since Bruno goes from 700 to 100. The call is open. That's what `tally once` gives if it's run after each step. SPEC.md holds counts that go down, and README.md offers a name for each version as the way to have none missed. Version 2 isn't late, and this isn't NOTES.md's unreported change in a crowded inbox: the three files came in order, and the watcher read each at once.

What it did: it accepted version 3 and published **Ana as elected**, with nothing held. The rescan didn't change that, and the log never mentioned a.2.json again. No published count went down.

**3. A dispute whose district id has a NUL can't be rejected.** This is minor, since it takes a faulty feed.
1. Write a.json as in bug 1, step 1, and x.json: district `"b\u0000"`, version 1, registered 1000, votes 1/1. Run `tally once`.
2. Remove x.json. Write b.json: version 2, registered 100, votes 50/50. Run `tally once`.
3. `tally held` lists `b�: version 1 …`. Run `tally reject night 'b�' 1`.

Right answer: the editor can set the dispute aside, as README.md says, and Ana is then elected.

What it did: "the election has no district", exit 1. `b`, `b\x00` and `b\u0000` fail too, and no argument can hold a NUL. So with 100.00% counted and Ana 500 ahead, her lead stays unsafe and the call open. An id that ends in a carriage return can be rejected, but only as `$'b\r'`, which `tally held` doesn't show.

### For the owner to decide
README.md or NOTES.md names each of these, and each did as it says there. But they could hurt.

Embargoes:
1. **Should a late embargo take votes down, or at least warn?** Embargoing a state that had reported 60/40 leaves 60/40 on the site, with exit 0 and nothing logged. That stays up even after an editor approves a revision to 10/90. The ticket has the state look as if it hadn't reported. (NOTES.md, question 1.)
2. **Should an embargo publish votes that were never on the site?** A count was saved while public/ couldn't be written. Its state was then embargoed and public/ mended, and the votes appeared for the first time, under the embargo.
3. **Should a slip in a district's state lift its embargo for good?** Moving a district out of an embargoed state publishes its count, and moving it back leaves that up. (NOTES.md, question 2.)

Calls that the feed has contradicted:

4. **Should a mend end a dispute whose file has gone?** In bug 1, remove a.json before the mend. Ana is then elected on 700/200, even by `tally once`, though the last word from `a` was 200/700.
5. **Should other refused files count against a lead?** Ana stayed elected on 700/200, with "0 held, 0 disputed", after 200/700 came with the same sequence number, or with 999 registered voters, or with a total that was off by one. Only the log and `once`'s exit code say so.
6. **Should a rejection cover a figure that the editor never saw?** After a dispute of 101 voters was rejected, the same number with 5000 voters wasn't disputed, and Ana was elected with a lead of 500.

Others:

7. **Should a mend count a file that an editor rejected?** A rejected dispute's file that's still in the inbox is accepted once election.json gives its figure.
8. **Should an editor be able to undo a far too high sequence number?** After version 2026100418, version 2 is ignored as older, and `tally reject` refuses.
9. **Should stale results say so?** A restored ledger took 700/200 back to 1/1 with nothing logged, and a misspelled embargo freezes the whole site with one line in the log.

### What else was tried, with no bug found
- 150 random nights of 30 steps, each played with and without embargoes through the built program, with holds, disputes, decisions, mends and vanished files. No withheld count showed, the logs and `tally held` matched, and so did the results whenever no embargo was left.
- 60 rounds of killing or stopping a watcher and a `once` that ran together on 2,000 districts, half embargoed. The results were always whole, and never went back.
- Links in place of each file and folder, the night's folder swapped under a watcher, the inbox linked to public/, a ledger cut short, a full standard output or error, and `nohup`.
- Malformed `embargoed` lists, odd file names and encodings, deep nesting, and sequence numbers up to 2^63.
- Size: `once` took 11 s and 1 GB for 470,000 districts, and 4 s for 1,500 candidates in 645 districts. 310,000 files that can't be parsed delay publishing by about 4 s at each rescan.

Not tried: NFS, another user's files, and a real power cut.
