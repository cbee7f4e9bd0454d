# Notes

## Open questions
The spec is a brief, so these were decided without the owner.

1. **What do the feed's files look like?** The spec gives no format, so the program has its own, which README.md describes. The electoral court's files would need a converter.
2. **Does "safe" mean elected?** No. It means that the national leader will finish first. Whether they pass half of the valid votes, and so avoid a second round, isn't worked out.
3. **Can people who stayed at home still vote?** Not once their district's file reports them as `absent`. Without that field every registered voter with no ballot might still come, and a close race is never safe.
4. **Should a reused sequence number go to an editor?** It doesn't. The first version with that number stands, and one with other counts is refused.
5. **What if the feed sends a far too high sequence number, with counts that pass?** It's accepted, and that district then ignores lower numbers, since an older version never displaces a newer one. The feed has to go on from the high number.

## Rules that always hold
1. Every published total is exactly the sum of one accepted version per district.
2. An older version never displaces a newer one.
3. A vanished file keeps its last count, even across a restart or a power cut.
4. No published count of votes goes down unless an editor approved that revision.
5. A version whose votes don't add up, or exceed its registered voters, is never counted.
6. A lead is called safe only if held and uncounted votes couldn't erase it.
7. Whoever reads the results file gets a whole one, and never one that a crash could take back.
