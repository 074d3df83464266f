# Notes

## Open questions about the spec
- **Which outcomes must a proposal reproduce, once a test has been fixed?** Its old failure and its new pass can't both be expected. We take the newest revision that ran on each configuration.
- **Which revision is newer?** A commit hash doesn't say, and results arrive out of order. So a revision is a number that grows, such as a commit's position on the main branch. There is one line of history, with no branches.
- **Does a test stay unreliable for ever?** One lucky pass shouldn't clear it, and a real fix should. We call it unreliable on a configuration until ten newer revisions have run there without both a pass and a failure.
- **What do earlier results say about a new dimension?** The maintainer gives it a default, which is the value that the builds had until then. Its other values were never run, so the rules extend to them as guesses, and a change is proposed as soon as a result disagrees.

## Rules that must always hold
1. Proposed rules reproduce every observed outcome exactly.
2. No configuration gets two conflicting expectations, even one that is added later.
3. A test that both passed and failed on the same revision and configuration is called unreliable.
4. A configuration on which a test never ran is always reported as a guess.
5. A result that was acknowledged counts, whatever order results arrive in, and a late one never hides a newer one.
6. Only maintainers change the dimensions or the accepted rules, and none overwrites another's change unseen.

## Other rules
- Results are judged by the accepted rules alone. A proposal changes nothing until a maintainer accepts it, and a maintainer may accept rules that the results contradict.
- An accepted rule stays, even if a shorter one would do, until a result contradicts it, it applies to no configuration, or a new rule takes it in. A value that has left the matrix is proposed for removal from it.
- A new rule leaves out the conditions that no result or other rule calls for, so a test that has only ever failed is guessed to fail everywhere.
- A failing rule and an unreliable one conflict unless they name different values of some dimension, even if no configuration meets both today.
- Only the ten newest revisions are kept for a test and configuration. A result from before those is counted as `too_old` in the reply, and changes nothing.
- Posting a result twice is the same as posting it once. A crash or a timeout is posted as `failed`, and a skipped test isn't posted.
- A caller may leave out a dimension that has a default, and then means the default.
- Once there are results, a dimension can't be removed, and its default can't change. Values and combinations can go: their results stop counting, and count again if they come back.
- A retraction doesn't bring back an older revision that the retracted one pushed out.
- A name of a dimension or a value has 1 to 64 letters, digits, or any of `_ - . +`, and case matters.
- A matrix has at most 256 exclusions, and 65,536 combinations before them. An acceptance has at most 1,000 tests, 5,000 rules for each, and 15,000 in all.
