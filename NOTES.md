# Notes

## Open questions about the spec
- **Which outcomes must a proposal reproduce, once a test has been fixed?** Its old failure and its new pass can't both be expected. We take the newest revision that ran on each configuration.
- **Which revision is newer?** A commit hash doesn't say, and results arrive out of order. So a revision is a number that grows, such as a commit's position on the main branch. There is one line of history, with no branches.
- **Does a test stay unreliable for ever?** One lucky pass shouldn't clear it, and a real fix should. We call it unreliable on a configuration until ten newer revisions have run there without both a pass and a failure.
- **What do earlier results say about a new dimension?** The maintainer gives it a default, which is the value that the builds had until then. Its other values were never run, so the rules extend to them as guesses, and a change is proposed as soon as a result disagrees.

## Rules that must always hold
1. Proposed rules reproduce every observed outcome exactly.
2. No configuration gets two conflicting expectations, even one that is added later.
3. A test that both passed and failed on the same revision and configuration is called unreliable.
4. A configuration on which a test never ran is always reported as a guess.
5. A result that was acknowledged counts, whatever order results arrive in, and a late one never hides a newer one.
6. Only maintainers change the dimensions or the accepted rules, and none overwrites another's change unseen.
