# Notes

## Open questions about the spec
- **Which outcomes must a proposal reproduce, once a test has been fixed?** Its old failure and its new pass can't both be expected. We take the newest revision that ran on each configuration.
- **Which revision is newer?** A commit hash doesn't say, and results arrive out of order. So a revision is a number that grows, such as a commit's position on the main branch. There is one line of history, with no branches.
- **Does a test stay unreliable for ever?** One lucky pass shouldn't clear it, and a real fix should. We call it unreliable on a configuration until ten newer revisions have run there without both a pass and a failure.
- **What do earlier results say about a new dimension?** The maintainer gives it a default, which is the value that the builds had until then. Its other values were never run, so the rules extend to them as guesses, and a change is proposed as soon as a result disagrees.
- **Does forgetting a test overwrite another maintainer's change?** It removes the test's accepted rules, so we say that it does. `DELETE /test` needs their `version`, unless that's 0, and otherwise gets 409.
- **Should a revision that's far ahead be refused?** We take any. So a machine that posts ten wrong numbers, such as timestamps, pushes out a configuration's real results for good, and later ones are `too_old` until a maintainer retracts the wrong ones. A limit on the jump would stop that, but we don't know how fast revisions grow.
- **Can a default value be retired?** Not once there are results, since those of earlier builds are stored under it. It can only be excluded, and callers then have to name the dimension. Letting it change would take rewriting the stored results.
- **What if one test's proposal is over an acceptance's limits?** It's shown whole, and refused if it's sent back, so the maintainer has to shorten it. That takes about 5,000 hand-written rules, or thousands with very long names. We could instead propose to replace hand-written rules.

## Rules that must always hold
1. Proposed rules reproduce every observed outcome exactly.
2. No configuration gets two conflicting expectations, even one that is added later.
3. A test is called unreliable on a configuration exactly when a pass and a failure for one revision are both kept there, as rule 5 says. So a pair for a revision that's older than the ten kept counts for nothing.
4. A configuration on which a test never ran is always reported as a guess, and so is one whose kept results have all been retracted.
5. For each test and configuration, the results of up to ten revisions are kept, and only those count.
   - A result is `too_old` exactly when ten newer revisions are already kept there. Its posting still gets 200, and that result changes nothing.
   - Any other result is `recorded`. It stays until ten newer revisions are kept there, or a maintainer retracts it or forgets the test. A late one never pushes out a newer one.
   - The order in which results arrive doesn't change which are kept, unless a retraction comes between them. That makes room for an older revision, but doesn't bring back a result that was pushed out or too old.
6. Only maintainers change the dimensions or the accepted rules, and none overwrites another's change unseen: to replace either, or to forget a test, they name the version that it has. A test that's been forgotten is at version 0 again, with no rules.
7. Only maintainers remove or rewrite results. A builder only adds them, and a developer changes nothing.
8. A stored history has at least one run, and every test that has results is among those that the lists go through.
9. Two different configurations never share stored results, and a configuration keeps its own as the matrix changes.

## Other rules
- Results are judged by the accepted rules alone. A proposal changes nothing until a maintainer accepts it, and a maintainer may accept rules that the results contradict.
- An accepted rule stays, even if a shorter one would do, until a result contradicts it, it applies to no configuration, or a new rule takes it in. A value that has left the matrix is proposed for removal from it.
- A new rule leaves out the conditions that no result or other rule calls for, so a test that has only ever failed is guessed to fail everywhere.
- A failing rule and an unreliable one conflict unless they name different values of some dimension, even if no configuration meets both today.
- Posting a result twice is the same as posting it once. A crash or a timeout is posted as `failed`, and a skipped test isn't posted.
- A write that succeeded isn't done again if it's repeated within a day under the same `idempotency-key` header.
- A retraction takes the whole of a posting that overlaps it, or none of it. One of over 10,000 tests is saved in batches, so if it fails partway, send it again.
- A caller may leave out a dimension that has a default, and then means the default.
- Once there are results, a dimension can't be removed, and its default can't change. Other values, and combinations, can go: their results stop counting, and count again if they come back.
- A matrix may have no dimensions, and then has one configuration. An empty `combinations` means that none exists, and a new server shows that, so leave it out of a first definition.
- A name of a dimension or a value has 1 to 64 letters, digits, or any of `_ - . +`, and case matters.
- A matrix has at most 256 exclusions, and 65,536 combinations before them. An acceptance has at most 1,000 tests, 5,000 rules for each, and 15,000 in all, in 16 MB.
