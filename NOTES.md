# Notes

## Rules that must always hold
1. Wherever a test ran, its proposed rules allow its outcomes there, as rule 3 gives them, and no others.
2. No configuration, even one that is added later, gets two rules that allow different outcomes. So two rules conflict unless they allow the same outcomes, or name different values of some dimension, even if no configuration meets both today.
3. A test is called unreliable on a configuration exactly when two or more different outcomes for one revision are kept there, as rule 5 says, even if none is a pass. So a pair for a revision that's older than the ten kept counts for nothing.
   - An unreliable test's outcomes there are those of all such revisions, with those of the newest revision. One lucky pass doesn't clear it: that takes ten newer revisions, each with one outcome.
   - Any other test is passing, failing, crashing or timing out there, with its newest revision's one outcome. So once it's fixed, its old failure doesn't count.
4. A configuration on which a test never ran is always reported as a guess, and so is one whose kept results have all been retracted.
5. For each test and configuration, the results of up to ten revisions are kept, whatever their outcomes, and only those count.
   - A result is `too_old` exactly when ten newer revisions are already kept there. Its posting still gets 200, and that result changes nothing.
   - Any other result is `recorded`. It stays until ten newer revisions are kept there, or a maintainer retracts it or forgets the test. A late one never pushes out a newer one.
   - A rename moves the kept results, which then count as if they had been posted under the new name. So the ten newest revisions of the two names are kept, and the test is unreliable where they disagree about one.
   - Neither the order in which results arrive nor posting one twice changes which are kept, unless a retraction comes between them. That makes room for an older revision, but doesn't bring back a result that was pushed out or too old.
6. Only maintainers change the dimensions or the accepted rules, and none overwrites another's change unseen: to replace either, or to forget or rename a test, they name the version that it has, or get 409. A test that's been forgotten is at version 0 again, with no rules, and so is a rename's old name. An acceptance at version 0 brings either back. A rename's new name keeps every rule that it has, and gets a new version.
7. Only maintainers remove or rewrite results. A builder only adds them, and a developer changes nothing.
8. A stored history has at least one run, and every test that has results is among those that the lists go through.
9. Two different configurations never share stored results, and a configuration keeps its own as the matrix changes.
10. A result is a surprise exactly when its outcome isn't allowed there, and only a pass is allowed where no rule applies. So a crash or a timeout is always a surprise, unless an accepted rule for that configuration allows that very outcome.
11. A rename happens whole or not at all, even if the server is killed. One that's refused changes nothing.
12. A rename touches no test but the two that it names.
13. Once a retraction has got 200, neither it nor a repeat under its key removes a result that's posted afterward. A repeat that comes while the first is running waits, and gets the same reply. If that takes over 10 seconds, it gets 409 `still_running` and can be sent again. A retraction of over 10,000 tests is saved in batches, so if it fails partway, a repeat does the rest, and counts only the tests that were left.
14. A page of proposals or of accepted rules can be sent back as it is, unless its rules name a value that has left the matrix, or one test's entry is over an acceptance's limits. Such an entry is shown whole, and the maintainer has to shorten it. That takes about 5,000 rules, or thousands with very long names.
15. No change gives a test over 5,000 rules, which is as many as a maintainer can send back. A rename that would leave more is refused even if it adds none. So a test that an earlier release saved with more still opens, but needs a shorter set before it's renamed, or another is renamed to it.

## Other rules
- Revisions are one line of history, such as commits' positions on the main branch. Any is taken, however far ahead. So ten wrong numbers, such as timestamps, push out a configuration's real results for good, and later ones are `too_old` until a maintainer retracts the wrong ones.
- A proposal changes nothing until a maintainer accepts it, and a maintainer may accept rules that the results contradict.
- An accepted rule stays, even if a shorter one would do, until a result contradicts it, it applies to no configuration, or a new rule takes it in. It's contradicted where it allows more or fewer outcomes than the test has, and then goes whole, with its guesses. A value that has left the matrix is proposed for removal from it.
- A new rule has no condition that could be left out without contradicting a result, or conflicting with another of the proposal's rules. So a test that has only ever failed is guessed to fail everywhere.
- A test's rules stay in the order that they were accepted in, and a check names the first that applies.
- A rule's text begins "fails", "crashes", "times out", or as in "is unreliable (passes or times out)". One that allows just a pass and a failure begins "is unreliable", with no brackets.
- A rule's `outcomes` that's null counts as left out. A list's `outcome` that's empty gets 400.
- `GET /proposals?outcome=` goes by all of a proposal's `rules`, including those that it keeps, and not by what it removes.
- A skipped test isn't posted.
- A write that succeeded isn't done again if it's repeated within a day under the same `idempotency-key` header.
- A retraction takes the whole of a posting that overlaps it, or none of it. Its configuration has to exist, and a test that it leaves with no results is still known.
- A rename also moves the results of configurations that have left the matrix, and rules that name values that have left it. It leaves out a rule only if the new name had one with the same outcomes, dimensions and values, each in any order. One that a wider rule covers still moves, and so does one that the old name had twice.
- A caller may leave out a dimension that has a default, and then means the default, as do the results from before it was added. Its other values were never run, so the rules extend to them as guesses, and a change is proposed as soon as a result disagrees.
- Once there are results, a dimension can't be removed, and its default can't change. The default value can only be excluded, and callers then have to name the dimension. Other values, and combinations, can go: their results stop counting, and count again if they come back.
- A matrix may have no dimensions, and then has one configuration. An empty `combinations` means that none exists. A new server has none either, but shows `[{}]`, so filling in its `dimensions` gives every combination.
