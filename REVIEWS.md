# Reviews

The three bugs below have since been fixed, and so have the first review's points 4 and 5. The owner has chosen to leave the other points as they are.

## 2027-01-07, after "Rename a test" (809ce22)

One small bug, in how short a proposed rule is. None was found in renames, and none that loses data or gives a wrong expectation.

### Bug: a new rule keeps a condition that nothing calls for
**Input.** On a new server, define `cpu` (arm, x64), `gc` (normal, stress), `mode` (debug, release) and `os` (linux, mac), with those names and in that order. Post these for `t.js` at revision 1, and get `/test?name=t.js`.

| cpu | gc | mode | os | outcome |
|-|-|-|-|-|
| arm | normal | debug | mac | crashed |
| arm | normal | release | linux | failed |
| arm | stress | release | mac | crashed |
| x64 | normal | debug | mac | crashed |
| x64 | stress | debug | mac | failed |
| x64 | stress | release | mac | crashed |

**What it did.** It proposed:
- fails where os is linux
- fails where cpu is x64 and gc is stress and mode is debug
- crashes where gc is normal and os is mac
- crashes where mode is release and os is mac

**The right answer.** The second rule shouldn't name `cpu`. NOTES.md says "A new rule leaves out the conditions that no result or other rule calls for". No arm build ran with stress and debug, and neither crash rule could apply there. The server agrees: it accepts the four rules with that condition left out, and then proposes nothing. As proposed, the guess for arm, stress, debug and mac is a pass, where it should be a failure.

It's rare, at under 1 in 1,000 random tests, and was only seen in tests that have rules of two or more kinds. The rules still reproduce every result.

### For the owner to decide
Each was tried. README.md, NOTES.md or the ticket allows it, but it could hurt a user.
1. **A builder can erase a configuration's history.** Ten postings with timestamps for revisions cleared an unreliable test, and its next real result was `too_old`. Retracting the ten left no runs. Should a revision that's far ahead be refused?
2. **An ordinary rename can get 409 `conflicting_rules`** (NOTES.md's first question). The old name had "fails where os is linux". The new one had timed out once, on a Mac, and its proposal, "times out everywhere", had been accepted. The refusal doesn't say which two rules conflict.
3. **A proposal that's read before a rename can bring the old name back.** If the old name was at version 0, accepting it afterward gets 200. The old name then has the rules and a report again, and the new name's failures are still surprises.
4. **A misspelled `outcomes` is ignored in an acceptance.** `{"expect": "unreliable", "outcome": ["passed", "timed_out"], "when": {}}` got 200, and allows a pass and a failure, but no timeout.
5. **Renames can pile up rules without limit** (NOTES.md's second question). With about 8,200, the test's proposal got 400 when it was sent back. With nearly 30,000, its report took 16 seconds. Joining 5,000 to 5,000 of mixed kinds held up a builder's posting for 10 seconds, and then got 422 and changed nothing.

### What was tried
All of it was on the built server.
- 18,000 random steps against a separate model, comparing each report and list after every step: postings, late results, matrix changes, acceptances, 1,170 renames that succeeded, retractions, forgetting and kills.
- Names with NUL, line breaks, spaces, URL characters and 500 bytes, and names that begin with another. Malformed renames, each role and a stranger, and a rename repeated under its key across a restart.
- 25 kills during a stream of renames, and two renames of one test racing with postings. Renaming in the earlier release's data.
- A second server on the same folder, a folder behind a link, and data files cut short or missing. A damaged journal stops the start, and a missing `state.0` starts it empty with a warning.
- Proposals for failures made from known rules, and whether accepted rules stay as results change.
- 4,096 configurations, dense and sparse, with up to 32 dimensions and the longest names, and 400,000 tests. The slowest page of proposals took 10 seconds, for random outcomes on 32 dimensions of 64 values. With memory full, postings got 507 and a retraction of 430,000 tests got 503, while renaming and forgetting still worked.

## 2027-01-07, second review (f6a8c4d)

Two bugs, both in a retraction of over 10,000 tests that's repeated under its key while the first is still running. One loses results. The first review's bug and questions are still open.

### Bug 1: a repeated retraction erases results that were posted after it succeeded
**Input.** On a new server, define `os` (linux, mac).
1. At revision 1, post passes on mac for the 270,000 tests `u000000.js` to `u269999.js`, and failures on linux for the 30,000 tests `t000000.js` to `t029999.js`.
2. Send `POST /retractions` with `{"revision": 1, "configuration": {"os": "linux"}}` and `idempotency-key: r1`. About 90 ms later, send the same request with the same key on another connection. That's a third of the way through the first.
3. As soon as either gets 200, post passes for `t000000.js` and `t029999.js` on linux at revision 1, in one posting.
4. Once all three have replies, ask `POST /checks` about those two tests on linux.

**What it did.** Both retractions got `{"retracted": 30000}`, and the posting got `{"recorded": 2, "too_old": 0}`. `t000000.js` was then observed `passing`, but `t029999.js` had no result and was a guess, also after a restart. No reply gave any warning.

**The right answer.** Both are observed `passing`. NOTES.md says "A write that succeeded isn't done again if it's repeated within a day under the same `idempotency-key` header", and "A retraction takes the whole of a posting that overlaps it, or none of it". This broke both.

It's a race, and happened in 13 of 20 tries, each at a new revision. The posting has to come within some tens of milliseconds of the first 200. It also happened for 50,000 of 500,000 tests, and 100,000 of a million. It wasn't seen without the repeat, for a retraction of 10,000, on a server with 100,000 tests or fewer, or when every known test had the revision.

### Bug 2: the same repeat gives too low a count, even 0
**Input.** On a new server with that matrix, post failures for 30,000 tests on linux at revision 1. Send the retraction above twice under one key, 20 ms apart.

**What it did.** All 30,000 results went, but in 14 of 20 tries the reply was `{"retracted": 20000}`, `10000` or `0`. Both requests get that same reply, so a maintainer can be told that nothing was removed.

**The right answer.** `{"retracted": 30000}`, as when it's sent once. It's one write, and that's what it removed.

### For the owner to decide
Each was tried. README.md or NOTES.md allows it, but it could hurt a user.
1. **A new dimension's wrong default can't be corrected, even at once.** After one failure on linux, `jit` was added with the default `off`, as if by mistake for `on`. Changing the default and removing the dimension each got 409 `has_results`, though nothing had been posted since. The failure now counts for `jit` off, and isn't a guess there. Should this be allowed until a result is posted under the new matrix?
2. **One result can take away the rest of a hand-written rule.** With "fails where os is linux or mac" accepted, a pass on linux gave a proposal with no rules, though the test never ran on a Mac. `removed` does show it. Should the part that nothing contradicts stay?
3. **With millions of tests, a retraction is refused, and can't be made smaller.** Retracting a million results worked, and two million got 413 `over_memory`. With three million tests known, retracting a single result got 422 `over_cpu`. README.md gives no limit on the number of tests.
4. **A posting within README.md's limits can get 413.** Its body is limited to 8 MB, which isn't documented. 10,000 names of 130 Cyrillic letters and five digits were over that when sent as `\u` escapes, as Python sends them.

### What was tried
All of it was on the built server, and nothing else went wrong.
- An upgrade from a build of the release before crashes and timeouts (d6fe3ac), with 30,000 tests on 24 configurations, killed four times as it started. The rules, versions and unreliable tests were the same afterward.
- 24 builders at once, posting 7 million more results under keys, across five kills or stops. 1,500 tests' histories were then compared with what was sent.
- Writes that fail as on a full disk. They got 507 and saved nothing, and a retry under its key worked once there was room.
- Repeated JSON keys and query parameters, nulls, broken Unicode, odd numbers, bad cursors, and test names that look like JSON. One key used for another body, by another caller, and by a lower role with the same name.
- How short proposals are, for 6,000 tests made from one to three known rules. With all results in, just one got more rules than it was made from. Accepting as results arrived left about 2% with one or two more.
- Matrices at their limits: 65,536 combinations with 256 exclusions, 4,096 listed one by one, and the longest posting on the longest names.
- Random outcomes on 4,096 configurations in eight shapes: proposing, sending the pages back, and then changing the results. Nothing took over 4 seconds.
