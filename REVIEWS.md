# Reviews

## 2027-01-07, after "Rename a test" (809ce22)

One small bug, in how short a proposed rule is. None was found in renames, and none that loses data or gives a wrong expectation.

### Bug: a new rule keeps a condition that nothing calls for
**Input.** On a new server, define `cpu` (arm, x64), `gc` (normal, stress), `mode` (debug, release) and `os` (linux, mac), with those names and in that order. Post these for `t.js` at revision 1, and get `/test?name=t.js`.

| cpu | gc | mode | os | outcome |
|-|-|-|-|-|
| arm | normal | debug | mac | crashed |
| arm | normal | release | linux | failed |
| arm | stress | release | mac | crashed |
| x64 | normal | debug | mac | crashed |
| x64 | stress | debug | mac | failed |
| x64 | stress | release | mac | crashed |

**What it did.** It proposed:
- fails where os is linux
- fails where cpu is x64 and gc is stress and mode is debug
- crashes where gc is normal and os is mac
- crashes where mode is release and os is mac

**The right answer.** The second rule shouldn't name `cpu`. NOTES.md says "A new rule leaves out the conditions that no result or other rule calls for". No arm build ran with stress and debug, and neither crash rule could apply there. The server agrees: it accepts the four rules with that condition left out, and then proposes nothing. As proposed, the guess for arm, stress, debug and mac is a pass, where it should be a failure.

It's rare, at under 1 in 1,000 random tests, and was only seen in tests that have rules of two or more kinds. The rules still reproduce every result.

### For the owner to decide
Each was tried. README.md, NOTES.md or the ticket allows it, but it could hurt a user.
1. **A builder can erase a configuration's history.** Ten postings with timestamps for revisions cleared an unreliable test, and its next real result was `too_old`. Retracting the ten left no runs. Should a revision that's far ahead be refused?
2. **An ordinary rename can get 409 `conflicting_rules`** (NOTES.md's first question). The old name had "fails where os is linux". The new one had timed out once, on a Mac, and its proposal, "times out everywhere", had been accepted. The refusal doesn't say which two rules conflict.
3. **A proposal that's read before a rename can bring the old name back.** If the old name was at version 0, accepting it afterward gets 200. The old name then has the rules and a report again, and the new name's failures are still surprises.
4. **A misspelled `outcomes` is ignored in an acceptance.** `{"expect": "unreliable", "outcome": ["passed", "timed_out"], "when": {}}` got 200, and allows a pass and a failure, but no timeout.
5. **Renames can pile up rules without limit** (NOTES.md's second question). With about 8,200, the test's proposal got 400 when it was sent back. With nearly 30,000, its report took 16 seconds. Joining 5,000 to 5,000 of mixed kinds held up a builder's posting for 10 seconds, and then got 422 and changed nothing.

### What was tried
All of it was on the built server.
- 18,000 random steps against a separate model, comparing each report and list after every step: postings, late results, matrix changes, acceptances, 1,170 renames that succeeded, retractions, forgetting and kills.
- Names with NUL, line breaks, spaces, URL characters and 500 bytes, and names that begin with another. Malformed renames, each role and a stranger, and a rename repeated under its key across a restart.
- 25 kills during a stream of renames, and two renames of one test racing with postings. Renaming in the earlier release's data.
- A second server on the same folder, a folder behind a link, and data files cut short or missing. A damaged journal stops the start, and a missing `state.0` starts it empty with a warning.
- Proposals for failures made from known rules, and whether accepted rules stay as results change.
- 4,096 configurations, dense and sparse, with up to 32 dimensions and the longest names, and 400,000 tests. The slowest page of proposals took 10 seconds, for random outcomes on 32 dimensions of 64 values. With memory full, postings got 507 and a retraction of 430,000 tests got 503, while renaming and forgetting still worked.
