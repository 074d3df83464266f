# Test expectations by configuration

This is an HTTP service for a team that tests a browser's scripting engine on many kinds of build. Build machines post how each test ended, and the service condenses those results into short rules, such as "fails where mode is debug and optimizer is off". A developer can then ask whether a failure is a surprise. When the results stop fitting the rules, the service proposes new ones for a maintainer to accept.

## The words that it uses

- A **dimension** is a way in which builds differ, such as `os`. A **configuration** has one value for each dimension, and the **matrix** says which configurations exist.
- A **result** says that a test `passed`, `failed`, `crashed` or `timed_out` on one configuration at one **revision** of the engine. A revision is a number, and a later one is higher.
- Results are **kept** for the ten newest revisions of each test on each configuration, and only those count.
- A test is **unreliable** on a configuration if two different outcomes are kept there for one revision.
- A **rule** says which outcomes a test is allowed on some configurations. Where no rule applies, only a pass is allowed. A result that the accepted rules don't allow is a **surprise**.
- What the service says about a configuration is a **guess** if the test has no kept result there.
- The matrix and each test's accepted rules have a **version**, which starts at 0. To change either, a maintainer sends the version that they read, and gets 409 `stale` if it's no longer current.

## An example

Build the server and start it with one maintainer and an empty data folder. The last two lines wait until it's ready, and define a short way to call it.

```sh
stet build
TOKEN=$(openssl rand -hex 16)
MAINTAINER_TOKENS=mia:$TOKEN DATA=$(mktemp -d) tmp/main >tmp/server.log 2>&1 &
curl -s -o /dev/null --retry 10 --retry-connrefused 127.0.0.1:8080/healthz
api() { route=$1; shift; curl -s -w '\n' "127.0.0.1:8080$route" -H "Authorization: Bearer $TOKEN" "$@"; }
```

Define four configurations. Then post that a test failed on a Linux debug build, and passed on a Linux release build. The lines that begin with `#` show what each command prints.

```sh
api /matrix -X PUT --json '{"version": 0, "dimensions": [
  {"name": "os", "values": ["linux", "mac"]}, {"name": "mode", "values": ["debug", "release"]}]}'
# {"version":1,"dimensions":[{"name":"os","values":["linux","mac"]},{"name":"mode","values":["debug","release"]}],"combinations":[{}],"excluded":[]}

api /results --json '{"revision": 100, "configuration": {"os": "linux", "mode": "debug"},
  "results": [{"test": "proxy.js", "outcome": "failed"}]}'
# {"recorded":1,"too_old":0}

api /results --json '{"revision": 100, "configuration": {"os": "linux", "mode": "release"},
  "results": [{"test": "proxy.js", "outcome": "passed"}]}'
# {"recorded":1,"too_old":0}
```

The service proposes a rule. The test never ran on a Mac, so it has two guesses, and the rule applies to one of them. Sending the proposals back accepts them.

```sh
api /proposals
# {"tests":[{"test":"proxy.js","version":0,"rules":[{"expect":"failing","when":{"mode":["debug"]},"text":"fails where mode is debug","guesses":1}],"added":["fails where mode is debug"],"removed":[],"guesses":2}],"next":null}

api /proposals | api /expectations --json @-
# {"version":1}
```

A failure on a Mac debug build is now no surprise, though the reply says that this is a guess. The last line stops the server.

```sh
api /checks --json '{"configuration": {"os": "mac", "mode": "debug"},
  "results": [{"test": "proxy.js", "outcome": "failed"}]}'
# {"surprises":0,"results":[{"test":"proxy.js","outcome":"failed","is_surprise":false,"expected":"failing","expected_outcomes":["failed"],"is_guess":true,"observed":null,"observed_outcomes":null,"rule":"fails where mode is debug"}]}

kill $!
```

## Settings

The server listens on `HOST` and `PORT`, which default to 127.0.0.1 and 8080, and saves its data in the folder `DATA`, which defaults to data/. It needs `MAINTAINER_TOKENS`, and may have `BUILDER_TOKENS` and `DEVELOPER_TOKENS`. Each is a list of `name:token` with commas between, and the server won't start if two roles share a token. A maintainer may do what a builder may, and a builder what a developer may.

Data that was saved when tests could only pass or fail opens with the same meaning: a failure is still `failed`, and an unreliable rule allows a pass and a failure. Going back to that release takes a backup from before the upgrade.

## Routes

| Route | Who | What it does |
|-|-|-|
| `PUT /matrix` | maintainer | Replaces the matrix of that `version`. A configuration exists if one of `combinations` selects it and none of `excluded` does, and by default all exist. For example, `"excluded": [{"os": ["mac"], "mode": ["debug"]}]` leaves out Mac debug builds. A dimension that's added later needs a `default`, which is the value that builds had until then. |
| `GET /matrix`, `GET /configurations` | developer | Show the matrix, and the configurations that exist. |
| `POST /results` | builder | Records a posting, which is the `results` for one `revision` and `configuration`. |
| `POST /checks` | developer | Says for each result whether it `is_surprise`, what's `expected` and by which `rule`, whether that `is_guess`, and what was lately `observed`. It saves nothing. |
| `GET /test?name=` | developer | Reports a test's rules, its `proposal` if there is one, and what it did on every configuration. |
| `GET /proposals` | developer | Lists the tests whose rules should change, each with its new `rules` and what's `added` and `removed`. |
| `POST /expectations` | maintainer | Accepts all or none of `{"tests": [{"test", "version", "rules"}]}`, whether the rules were proposed or written by hand. `version` is that of the rules being replaced. |
| `GET /expectations` | developer | Lists the accepted rules. |
| `GET /unreliable` | developer | Lists the unreliable tests, and where they are so. |
| `POST /retractions` | maintainer | Takes back the results of a `revision` on a `configuration`. |
| `POST /renames` | maintainer | Takes `{"from", "to", "version"}`, moves a test's results and rules to the new name, and forgets the old one. `version` is the old name's, even if it's 0, and the reply has the new name's. |
| `DELETE /test?name=&version=` | maintainer | Forgets a test's results and rules. `version` may be left out if it's 0. |
| `GET /healthz` | anyone | Answers 200 while the server is up. |

**Rules.** A rule such as `{"expect": "failing", "when": {"os": ["linux", "mac"], "mode": ["debug"]}}` allows one outcome, and may expect `crashing` or `timing_out` instead. One that expects `unreliable` allows the two or more in its `outcomes`, such as `["passed", "timed_out"]`, or a pass and a failure if that's left out. An acceptance ignores a rule's `text` and `guesses`, and unknown fields outside a rule, so a page of proposals or of accepted rules can be sent back whole. Any other field in a rule gets 400 `unknown_name`, with its path in `field`.

**Replies.** Beside each `expected`, `observed` and `proposed`, a reply lists the outcomes, as in `expected_outcomes`. Its `guesses` counts the configurations of a rule or a test on which the test has no kept result. An error is `{"error", "message", "field"}`.

**Lists.** The three lists of tests take `limit`, and `from` with the last page's `next`. A page may be short or even empty before the end, so go on until `next` is null. With `outcome=failed`, `crashed` or `timed_out`, they give only the tests with a proposed rule that allows it, with an accepted one that does, or that have it where they're unreliable.

**Renames.** If the new name is already known, it keeps what it has. The moved results count as if they had been posted under it, and the moved rules follow its own, leaving out those that it has. A rename that would leave too many rules gets 409 `too_many_rules`, and otherwise one whose rules would conflict gets 409 `conflicting_rules`. It then changes nothing, so accept other rules for either name first.

## Limits

| What | Limit |
|-|-|
| A matrix | It may have 32 dimensions of 64 values, 256 exclusions, 65,536 combinations before those, and 4,096 configurations after. |
| A dimension's or a value's name | It has 1 to 64 letters, digits, or any of `_ - . +`, and case matters. |
| A test's name | It has 1 to 500 bytes. |
| A revision | It's from 0 to 9,007,199,254,740,991. |
| A posting or a check | It may have 10,000 results, and its body may have 8 MB (8,000,000 bytes). 10,000 long names can be over that when they're escaped, as with `\u`, and then get 413 `too_large`. |
| A test's rules | There may be 5,000. Looking for conflicts is slow if thousands each list dozens of values, and an acceptance of 5,000 such rules has got 503. |
| An acceptance | It may have 1,000 tests and 15,000 rules, in 16 MB. |
| A page of a list | It has up to 100 tests, or up to 1,000 with `limit`. |
| A retraction | It has been refused at millions of tests, with 413 `over_memory` for two million results, and with 422 `over_cpu` when three million tests were known. |

## Timings

These depend on the machine, and are only a guide.

- The data is held in memory. 10,000 tests on 100 configurations, with short names and two revisions each, take about 70 MB, and 3 seconds to start.
- A test whose 4,096 configurations each need their own rule takes about 4 seconds to accept, and 7 to report on.
- 1,000 rules that each list dozens of values take about 4 seconds to accept, and as long at each start.
- Other writes wait while a retraction looks through the tests, which takes about 50 ms for 100,000.
- Other writes also wait for a rename. Joining ten revisions on 4,096 configurations takes half a second, and so does joining 2,500 short rules to 2,500 of another kind. Long rules of different kinds can take several seconds, and as long at each later start.

## What's proved, and what's only tested

`stet prove` checks the proofs, and `stet test --scripts` runs the tests. The numbers are those of the rules in NOTES.md.

**These are proved for every input:**
- No two of a test's rules allow different outcomes on one configuration, even one that's added later (2).
- A posting stores each result that isn't behind ten newer revisions, and nothing else. Unless a retraction comes between them, results leave the same ones kept in any order. A retraction of up to 10,000 tests takes its revision on its configuration, and no other result (5).
- A test is called unreliable exactly where it is so, and is said to have just the outcomes that its kept results give (3).
- A proposal goes by all of a test's results on the configurations that exist. If there's no proposal, the accepted rules already reproduce them (1).
- Guesses are marked and counted exactly, and a result is a surprise exactly when the accepted rules don't allow it (4, 10).
- Two configurations share results only if they're the same build, and each keeps its own as the matrix changes (9).
- After a rename, the new name has the rules of both names, and the results that it would have kept if both had been posted under it. A refused rename changes nothing. Neither renaming nor forgetting touches another test (5, 11, 12).
- Replacing the matrix or a test's rules, and forgetting or renaming a test, succeed only with the current version, so the matrix or rules are those that the maintainer read. A version says nothing about a test's results (6).
- Asked for one outcome, the lists of accepted rules and of unreliable tests pick exactly the right tests. The list of proposals picks every test that has that outcome where its accepted rules don't fit.
- No route leaves a test that has results out of those that the lists go through, or gives a test over 5,000 rules (8, 15).
- A page with more than one test has at most 8 MB of entries.

**These are checked on every call:**
- A proposal's rules reproduce the results exactly (1). The check is proved, but the search for rules isn't, so a bug there could give a 500 or a needlessly long rule.
- Each change is checked against the caller's role, as well as each route (6, 7).

**The proofs stop** at the functions that handlers call, and they take the store's word for how tables work. They don't promise an answer, since a valid request can run out of time or memory. Those on guesses, proposals, retractions, versions and finding a configuration start from an empty server. Data that an earlier release saved is assumed to follow the same rules, apart from the limit of 5,000, and isn't checked at startup.

**Treat everything else as only tested,** including these:
- Handlers read requests, pass their values on, store the rules that were sent, and send the answers.
- Sign-in works, old data opens, and the server survives crashes and simultaneous or repeated requests (11, 13). The batches of a retraction of over 10,000 tests add up to the whole.
- The search succeeds, keeps the accepted rules that nothing contradicts, and leaves out needless conditions. It's greedy, so the rules aren't always the fewest or the shortest.
- The right combinations exist, a valid matrix or acceptance is taken, and rules are refused only for a real conflict.
- A list's pages reach every test and can be sent back (14), and a list for one outcome has the other proposals that allow it.
- A reply has the right status, wording, named `rule`, `added`, `removed` and total of `surprises`.
