# Test expectations by configuration

An HTTP service for an engine team. Maintainers define the build dimensions and which combinations exist, build machines post outcomes, and the service condenses them into short rules, such as "fails where mode is debug and optimizer is off". Developers ask whether a result is a surprise. When results stop fitting the accepted rules, the service proposes changes.

## Running it

    stet build
    export TOKEN=$(openssl rand -hex 16)
    MAINTAINER_TOKENS=mia:$TOKEN tmp/main &

It listens on `HOST`:`PORT` (127.0.0.1:8080), and saves in the folder `DATA` (data/). `MAINTAINER_TOKENS`, and optionally `BUILDER_TOKENS` and `DEVELOPER_TOKENS`, are lists of `name:token` with commas between. A maintainer may do what a builder may, and a builder what a developer may.

    api() { path=$1; shift; curl -s "127.0.0.1:8080$path" -H "Authorization: Bearer $TOKEN" "$@"; }

    api /matrix -X PUT --json '{"version": 0, "dimensions": [
      {"name": "os", "values": ["linux", "mac"]},
      {"name": "mode", "values": ["debug", "release"]},
      {"name": "optimizer", "values": ["on", "off"]}],
      "excluded": [{"mode": ["release"], "optimizer": ["off"]}]}'

    api /results --json '{"revision": 100, "results": [{"test": "es6/proxy.js", "outcome": "failed"}],
      "configuration": {"os": "linux", "mode": "debug", "optimizer": "off"}}'
    api /results --json '{"revision": 100, "results": [{"test": "es6/proxy.js", "outcome": "passed"}],
      "configuration": {"os": "linux", "mode": "debug", "optimizer": "on"}}'

    api /proposals                                # "fails where optimizer is off", with 1 guess
    api /proposals | api /expectations --json @-  # accepts them

    # This is no surprise, but that's a guess, since the test never ran on a Mac.
    api /checks --json '{"results": [{"test": "es6/proxy.js", "outcome": "failed"}],
      "configuration": {"os": "mac", "mode": "debug", "optimizer": "off"}}'

## Routes

| Route | Who | What it does |
|-|-|-|
| `PUT /matrix` | maintainer | Replaces the matrix of that `version`. A configuration exists if one of `combinations` selects it (by default, all do) and none of `excluded` does. A dimension that's added later needs a `default`: the value that builds had until then |
| `GET /matrix`, `GET /configurations` | developer | The definition, and the configurations that exist |
| `POST /results` | builder | Records outcomes, `passed`, `failed`, `crashed` or `timed_out`, for a `revision` and a `configuration`. A later revision has a higher number |
| `POST /checks` | developer | Says for each result whether it `is_surprise`, what's `expected` and by which `rule`, whether that `is_guess`, and what was lately `observed`. It saves nothing |
| `GET /test?name=` | developer | A test's rules, its `proposal` if there is one, and what it did on every configuration |
| `GET /proposals` | developer | The tests whose rules should change, each with its new `rules` and what's `added` and `removed` |
| `POST /expectations` | maintainer | Accepts `{"tests": [{"test", "version", "rules"}]}`, proposed or written by hand, all or none. `version` is that of the rules being replaced, and 0 at first |
| `GET /expectations` | developer | The accepted rules |
| `GET /unreliable` | developer | The unreliable tests, and where |
| `POST /retractions` | maintainer | Takes back the results of a `revision` on a `configuration` |
| `POST /renames` | maintainer | Takes `{"from", "to", "version"}`, moves a test's results and rules to the new name, and forgets the old one. `version` is that of the old name's rules, even if it's 0. The reply has the new name's new `version` |
| `DELETE /test?name=&version=` | maintainer | Forgets a test's results and rules. `version` is that of those rules, and may be left out if it's 0 |

A rule is `{"expect": "failing", "when": {"os": ["linux", "mac"], "mode": ["debug"]}}`, or expects `crashing` or `timing_out`, and allows that one outcome. One that expects `unreliable` allows the two or more in its `outcomes`, such as `["passed", "timed_out"]`, or a pass and a failure if that's left out. Only a pass is allowed where no rule applies. An acceptance ignores a rule's `text` and `guesses`, and unknown fields outside a rule, so a page of proposals or of accepted rules can be sent back whole. Any other field in a rule gets 400 `unknown_name`, with its path in `field`, and nothing is accepted.

A reply gives the outcomes of each `expected`, `observed` and `proposed` beside it, as `expected_outcomes`, `observed_outcomes` and `proposed_outcomes`. Its `guesses` counts the configurations of a rule or a test on which the test never ran.

If a rename's new name is already known, it keeps what it has. The moved results count as if they had been posted under it, and the moved rules follow its own, leaving out those that it has. If that would leave the new name with over 5,000 rules, the rename gets 409 `too_many_rules`, and otherwise if two of them would conflict, 409 `conflicting_rules`. It then changes nothing, so accept other rules for either name first.

The three lists of tests take `limit`, and `from` with the last page's `next`. A page may be short or even empty before the end, so go on until `next` is null. With `outcome=failed`, `crashed` or `timed_out`, they give only the tests with a proposed rule that allows it, with an accepted one that does, or that have it where they're unreliable. An error is `{"error", "message", "field"}`, and a stale `version` gets 409.

The limits are 32 dimensions of 64 values, 4,096 configurations, 10,000 results in a request, and 500 bytes in a test's name. The data is held in memory: 10,000 tests on 100 configurations, with two revisions each, took about 200 MB, and 6 seconds to start. Telling crashes and timeouts apart has since added about a quarter to each. Other writes wait while a retraction looks through the tests, which takes about 50 ms for 100,000. Looking for conflicts among a test's rules is slow if thousands of them each list dozens of values: 1,000 such rules took 4 seconds to accept and again at each start, and 5,000 got 503. A test whose 4,096 configurations each need their own rule, of every kind, took 4 seconds to accept and 7 to report on.

Other writes also wait for a rename. One with ten revisions on 4,096 configurations under both names took half a second, and so did one that joined 2,500 short rules to 2,500 of another kind. Long rules of different kinds can take several seconds to join, and as long again at each later start.

Data that was saved when tests could only pass or fail opens as it is. Going back to that release takes a backup from before the upgrade.

## What's proved, checked and tested

The numbers are those of the rules in NOTES.md.

**Proved, for every input:**
- **No conflicts (2).** Among a test's rules, accepted or proposed, no two allow different outcomes on one configuration, even one that doesn't exist yet.
- **Which results count (5).** A posting stores each result that isn't behind ten newer revisions, and its receipt counts the others as too old. It stores nothing else, and loses an earlier result only to ten newer revisions. With no retraction among them, results leave the same ones kept in any order. A retraction of up to 10,000 tests leaves none with that revision on that configuration, and takes no other result. Forgetting a test touches no other.
- **Unreliable tests (3).** A test is called unreliable on a configuration exactly when two different outcomes for one revision are kept there, in a check, in its report and in its entry in the list. Its outcomes there are exactly those of all such revisions and of the newest. Otherwise it's said to pass, fail, crash or time out there as its newest revision did.
- **What a proposal is made from (1).** It goes by what the test did on every configuration that exists and has a kept result. If a test has no proposal, its accepted rules already reproduce all of those.
- **Guesses and surprises (4, 10).** In a check or a report, the expectation is what the accepted rules that apply allow, or only a pass if none does, and it's marked as a guess exactly when no result is kept there. Each count of guesses takes in exactly those configurations, or for a rule, those of them that it selects. A surprise is exactly an outcome that isn't allowed, so a crash or a timeout is one unless an accepted rule for that configuration allows that very outcome.
- **Asking a list for one outcome.** Take `outcome=crashed`, though the others are alike. A test has an entry among the expectations exactly when one of its accepted rules allows a crash, and among the unreliable exactly when it crashes on a configuration where it's unreliable. Each proposal that's given has a rule that allows a crash, and a test gets one whenever it crashes on a configuration where its accepted rules don't match what it did.
- **Whose results they are (9).** Two configurations share stored results exactly when they're the same build, in one matrix or across any changes that are allowed once there are results. The configuration that's found for a caller has the values that they gave, and the defaults for the rest.
- **Renames (2, 5, 6, 11, 12).**
  - A rename to a different name is refused exactly when the old name is unknown, its version is stale, the new name would have over 5,000 rules, or the check for conflicts finds one between the two names' rules. A refused one changes nothing.
  - The old name is left with nothing, and no third test's results or rules change.
  - The new name has just the results that it would have kept if both names' had been posted under it, even on a configuration that has left the matrix.
  - It has its own rules and then the old name's, in order, less those that it already had. So wherever a rule of either name applied, the same outcomes are still allowed.
- **A page's size.** A page with more than one test has at most 8 MB of entries, which is half of what an acceptance may have.
- **Stale versions (6).** Replacing the matrix, replacing a test's rules and forgetting a test each succeed only with the current version. As long as that version is current, the matrix or the rules are the ones that the maintainer read. A version says nothing about a test's results.

**Proved of every route, and also checked on every change (6, 8, 9, 15):** a stored history has a run, a test with results is among those that the lists go through, and a new history is for a configuration that exists, unless it's moved unchanged from a test that the same change removes. Once there are results, no dimension goes or changes its default, and a new one has a default. A changed matrix gets a higher version, and changed rules get one that's never been used, unless they go back to none at version 0. No change gives a test over 5,000 rules.

**Where the proofs stop.** They're about the functions that handlers call, from the request's values and the stored data to the reply's records, and they take the store's word for how tables work. They don't promise an answer: a valid request can still run out of time or memory, as the largest acceptances do. Those on guesses, proposals, retractions, versions and finding a configuration start from an empty server. Data that an earlier release saved is assumed to follow the same rules, apart from the limit of 5,000, and isn't checked at startup.

**Checked on every call:**
- A proposal's rules allow exactly the outcomes that they're handed, and don't conflict (1). The check is proved, but the search that finds the rules isn't, so a bug there could give a 500 or a needlessly long rule, but never a proposal that contradicts those outcomes.
- Each change is checked against the caller's role, as well as each route (6, 7). Only a maintainer's can alter the matrix or the accepted rules, or remove or rewrite a result. A builder's can lose one only to ten newer revisions.

**Only tested:**
- That the search succeeds, and that a new rule needs each of its conditions. It's greedy, so the rules aren't always the fewest or the shortest.
- Which combinations exist, that each of them is found, and that a valid matrix or acceptance is taken.
- That the check for conflicts refuses no more than it should, and which status a refused rename gets.
- That handlers pass the request's values on to the proved functions, and send their answers. That includes storing the rules that were sent.
- That the pages of a list reach every test, and that a page of proposals can be sent back as an acceptance.
- That a proposal keeps the accepted rules that nothing contradicts, and what it guesses where the test never ran.
- The rules' wording, which `rule` a check names, a proposal's `added` and `removed`, and the total of `surprises`.
- That a list for one outcome has the other proposals with a rule that allows it, such as a rule that's only kept.
- Reading a rule's `outcomes`, refusing its unknown fields, the order of outcomes in a reply, and that data from before crashes and timeouts opens with the same meaning.
- Sign-in, and surviving crashes and simultaneous or repeated requests. That includes a rename's being saved whole or not at all (11), a repeated retraction's sparing later results (13), and a retraction of over 10,000 tests, whose batches are each proved, but not their sum.
