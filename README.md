# Test expectations by configuration

An HTTP service for an engine team. Maintainers define the build dimensions and which combinations exist, build machines post outcomes, and the service condenses them into short rules, such as "fails where mode is debug and optimizer is off". Developers ask whether a result is a surprise. When results stop fitting the accepted rules, the service proposes changes.

## Running it

    stet build
    export TOKEN=$(openssl rand -hex 16)
    MAINTAINER_TOKENS=mia:$TOKEN tmp/main &

It listens on `HOST`:`PORT` (127.0.0.1:8080), and saves in the folder `DATA` (data/). `MAINTAINER_TOKENS`, and optionally `BUILDER_TOKENS` and `DEVELOPER_TOKENS`, are lists of `name:token` with commas between. A maintainer may do what a builder may, and a builder what a developer may.

    api() { path=$1; shift; curl -s "127.0.0.1:8080$path" -H "Authorization: Bearer $TOKEN" "$@"; }

    api /matrix -X PUT --json '{"version": 0, "dimensions": [
      {"name": "os", "values": ["linux", "mac"]},
      {"name": "mode", "values": ["debug", "release"]},
      {"name": "optimizer", "values": ["on", "off"]}],
      "excluded": [{"mode": ["release"], "optimizer": ["off"]}]}'

    api /results --json '{"revision": 100, "results": [{"test": "es6/proxy.js", "outcome": "failed"}],
      "configuration": {"os": "linux", "mode": "debug", "optimizer": "off"}}'
    api /results --json '{"revision": 100, "results": [{"test": "es6/proxy.js", "outcome": "passed"}],
      "configuration": {"os": "linux", "mode": "debug", "optimizer": "on"}}'

    api /proposals                                # "fails where optimizer is off", with 1 guess
    api /proposals | api /expectations --json @-  # accepts them

    # This is no surprise, but that's a guess, since the test never ran on a Mac.
    api /checks --json '{"results": [{"test": "es6/proxy.js", "outcome": "failed"}],
      "configuration": {"os": "mac", "mode": "debug", "optimizer": "off"}}'

## Routes

| Route | Who | What it does |
|-|-|-|
| `PUT /matrix` | maintainer | Replaces the matrix of that `version`. A configuration exists if one of `combinations` selects it (by default, all do) and none of `excluded` does. A dimension that's added later needs a `default`: the value that builds had until then |
| `GET /matrix`, `GET /configurations` | developer | The definition, and the configurations that exist |
| `POST /results` | builder | Records outcomes, `passed` or `failed`, for a `revision` and a `configuration`. A later revision has a higher number |
| `POST /checks` | developer | Says for each result whether it `is_surprise`, what's `expected` and by which `rule`, whether that `is_guess`, and what was lately `observed`. It saves nothing |
| `GET /test?name=` | developer | A test's rules, its `proposal` if there is one, and what it did on every configuration |
| `GET /proposals` | developer | The tests whose rules should change, each with its new `rules` and what's `added` and `removed` |
| `POST /expectations` | maintainer | Accepts `{"tests": [{"test", "version", "rules"}]}`, proposed or written by hand, all or none. `version` is that of the rules being replaced, and 0 at first |
| `GET /expectations` | developer | The accepted rules |
| `GET /unreliable` | developer | The unreliable tests, and where |
| `POST /retractions` | maintainer | Takes back the results of a `revision` on a `configuration` |
| `DELETE /test?name=&version=` | maintainer | Forgets a test's results and rules. `version` is that of those rules, and may be left out if it's 0 |

A rule is `{"expect": "failing", "when": {"os": ["linux", "mac"], "mode": ["debug"]}}`, or expects `unreliable`, which allows both outcomes. A test is expected to pass where no rule applies. In a reply, `guesses` counts the configurations of a rule or a test on which the test never ran.

The three lists of tests take `limit`, and `from` with the last page's `next`. A page may be short or even empty before the end, so go on until `next` is null. An error is `{"error", "message", "field"}`, and a stale `version` gets 409.

The limits are 32 dimensions of 64 values, 4,096 configurations, 10,000 results in a request, and 500 bytes in a test's name. The data is held in memory: 10,000 tests on 100 configurations, with two revisions each, took about 200 MB, and 6 seconds to start.

## What's proved, checked and tested

**Proved, for every input:**
- Among a test's rules, accepted or proposed, no two say different things about one configuration, even one that doesn't exist yet.
- Given a test's rules and its history on a configuration, the expectation is what the rules that apply say, or passing if none does. It's marked as a guess exactly when that history is empty. A surprise is exactly a failure where passing is expected, or a pass where failing is.
- A history calls a test unreliable exactly when it holds a pass and a failure for one revision, and never rules out what its newest revision did. It loses a result only to ten newer revisions or a retraction of that revision, and never invents one.

**Checked on every call:** a proposal's rules reproduce what was observed on each configuration, and don't conflict. The check is proved, but the search that finds the rules isn't, so a bug there would give a 500 and never a wrong proposal. Every change to the matrix, the results or the accepted rules is also checked against the caller's role.

**Only tested:** that the search succeeds and its rules are short (it's greedy, so they aren't always the shortest), which combinations exist, storing and finding the right history for a test and configuration as the matrix changes, the counts of guesses, the rules' wording, paging, sign-in, stale versions, and surviving crashes and simultaneous requests.
