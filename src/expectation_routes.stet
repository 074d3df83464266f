// The accepted rules, which results are judged by.
import error
import format
import json { Json }
import server/http { Request, Response }
import server/verbs { Verbs }
import ./access { Maintainer }
import ./rules { RuleSet, WrittenRule }
import ./state { Accepted, database, max_rules, stale_rules, State, TestName }
import ./views { NewVersion }

pub const max_acceptance_bytes = 16_000_000

pub fn add_routes(edit router: http.Router<Text>) {
  // Looking for conflicts takes seconds if a test has thousands of rules.
  options = http.Options { max_body: max_acceptance_bytes, cpu: 10s, memory: 512 << 20 }
  router.with(options, group => { group.write("POST /expectations", accept) })
}

// A page can be sent back as it is, so what it adds to a rule is ignored, and so is the `rest` of
// the records around one. Any other field of a rule is refused, since it might change the meaning.
data SentRule is Json {
  written: format.Flat<WrittenRule>,
  text: json.RawJson? = none,
  guesses: json.RawJson? = none,
}

type OtherFields = format.Flat<Map<Text, json.RawJson>>

type Rules = List<SentRule> where it.size <= max_rules, "must have at most 5,000 rules"

// `version` is that of the accepted rules which these replace.
data Replacement { name: TestName, version: Int, rules: Rules, rest: OtherFields }
Replacement is Json { name as "test" }

// A page of proposals ends before it reaches either limit.
type Replacements = List<Replacement>
  where it.size <= 1_000 and it.sum(each => each.rules.size) <= 15_000,
    "must have at most 1,000 tests and 15,000 rules"

data Acceptance is Json { tests: Replacements, rest: OtherFields }

// Proofs can't see into `request.compute`, so the limit comes out of it in a type.
type SentSet = RuleSet where it.rules.size <= max_rules

fn accept(caller: Maintainer, request: Request, acceptance: Acceptance) -> Response {
  tests = acceptance.tests
  sets = request.compute(() => List.filled_by(tests.size, i => {
    set = RuleSet.of(tests[i].rules.map(sent => sent.written.value.rule())) else {
      conflict = error.bad_request(
        "could give one configuration two rules that allow different outcomes",
        code: "conflicting_rules",
      )
      fail error.with_field(conflict, "tests[{i}].rules")
    }

    SentSet(set)
  }))

  database.write(request, caller, (state, _) => {
    http.json_of(200, NewVersion { version: replace_all(edit state, tests, sets) })
  })
}

// Gives each test the set at its position, and returns their new version.
fn replace_all(edit state: State, tests: [Replacement], sets: [SentSet]) -> Int {
  claim if succeeds { has_replaced(state, old state, tests, sets, result) }

  current = state.matrix()
  version = state.new_version()
  for i, replacement in tests {
    if not state.accept(replacement.name, replacement.version, Accepted { version, set: sets[i] }) {
      fail stale_rules("tests[{i}].version")
    }

    for j, sent in replacement.rules {
      current.check_names(sent.written.value.when, "tests[{i}].rules[{j}].when")
    }
  }

  version
}

// A test that's listed was listed with the version that it had, and has rules that were sent for
// it. Any other is as it was.
spec fn has_replaced(
  now: State,
  was: State,
  tests: [Replacement],
  sets: [SentSet],
  version: Int,
) -> Bool {
  tests.size <= sets.size and every name: Text {
    if any each in tests { each.name == name } {
      (any each in tests {
        each.name == name and each.version == was.accepted(name).version
      })
        and now.accepted(name).version == version
        and any i, each in tests {
          each.name == name and identical(now.accepted(name).set, sets[i])
        }
    } else {
      identical(now.tests.row(name), was.tests.row(name))
    }
  }
}
