// Developers ask whether a result is a surprise.
import format
import json { Json }
import server/http { Request }
import server/verbs { Verbs }
import ./access { Developer }
import ./outcomes { Outcome }
import ./outlook { Outlook }
import ./result_routes { TestResult, TestResults }
import ./selector { Configuration, selects }
import ./state { database, State }

pub fn add_routes(edit router: http.Router<Text>) { router.read("POST /checks", judge) }

data Question is Json { configuration: Configuration, results: TestResults }

data Verdict {
  name: Text,
  outcome: Outcome,
  is_surprise: Bool,
  outlook: format.Flat<Outlook>,
  rule: Text?,
}

Verdict is Json {
  name as "test"
  writes_null = true
}

data Verdicts is Json { surprises: Int, results: List<Verdict> }

// This saves nothing, since a developer's results may come from code that never lands.
fn judge(_: Developer, request: Request, question: Question) -> Verdicts {
  database.read(request, state => {
    (key, configuration) = state.matrix().resolve(question.configuration)
    results = verdicts_on(state, key, configuration.value, question.results)
    Verdicts { surprises: results.count(verdict => verdict.is_surprise), results }
  })
}

fn verdicts_on(
  state: State,
  key: Str,
  configuration: Configuration,
  asked: [TestResult],
) -> List<Verdict> {
  claim are_verdicts(result, state, key, configuration, asked)

  // No crash or timeout goes unnoticed, unless a maintainer accepted that very outcome there.
  claim every verdict in result {
    if verdict.outcome is :crashed | :timed_out and not verdict.is_surprise {
      any rule in state.accepted(verdict.name).set.rules {
        selects(rule.when, configuration)
          and if verdict.outcome is :crashed {
            rule.outcomes.crashed
          } else {
            rule.outcomes.timed_out
          }
      }
    }
  }

  // A test may be listed many times, and its rules may be long, so each is looked up once.
  var found = Map<Text, (Outlook, Text?)>(), verdicts = List<Verdict>()
  for TestResult { name, outcome } in asked {
    invariant every each, entry in found { state.warrants(entry.0, each, key, configuration) }

    (known, rule) = found.get_or_insert_by(name, () => look_up(state, name, key, configuration))
    verdicts.push(Verdict {
      name,
      outcome,
      is_surprise: known.is_surprised_by(outcome),
      outlook: format.Flat(known),
      rule,
    })
  }

  verdicts
}

spec fn are_verdicts(
  verdicts: [Verdict],
  state: State,
  key: Str,
  configuration: Configuration,
  asked: [TestResult],
) -> Bool {
  verdicts.size == asked.size and every i, verdict in verdicts {
    verdict.name == asked[i].name
      and verdict.outcome == asked[i].outcome
      and state.warrants(verdict.outlook.value, verdict.name, key, configuration)
      and verdict.is_surprise == verdict.outlook.value.is_surprised_by(verdict.outcome)
  }
}

// Returns what to expect, and the words of the rule that says so.
fn look_up(state: State, name: Str, key: Str, configuration: Configuration) -> (Outlook, Text?) {
  claim state.warrants(result.0, name, key, configuration)

  set = state.accepted(name).set
  (
    Outlook(set, configuration, state.history(name, key)),
    set.rule_for(configuration).map(rule => rule.describe()),
  )
}
