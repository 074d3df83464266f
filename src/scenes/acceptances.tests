// Accepting rules, and which ones are refused.
import json
import tasks
import server/scenarios { Call, kill, start }
import ../rules { Rule }
import ../samples { selector_of }
import ../selector { Name }
import ./requests {
  acceptance, builder, developer, entry, forgetting, report, rule, sent_by, with_body,
}
import ./steps {
  is_refused_for, linux_debug, mac_debug, refusal, rule_texts, surprises, with_matrix, with_os,
}

test "accepted rules say what's expected on each configuration" with scenarios {
  with_matrix(() => {
    rules = [
      rule("failing", "os=linux"),
      rule("unreliable", "os=mac mode=debug", `["passed","failed"]`),
    ]
    expect sent_by(builder(), acceptance([entry("a.js", 0, rules)])).send().status() == 403
    expect acceptance([entry("a.js", 0, rules)]).send().int_at("version") == 1

    kill()
    start([])
    shown = report("a.js")
    expect shown.int_at("version") == 1
    expect [0, 1, 2, 3].map(i => shown.text_at("configurations.{i}.expected"))
      == ["failing", "failing", "unreliable", "passing"]
  })
}

test "rules that conflict, are stale or name an unknown value are refused, with the rest of their request"
    with scenarios {
  with_matrix(() => {
    for (bad, field) in [
      (
        entry("b.js", 0, [
          rule("failing", "os=mac"),
          rule("unreliable", "mode=debug", `["passed","failed"]`),
        ]),
        "tests[1].rules",
      ),
      (entry("b.js", 0, [rule("failing", "os=win")]), "tests[1].rules[0].when.os"),
      (entry("b.js", 3, []), "tests[1].version"),
      (entry("a.js", 0, []), "tests[1].version"),
    ] {
      expect acceptance([entry("a.js", 0, [rule("failing", "")]), bad]).send().text_at("field")
        == field
      expect report("a.js").status() == 404
    }
  })
}

test "rules conflict unless they allow the same outcomes" with scenarios {
  with_matrix(() => {
    for (first, second) in [
      (rule("crashing", "os=mac"), rule("failing", "mode=debug")),
      (rule("unreliable", "os=mac", `["passed","timed_out"]`), rule("unreliable", "mode=debug")),
    ] {
      reply = acceptance([entry("d.js", 0, [first, second])]).send()
      expect reply.status() == 400 and reply.text_at("error") == "conflicting_rules"
    }

    apart = [rule("crashing", "os=mac"), rule("timing_out", "os=linux")]
    expect acceptance([entry("d.js", 0, apart)]).send().status() == 200
    expect surprises(mac_debug, "d.js") == "passed failed timed_out"
    expect surprises(linux_debug, "d.js") == "passed failed crashed"
  })
}

test "of two maintainers who replace the same rules, one is refused" with scenarios {
  with_matrix(() => {
    statuses = simulate(
      only: [],
      () => tasks.map(
        ["os=mac", "os=linux"],
        when => acceptance([entry("a.js", 0, [rule("failing", when)])]).send().status(),
      ),
    )
    expect statuses.sorted() == [200, 409]
  })
}

// Each test has that many copies of "fails everywhere".
fn entries_with(rule_counts: [Int]) -> List<Text> {
  List.filled_by(
    rule_counts.size,
    i => entry("{i}.js", 0, List.filled(rule_counts[i], rule("failing", ""))),
  )
}

test "an acceptance has at most 1,000 tests, 5,000 rules for each, and 15,000 in all"
    with scenarios {
  set_time_limit(5m)
  with_os(() => {
    expect is_refused_for(acceptance(entries_with(List.filled(1_001, 0))).send(), "tests")
    one_over = List.filled_by(1_000, i => if i == 0 { 16 } else { 15 })
    expect is_refused_for(acceptance(entries_with(one_over)).send(), "tests")
    expect is_refused_for(acceptance(entries_with([5_001])).send(), "tests[0].rules")
    expect acceptance(entries_with(List.filled(1_000, 15))).send().body == `{"version":1}`

    // They're listed 100 at a time, and a page can't have more than an acceptance can.
    page = developer().get("/expectations")
    expect page.int_at("tests.size") == 100 and page.json_at("next") != "null"
    for limit in [0, 1_001] {
      expect is_refused_for(developer().get("/expectations?limit={limit}"), "limit")
    }
  })
}

test "an unreliable rule's outcomes may be in any order, or left out" with scenarios {
  left_out = each("", "null")
  with_matrix(() => {
    rules = [
      rule("unreliable", "os=mac", `["failed","passed"]`),
      rule("unreliable", "mode=debug", left_out),
    ]
    expect acceptance([entry("d.js", 0, rules)]).send().status() == 200

    shown = report("d.js")
    for i, text in ["is unreliable where os is mac", "is unreliable where mode is debug"] {
      expect shown.json_at("rules.{i}.outcomes") == `["passed","failed"]`
      expect shown.text_at("rules.{i}.text") == text
    }
  })
}

test "a bad list of outcomes is refused, and so is one on another kind of rule" with scenarios {
  with_matrix(() => {
    for (behavior, outcomes) in [
      ("unreliable", `["failed"]`),
      ("unreliable", `["crashed"]`),
      ("unreliable", `[]`),
      ("unreliable", `["passed","failed","passed"]`),
      ("unreliable", `["passed","slow"]`),
      ("failing", `["passed","failed"]`),
      ("failing", `["failed", "crashed"]`),
      ("crashing", `["passed", "crashed"]`),
      ("failing", `["failed"]`),
      ("failing", `[]`),
      ("passing", ""),
    ] {
      expect acceptance([entry("d.js", 0, [rule(behavior, "", outcomes)])]).send().status() == 400
      expect report("d.js").status() == 404
    }
  })
}

test "a rule with an unknown field is refused, with the rest of its request" with scenarios {
  with_matrix(() => {
    unless = `{"expect":"failing","when":{"os":["mac"]},"unless":{"mode":["debug"]}}`
    both = [entry("a.js", 0, [rule("failing", "os=linux")]), entry("b.js", 0, [unless])]
    expect refusal(acceptance(both).send()) == "400 unknown_name tests[1].rules[0].unless"

    misspelt =
      entry("c.js", 0, [`{"expect":"unreliable","outcome":["passed","timed_out"],"when":{}}`])
    expect refusal(acceptance([misspelt]).send()) == "400 unknown_name tests[0].rules[0].outcome"
    for name in ["a.js", "b.js", "c.js"] { expect report(name).status() == 404 }

    expect acceptance([misspelt.replace("outcome", "outcomes")]).send().body == `{"version":1}`
    expect rule_texts("c.js") == ["is unreliable (passes or times out) everywhere"]
  })
}

// The names that a page has somewhere, and some that a maintainer might try.
const likely_fields: List<Text> = [
  "text", "guesses", "next", "added", "removed", "test", "version", "rules", "tests", "behavior",
  "outcome", "When", "unless", "os", "rest",
]

type Level = in_request | in_entry | in_rule

// What a request has at that level already.
table own_fields(level: Level) -> Str {
  :in_request => "tests"
  :in_entry   => "test version rules"
  :in_rule    => "expect outcomes when"
}

// The second rule of b.js, its entry or the whole request has `member` too.
fn acceptance_with(member: Str, level: Level, sent: Rule) -> Call {
  [in_request, in_entry, in_rule] = Level.all.map(each => if each == level {
    ",{member}}"
  } else {
    "}"
  }) else panic("there are three levels")

  written = json.encode(sent.written())
  second = entry("b.js", 0, [written, written[..written.size - 1] + in_rule])
  call = acceptance([entry("a.js", 0, []), second[..second.size - 1] + in_entry])
  with_body(call, call.body[..call.body.size - 1] + in_request)
}

test "no field of a rule is ignored but its text and guesses, and any other field is" (
  drawn_rule: Rule,
  drawn_field: Name,
  value: json.Sample,
) with scenarios {
  set_time_limit(5m)
  (level, sent) = (each(Level.all), Rule { ..drawn_rule, when: selector_of("os=mac") })
  with_matrix(() => {
    for field in likely_fields + [drawn_field] {
      if own_fields(level).words().has(field) { continue }
      reply = acceptance_with("\"{field}\":{json.encode(value.tree())}", level, sent).send()
      if level is :in_rule and field != "text" and field != "guesses" {
        expect reply.status() == 400
        expect refusal(reply) == "400 unknown_name tests[1].rules[1].{field}"
        expect report("a.js").status() == 404 and report("b.js").status() == 404
      } else {
        expect rule_texts("b.js") == List.filled(2, sent.describe())
        for name in ["a.js", "b.js"] {
          expect forgetting(name, reply.int_at("version")).send().status() == 204
        }
      }
    }
  })
}
