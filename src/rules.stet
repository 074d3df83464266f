// Rules say where a test is expected to fail, crash, time out or be unreliable. It's expected to
// pass elsewhere.
import json { Json }
import server/store
import ./outcomes { Behavior, only_pass, Outcome, Outcomes, pass_or_fail }
import ./selector {
  Configuration, Selector, are_apart, have_same_conditions, matches, selects, sorted_conditions,
  sorting_ignores_only_order,
}

// The test may have any of these outcomes on the configurations that `when` selects.
pub data Rule { outcomes: Outcomes, when: Selector } where outcomes != only_pass

pub Rule is store.Row {
  version = 2

  fn upgrade(take old: RuleV1) -> Rule {
    outcomes = if old.behavior is :failing { Outcomes.only(:failed) } else { pass_or_fail }
    Rule { outcomes, when: old.when }
  }
}

// A rule as it was saved when a test could only pass or fail.
data RuleV1 { behavior: BehaviorV1, when: Selector } where behavior is not :passing
type BehaviorV1 = passing | failing | unreliable
pub RuleV1 is store.Row

// A rule as requests and replies have it.
pub data WrittenRule { behavior: Behavior, outcomes: Several? = none, when: Selector }
  where behavior is not :passing,
    "a rule expects failing, crashing, timing_out or unreliable, since passing is the default",
    outcomes is none or behavior is :unreliable, "only an unreliable rule has outcomes"

pub WrittenRule is Json { behavior as "expect" }

pub type Several = Outcomes where it.behavior() is :unreliable, "must list two or more outcomes"

pub fn WrittenRule.allowed(self) -> Outcomes {
  claim result.behavior() == @behavior
  claim if @behavior is :unreliable { result == (@outcomes else pass_or_fail) }

  match @behavior {
    :passing => only_pass
    :failing => Outcomes.only(:failed)
    :crashing => Outcomes.only(:crashed)
    :timing_out => Outcomes.only(:timed_out)
    :unreliable => @outcomes else pass_or_fail
  }
}

pub fn WrittenRule.rule(self) -> Rule { Rule { outcomes: @allowed(), when: @when } }

pub fn Rule.written(self) -> WrittenRule {
  claim result.allowed() == @outcomes and identical(result.when, @when)
  claim (result.outcomes is not none) == (result.behavior is :unreliable)

  WrittenRule { behavior: @outcomes.behavior(), outcomes: Several.of(@outcomes), when: @when }
}

// Rules are compared without the matrix, so they can't come to conflict when it grows.
pub fn Rule.agrees_with(self, other: Rule) -> Bool {
  @outcomes == other.outcomes or are_apart(@when, other.when)
}

proof fn agreement_is_mutual(a: Rule, b: Rule) {
  claim if a.agrees_with(b) { b.agrees_with(a) }
}

table verb_for(outcome: Outcome) -> Str {
  :passed    => "passes"
  :failed    => "fails"
  :crashed   => "crashes"
  :timed_out => "times out"
}

fn verb_of(outcomes: Outcomes) -> Text {
  if outcomes == pass_or_fail { return "is unreliable" }
  verbs = outcomes.list().map(outcome => verb_for(outcome)).join(" or ")
  if outcomes.behavior() is :unreliable { "is unreliable ({verbs})" } else { verbs }
}

// The rule in words, such as "fails where mode is debug and os is linux or mac".
pub fn Rule.describe(self) -> Text {
  verb = verb_of(@outcomes)
  if @when.is_empty() { return "{verb} everywhere" }
  conditions = @when.map((dimension, values) => "{dimension} is {values.join(" or ")}")
  "{verb} where {conditions.join(" and ")}"
}

// One test's rules. No two conflict, so their order doesn't change what's allowed. It's kept all
// the same, even by a rename, since replies list the rules in order and a check names the first
// that applies.
pub type RuleSet { pub readonly rules: List<Rule> = [] }
  // allow(slow-guard): only the store reads one, and most have a few rules
  claim every a in @rules {
    every b in @rules { a.agrees_with(b) }
  }

pub RuleSet is store.Row

pub fn RuleSet.empty() -> RuleSet { RuleSet {} }

// Returns none if two of the rules conflict.
pub fn RuleSet.of(take rules: List<Rule>) -> RuleSet? {
  claim (result is not none) == every a in old rules {
    every b in old rules { a.agrees_with(b) }
  }

  claim if result is some(set) { identical(set.rules, old rules) }

  if rules.all(a => rules.all(b => a.agrees_with(b))) { RuleSet { rules } } else { none }
}

// The rules of `other`, in order, but for any with the outcomes and conditions of one of these.
spec fn RuleSet.gains(self, other: RuleSet) -> [Rule] {
  other.rules.filter(rule => not any own in @rules {
    own.outcomes == rule.outcomes and have_same_conditions(own.when, rule.when)
  })
}

// The same, without comparing every pair.
fn RuleSet.missing_rules(self, other: RuleSet) -> List<Rule> {
  claim identical(result, @gains(other))

  known = Set.of(@rules.map(rule => (rule.outcomes, sorted_conditions(rule.when))))
  prove every rule in other.rules {
    every own in @rules {
      (sorted_conditions(own.when) == sorted_conditions(rule.when))
        == have_same_conditions(own.when, rule.when)
    }
  } by {
    sorting_ignores_only_order(
      sorted_conditions(own.when),
      own.when,
      sorted_conditions(rule.when),
      rule.when,
    )
  }

  prove every rule in other.rules {
    known.has((rule.outcomes, sorted_conditions(rule.when))) == any own in @rules {
      own.outcomes == rule.outcomes and have_same_conditions(own.when, rule.when)
    }
  }

  other.rules.filter(rule => not known.has((rule.outcomes, sorted_conditions(rule.when))))
}

pub spec fn RuleSet.can_gain(self, other: RuleSet) -> Bool {
  every a in @gains(other) {
    every b in @rules { a.agrees_with(b) }
  }
}

// These rules, and then those of `other` that aren't among them.
pub spec fn RuleSet.joined(self, other: RuleSet) -> [Rule] { @rules + @gains(other) }

pub type JoinError = too_many | conflict

// Fails if that would be more than `limit` rules, or else if two of them would conflict.
pub fn RuleSet.followed_by(self, other: RuleSet, limit: Int) -> RuleSet {
  claim if @joined(other).size > limit {
    fails JoinError.too_many
  } else if not @can_gain(other) {
    fails JoinError.conflict
  } else {
    succeeds and identical(result.rules, @joined(other))
  }

  // No failure that either set knew of becomes a surprise.
  claim if succeeds {
    every configuration: Configuration {
      every rule in @rules + other.rules {
        if selects(rule.when, configuration) { result.says(configuration, rule.outcomes) }
      }
    }
  }

  gained = @missing_rules(other)
  if @rules.size + gained.size > limit { fail JoinError.too_many }

  // Neither set has a conflict within it.
  if not gained.all(a => @rules.all(b => a.agrees_with(b))) { fail JoinError.conflict }
  prove every a in gained {
    every b in @rules { b.agrees_with(a) }
  } by {
    agreement_is_mutual(a, b)
  }

  RuleSet { rules: @rules + gained }
}

// Every rule that selects the configuration allows just these outcomes. If none does, only a pass
// is allowed.
pub spec fn RuleSet.says(self, configuration: Configuration, outcomes: Outcomes) -> Bool {
  (every rule in @rules {
    if selects(rule.when, configuration) { rule.outcomes == outcomes }
  }) and (outcomes == only_pass or any rule in @rules { selects(rule.when, configuration) })
}

// `==` ignores the order of a rule's conditions, and so does what the rule says.
pub proof fn equal_sets_say_the_same(a: RuleSet, b: RuleSet) {
  claim if a == b {
    every configuration: Configuration {
      every outcomes: Outcomes {
        a.says(configuration, outcomes) == b.says(configuration, outcomes)
      }
    }
  }

  if a == b {
    prove every configuration: Configuration {
      every i, rule in a.rules {
        selects(rule.when, configuration) == selects(b.rules[i].when, configuration)
      }
    }
  }
}

pub fn RuleSet.has_rule_allowing(self, outcome: Outcome) -> Bool {
  claim result == any rule in @rules { rule.outcomes.has(outcome) }

  @rules.any(rule => rule.outcomes.has(outcome))
}

pub fn RuleSet.rule_for(self, configuration: Configuration) -> read Rule? {
  @rules.first_where(rule => matches(rule.when, configuration))
}

pub fn RuleSet.expected(self, configuration: Configuration) -> Outcomes {
  claim @says(configuration, result)

  @rule_for(configuration)?.outcomes else only_pass
}

// What a test was seen to do on a configuration.
pub data Observation { configuration: Frozen<Configuration>, outcomes: Outcomes }
