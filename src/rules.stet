// Rules say where a test is expected to fail, or to be unreliable. It's expected to pass elsewhere.
import json { Json }
import server/store
import ./history { Behavior }
import ./selector { Configuration, Selector, are_apart, matches, selects }

pub data Rule { behavior: Behavior, when: Selector }
  where behavior is not :passing,
    "a rule expects failing or unreliable, since passing is the default"

pub Rule is Json { behavior as "expect" }

// Rules are compared without the matrix, so they can't come to conflict when it grows.
pub fn Rule.agrees_with(self, other: Rule) -> Bool {
  @behavior == other.behavior or are_apart(@when, other.when)
}

// The rule in words, such as "fails where mode is debug and os is linux or mac".
pub fn Rule.describe(self) -> Text {
  verb = if @behavior is :unreliable { "is unreliable" } else { "fails" }
  if @when.is_empty() { return "{verb} everywhere" }
  conditions = @when.map((dimension, values) => "{dimension} is {values.join(" or ")}")
  "{verb} where {conditions.join(" and ")}"
}

// One test's rules. Their order doesn't matter, since no two conflict.
pub type RuleSet { pub readonly rules: List<Rule> = [] }
  // allow(slow-guard): only the store reads one, and most have a few rules
  claim every a in @rules {
    every b in @rules { a.agrees_with(b) }
  }

pub RuleSet is store.Row

pub fn RuleSet.empty() -> RuleSet { RuleSet {} }

// Returns none if two of the rules conflict.
pub fn RuleSet.of(rules: [Rule]) -> RuleSet? {
  claim (result is not none) == every a in rules {
    every b in rules { a.agrees_with(b) }
  }

  claim if result is some(set) { identical(set.rules[..], rules) }

  if rules.all(a => rules.all(b => a.agrees_with(b))) { RuleSet { rules } } else { none }
}

// Every rule that selects the configuration says `behavior`, and if none does, it's passing.
pub spec fn RuleSet.says(self, configuration: Configuration, behavior: Behavior) -> Bool {
  (every rule in @rules {
    if selects(rule.when, configuration) { rule.behavior == behavior }
  }) and (behavior is :passing or any rule in @rules { selects(rule.when, configuration) })
}

// `==` ignores the order of a rule's conditions, and so does what the rule says.
pub proof fn equal_sets_say_the_same(a: RuleSet, b: RuleSet) {
  claim if a == b {
    every configuration: Configuration {
      every behavior: Behavior {
        a.says(configuration, behavior) == b.says(configuration, behavior)
      }
    }
  }

  if a == b {
    prove every configuration: Configuration {
      every i, rule in a.rules {
        selects(rule.when, configuration) == selects(b.rules[i].when, configuration)
      }
    }
  }
}

pub fn RuleSet.rule_for(self, configuration: Configuration) -> read Rule? {
  @rules.first_where(rule => matches(rule.when, configuration))
}

pub fn RuleSet.expected(self, configuration: Configuration) -> Behavior {
  claim @says(configuration, result)

  @rule_for(configuration)?.behavior else :passing
}

// What a test was seen to do on a configuration.
pub data Observation { configuration: Frozen<Configuration>, behavior: Behavior }
