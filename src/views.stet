// Rules and proposals, as replies show them.
import format
import json { Json }
import ./rules { Rule, RuleSet }
import ./selector { Configuration, matches }
import ./state { Accepted }

// `guesses` counts the configurations that the rule applies to, but on which the test never ran.
pub data RuleView is Json { rule: format.Flat<Rule>, text: Text, guesses: Int }

pub fn rule_views(rules: [Rule], never_run: [Frozen<Configuration>]) -> List<RuleView> {
  rules.map(rule => RuleView {
    rule: format.Flat(rule),
    text: rule.describe(),
    guesses: never_run.count(configuration => matches(rule.when, configuration.value)),
  })
}

// `rules` would replace the accepted rules of this `version`. `guesses` counts every configuration
// on which the test never ran, including those where it's expected to pass.
pub data Proposal {
  name: Text,
  version: Int,
  rules: List<RuleView>,
  added: List<Text>,
  removed: List<Text>,
  guesses: Int,
}

pub Proposal is Json { name as "test" }

pub fn Proposal.new(
  name: Str,
  accepted: Accepted,
  proposed: RuleSet,
  never_run: [Frozen<Configuration>],
) -> Proposal {
  before = Set.of(accepted.set.rules.map(rule => rule.describe()))
  after = Set.of(proposed.rules.map(rule => rule.describe()))
  Proposal {
    name,
    version: accepted.version,
    rules: rule_views(proposed.rules, never_run),
    added: after.difference(before).keys(),
    removed: before.difference(after).keys(),
    guesses: never_run.size,
  }
}
