// Rules, their versions and proposals, as replies show them.
import format
import json { Json }
import ./outcomes { Outcome }
import ./proposal { propose }
import ./rules { equal_sets_say_the_same, Rule, RuleSet, WrittenRule }
import ./selector { Configuration, matches, selects }
import ./state { Accepted, State }

// The reply to an acceptance or a rename, with the version that the rules now have.
pub data NewVersion is Json { version: Int }

// `guesses` counts the configurations that the rule applies to, but on which the test never ran.
pub data RuleView is Json { rule: format.Flat<WrittenRule>, text: Text, guesses: Int }

pub spec fn shows(views: [RuleView], rules: [Rule], guesses: [Frozen<Configuration>]) -> Bool {
  views.size == rules.size and every i, rule in rules {
    views[i].rule.value.allowed() == rule.outcomes
      and identical(views[i].rule.value.when, rule.when)
      and views[i].guesses == guesses.count(each => selects(rule.when, each.value))
  }
}

pub fn rule_views(rules: [Rule], never_run: [Frozen<Configuration>]) -> List<RuleView> {
  claim shows(result, rules, never_run)

  rules.map(rule => RuleView {
    rule: format.Flat(rule.written()),
    text: rule.describe(),
    guesses: never_run.count(configuration => matches(rule.when, configuration.value)),
  })
}

// `rules` would replace the accepted rules of this `version`. `guesses` counts every configuration
// on which the test never ran, including those where it's expected to pass.
pub data Proposal {
  name: Text,
  version: Int,
  rules: List<RuleView>,
  added: List<Text>,
  removed: List<Text>,
  guesses: Int,
}

pub Proposal is Json { name as "test" }

fn Proposal.new(
  name: Str,
  accepted: Accepted,
  proposed: RuleSet,
  never_run: [Frozen<Configuration>],
) -> Proposal {
  claim result.name == name and result.version == accepted.version
  claim shows(result.rules, proposed.rules, never_run) and result.guesses == never_run.size

  before = Set.of(accepted.set.rules.map(rule => rule.describe()))
  after = Set.of(proposed.rules.map(rule => rule.describe()))
  Proposal {
    name,
    version: accepted.version,
    rules: rule_views(proposed.rules, never_run),
    added: after.difference(before).keys(),
    removed: before.difference(after).keys(),
    guesses: never_run.size,
  }
}

// What a reply says of a test's rules is true of the stored data. With no proposal, the accepted
// rules already reproduce what it did.
pub spec fn is_right_for(proposal: Proposal?, state: State, name: Str) -> Bool {
  made = proposal else return state.is_reproduced_by(name, state.accepted(name).set)
  made.name == name
    and made.version == state.accepted(name).version
    and made.guesses == state.guesses(name).size
    and any set: RuleSet {
      shows(made.rules, set.rules, state.guesses(name)) and state.is_reproduced_by(name, set)
    }
}

// A test's accepted rules, beside those that its results call for. There's a proposal only if they
// differ.
pub data Review { accepted: Accepted, proposed: RuleSet, proposal: Proposal? }

// With `sought`, the proposal is also left out unless one of its rules allows that outcome.
pub fn review(state: State, name: Str, sought: Outcome? = none) -> Review {
  claim identical(result.accepted, state.accepted(name))
  claim state.is_reproduced_by(name, result.proposed)
  claim if state.is_valid() and (sought is none or result.proposal is not none) {
    is_right_for(result.proposal, state, name)
  }

  accepted = state.accepted(name)
  proposed = propose(state.matrix().value, state.observations(name), accepted.set)
  proof equal_sets_say_the_same(proposed, accepted.set)
  is_left_out = sought is some(outcome) and not proposed.has_rule_allowing(outcome)
  proposal = if is_left_out or proposed == accepted.set {
    none
  } else {
    some(Proposal(name, accepted, proposed, state.never_run(name)))
  }

  Review { accepted, proposed, proposal }
}
