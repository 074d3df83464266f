// A short notation for the values that tests need.
import ./matrix { Dimension, Matrix }
import ./outcomes { Outcome, Outcomes }
import ./rules { Rule, RuleSet }
import ./selector { Configuration, Name, Selector }

// Reads "os=linux|mac mode=debug".
pub fn selector_of(text: Str) -> Selector {
  var selector: Selector = Map()
  for word in text.words() {
    (name, values) = word.cut('=')
    selector[Name(name)] = (values else "").split('|').map(value => Name(value))
  }

  selector
}

// Reads "os=linux mode=debug".
pub fn configuration_of(text: Str) -> Configuration {
  Map.of_pairs(selector_of(text).map((name, values) => (name, values[0])))
}

// Reads "os=linux|mac asan=off*|on", where a star marks a default. Every combination exists.
pub fn matrix_of(text: Str) -> Matrix {
  dimensions = text.words().map(word => {
    (name, rest) = word.cut('=')
    values = (rest else "").split('|').list()
    Dimension {
      name,
      values: values.map(value => Name(value.trim_suffix("*"))),
      default: values.filter_map(value => Name(try value.strip_suffix("*"))).first(),
    }
  })

  Matrix(dimensions, [Map()], [])
}

// Reads "passed failed".
pub fn outcomes_of(text: Str) -> Outcomes {
  listed = text.words().map(word => Outcome.from_name(word) else panic("it's an outcome"))
  Outcomes.from_stand_in(listed) else panic("it's a set")
}

pub fn allowing(outcomes: Str, when: Str) -> Rule {
  Rule { outcomes: outcomes_of(outcomes), when: selector_of(when) }
}

pub fn failing(when: Str) -> Rule { allowing("failed", when) }
pub fn unreliable(when: Str) -> Rule { allowing("passed failed", when) }

pub fn rule_set(rules: [Rule]) -> RuleSet { RuleSet.of(rules) else panic("the rules conflict") }
