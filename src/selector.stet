// Configurations, and the selectors that pick out sets of them.
part proofs/selector

const name_characters =
  ascii_set_where(c => c is 'a'..='z' | 'A'..='Z' | '0'..='9' | '_' | '-' | '.' | '+')

// The name of a dimension, or of one of its values.
pub type Name = Text
  where 1 <= it.size <= 64 and it.bytes.all(c => name_characters.has(c)),
    "must be 1 to 64 letters, digits, or any of _ - . +"

pub type Values = List<Name>
  where 1 <= it.size <= 64 and Set.of(it).size == it.size, "must list 1 to 64 different values"

// One build's value for each dimension.
pub type Configuration = Map<Name, Name>

// The values that are allowed for some dimensions. The others may have any value, including those
// that are added later.
pub type Selector = Map<Name, Values>

pub spec fn selects(selector: Selector, configuration: Configuration) -> Bool {
  every dimension, values in selector {
    configuration.get(dimension) is some(value) and values.has(value)
  }
}

pub fn matches(selector: Selector, configuration: Configuration) -> Bool {
  claim result == selects(selector, configuration)

  selector.all((dimension, values) => {
    configuration.get(dimension) is some(value) and values.has(value)
  })
}

// Returns true if the selectors allow no common value for some dimension.
pub fn are_apart(a: Selector, b: Selector) -> Bool {
  claim if result {
    every configuration: Configuration {
      not (selects(a, configuration) and selects(b, configuration))
    }
  }

  a.any(
    (dimension, ours) => b.get(dimension) is some(theirs)
      and not ours.any(value => theirs.has(value))
  )
}

// They name the same dimensions, and the same values of each.
pub spec fn have_same_conditions(a: Selector, b: Selector) -> Bool {
  every dimension: Name {
    a.has(dimension) == b.has(dimension)
      and if a.get(dimension) is some(ours) and b.get(dimension) is some(theirs) {
        every value: Name { ours.has(value) == theirs.has(value) }
      }
  }
}

// Two selectors give the same list if they differ only in the order of their dimensions or values.
pub fn sorted_conditions(selector: Selector) -> List<(Name, List<Name>)> {
  claim lists_in_order(result, selector)

  selector.keys().sorted().map(dimension => (dimension, selector[dimension].sorted()))
}
