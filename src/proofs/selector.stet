// Why two selectors sort into the same list exactly when they have the same conditions.
part of selector

pub spec fn lists_in_order(conditions: [(Name, List<Name>)], selector: Selector) -> Bool {
  is_sorting_of(conditions.map(each => each.0), selector.keys())
    and every (dimension, sorted) in conditions {
      selector.get(dimension) is some(values) and is_sorting_of(sorted, values)
    }
}

spec fn is_sorting_of(sorted: [Name], names: [Name]) -> Bool {
  sorted.strictly_sorted((a, b) => a < b)
    and every name: Name { sorted.has(name) == names.has(name) }
}

proof fn sortings_match(ours: [Name], a: [Name], theirs: [Name], b: [Name]) {
  require is_sorting_of(ours, a), is_sorting_of(theirs, b)
  claim (ours == theirs) == every name: Name { a.has(name) == b.has(name) }

  if every name: Name { a.has(name) == b.has(name) } {
    same_members_sorted(ours, theirs, (x, y) => x < y)
  }
}

pub proof fn sorting_ignores_only_order(
  ours: [(Name, List<Name>)],
  a: Selector,
  theirs: [(Name, List<Name>)],
  b: Selector,
) {
  require lists_in_order(ours, a), lists_in_order(theirs, b)
  claim (ours == theirs) == have_same_conditions(a, b)

  sortings_match(ours.map(each => each.0), a.keys(), theirs.map(each => each.0), b.keys())
  if have_same_conditions(a, b) {
    prove ours.size == theirs.size
    prove every i in 0..ours.size { ours[i] == theirs[i] } by {
      prove ours[i].0 == theirs[i].0
      sortings_match(ours[i].1, a[ours[i].0], theirs[i].1, b[ours[i].0])
    }
  }
}
