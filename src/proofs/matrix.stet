// Why two builds have the same key exactly when they're the same build.
part of matrix

spec fn label(name: [u8], value: [u8]) -> [u8] { name + ['='] + value }

spec fn pieces(key: [u8]) -> [[u8]] {
  if key.is_empty() { [] } else { key.parts(',') }
}

spec fn ascends(labels: [[u8]]) -> Bool { labels.strictly_sorted((a, b) => a.less(b)) }

// There's a label for each value that isn't a default, and for nothing else.
spec fn are_labels(labels: [[u8]], dimensions: [Dimension], configuration: Configuration) -> Bool {
  (every dimension in dimensions {
    configuration.get(dimension.name) is some(value)
      and (value == dimension.default or labels.has(label(dimension.name, value)))
  })
    and every each in labels {
      any dimension in dimensions {
        configuration.get(dimension.name) is some(value)
          and value != dimension.default
          and each == label(dimension.name, value)
      }
    }
}

spec fn is_key(key: [u8], dimensions: [Dimension], configuration: Configuration) -> Bool {
  ascends(pieces(key)) and are_labels(pieces(key), dimensions, configuration)
}

spec fn labels_of(dimensions: [Dimension], configuration: Configuration) -> [[u8]] {
  dimensions.filter_map(dimension => {
    value = try configuration.get(dimension.name)
    if value == dimension.default { none } else { label(dimension.name, value) }
  })
}

// A name has neither of the separators, so a label can only be read one way.
proof fn labels_match(name: Name, value: Name, other: Name, other_value: Name) {
  claim (label(name, value) == label(other, other_value))
    == (name == other and value == other_value)
  claim not label(name, value).has(',')

  // The first `=` is where the name ends.
  joined_parts_match(name, value, '=', other, other_value)
}

proof fn names_differ(dimensions: Dimensions) { claim dimensions.all_distinct(each => each.name) }

proof fn labels_differ(dimensions: [Dimension], configuration: Configuration) {
  require dimensions.all_distinct(each => each.name)
  claim labels_of(dimensions, configuration).all_distinct(each => each)

  if dimensions.last() is some(last) {
    rest = dimensions[..dimensions.size - 1]
    labels_differ(rest, configuration)
    if configuration.get(last.name) is some(value) and value != last.default {
      prove every other in rest {
        if configuration.get(other.name) is some(theirs) {
          label(other.name, theirs) != label(last.name, value)
        }
      }
    }
  }
}

proof fn joins_into_key(labels: [[u8]], dimensions: [Dimension], configuration: Configuration) {
  require ascends(labels), are_labels(labels, dimensions, configuration)
  claim is_key(labels.join(","), dimensions, configuration)

  prove every dimension in dimensions {
    if configuration.get(dimension.name) is some(value) {
      not label(dimension.name, value).has(',')
    }
  }
}

// A key says which value a dimension has: the one in its label, or else the default.
proof fn key_gives_value(
  key: [u8],
  dimensions: Dimensions,
  configuration: Configuration,
  dimension: Dimension,
) {
  require is_key(key, dimensions, configuration),
    any each in dimensions { identical(each, dimension) }
  claim every value: Name {
    pieces(key).has(label(dimension.name, value))
      == (configuration.get(dimension.name) == value and value != dimension.default)
  }

  prove every value: Name {
    if pieces(key).has(label(dimension.name, value)) {
      configuration.get(dimension.name) == value and value != dimension.default
    }
  } by {
    prove every other in dimensions {
      if configuration.get(other.name) is some(theirs)
          and label(other.name, theirs) == label(dimension.name, value) {
        other.name == dimension.name and theirs == value
      }
    } by {
      if configuration.get(other.name) is some(theirs) {
        labels_match(other.name, theirs, dimension.name, value)
      }
    }
  }
}

// Two different configurations of a matrix never share a key, and none has two.
pub proof fn keys_tell_builds_apart(matrix: Matrix, key: Str, other_key: Str) {
  require matrix.is_sound()
  claim if matrix.configurations.get(key) is some(ours)
      and matrix.configurations.get(other_key) is some(theirs) {
    (key == other_key) == matrix.means(ours.value, theirs.value)
  }

  a_build_keeps_its_key(matrix, matrix, key, other_key)
}

// In a later matrix, a key belongs to the same build, with the defaults of any new dimensions, and
// that build has no other.
pub proof fn a_build_keeps_its_key(earlier: Matrix, later: Matrix, key: Str, later_key: Str) {
  require earlier.is_sound(), later.is_sound(), later.continues(earlier)
  claim if earlier.configurations.get(key) is some(was)
      and later.configurations.get(later_key) is some(now) {
    (key == later_key) == later.means(was.value, now.value)
  }

  if earlier.configurations.get(key) is some(was)
      and later.configurations.get(later_key) is some(now) {
    if key == later_key {
      same_key_same_build(earlier, later, key, was.value, now.value)
    } else if later.means(was.value, now.value) {
      same_build_same_key(earlier, later, key, later_key, was.value, now.value)
    }
  }
}

proof fn same_key_same_build(
  earlier: Matrix,
  later: Matrix,
  key: [u8],
  was: Configuration,
  now: Configuration,
) {
  require later.continues(earlier), is_whole(was, earlier.dimensions)
  require is_key(key, earlier.dimensions, was), is_key(key, later.dimensions, now)
  claim later.means(was, now)

  prove every after in later.dimensions {
    now.get(after.name) == (was.get(after.name) else after.default)
  } by {
    key_gives_value(key, later.dimensions, now, after)
    if earlier.dimensions.first_where(each => each.name == after.name) is some(before) {
      key_gives_value(key, earlier.dimensions, was, before)
    } else if now.get(after.name) is some(value) {
      prove every other in earlier.dimensions {
        if was.get(other.name) is some(theirs) {
          label(other.name, theirs) != label(after.name, value)
        }
      } by {
        if was.get(other.name) is some(theirs) {
          labels_match(other.name, theirs, after.name, value)
        }
      }

      prove not pieces(key).has(label(after.name, value))
    }
  }
}

proof fn same_build_same_key(
  earlier: Matrix,
  later: Matrix,
  key: [u8],
  later_key: [u8],
  was: Configuration,
  now: Configuration,
) {
  require later.continues(earlier), is_whole(was, earlier.dimensions), later.means(was, now)
  require is_key(key, earlier.dimensions, was), is_key(later_key, later.dimensions, now)
  claim key == later_key

  names_differ(later.dimensions)
  prove every each in pieces(later_key) { pieces(key).has(each) }
  same_members_sorted(pieces(key), pieces(later_key), (a, b) => a.less(b))
  parts_rejoin(key, key.parts(','), ",")
  parts_rejoin(later_key, later_key.parts(','), ",")
}

// So that holds across any number of changes, even if the build was out of the matrix for a while.
pub proof fn matrix_changes_add_up(first: Matrix, second: Matrix, third: Matrix) {
  require second.continues(first), third.continues(second)
  claim third.continues(first)
}
