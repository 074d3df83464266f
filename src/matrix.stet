// The build matrix: the dimensions along which builds differ, and the combinations that exist.
part proofs/matrix

import error
import json { Json }
import server/store
import ./selector { Configuration, Name, Selector, Values, matches }

const max_configurations = 4_096
const max_before_exclusions = 65_536

// `default` is the value of a build that doesn't name this dimension, as none did before it was
// added.
pub data Dimension is Json { name: Name, values: Values, default: Name? = none }
  where default is none or values.any(value => value == default),
    "the default must be one of the values"

pub type Dimensions = List<Dimension>
  where it.size <= 32 and Set.of(it.map(each => each.name)).size == it.size,
    "must list at most 32 dimensions, with different names"

pub type Combinations = List<Selector> where it.size <= max_configurations
pub type Exclusions = List<Selector> where it.size <= 256

// What a configuration's results are stored under, such as "mode=debug,os=linux". It leaves out
// default values, so it stays the same when a dimension is added.
pub type ConfigurationKey = Text

// A configuration exists if one of `combinations` selects it, and none of `excluded` does.
pub type Matrix {
  pub readonly dimensions: Dimensions = [],
  pub readonly combinations: Combinations = [],
  pub readonly excluded: Exclusions = [],
  pub readonly configurations: Map<ConfigurationKey, Frozen<Configuration>> = Map(),
}

pub Matrix is store.Row

// Each configuration has a value for each dimension and for no other, and is under its own key.
pub spec fn Matrix.is_sound(self) -> Bool {
  every key, configuration in @configurations {
    is_whole(configuration.value, @dimensions) and is_key(key, @dimensions, configuration.value)
  }
}

spec fn is_whole(configuration: Configuration, dimensions: [Dimension]) -> Bool {
  (every dimension in dimensions { configuration.has(dimension.name) })
    and every name, _ in configuration {
      any dimension in dimensions { dimension.name == name }
    }
}

// Returns true if `configuration` has the values that are given, and the defaults for the rest.
pub spec fn Matrix.means(self, given: Configuration, configuration: Configuration) -> Bool {
  every dimension in @dimensions {
    configuration.get(dimension.name) == (given.get(dimension.name) else dimension.default)
  }
}

// No dimension has gone or changed its default, and each new one has a default.
pub spec fn Matrix.continues(self, earlier: Matrix) -> Bool {
  (every before in earlier.dimensions {
    any after in @dimensions {
      after.name == before.name and after.default == before.default
    }
  })
    and every after in @dimensions {
      after.default is not none or any before in earlier.dimensions { before.name == after.name }
    }
}

pub fn Matrix.empty() -> Matrix { Matrix {} }

pub fn Matrix.new(
  dimensions: Dimensions,
  combinations: Combinations,
  excluded: Exclusions,
) -> Matrix {
  claim if succeeds {
    result.is_sound() and identical(result.dimensions, dimensions)
  }

  var matrix = Matrix { dimensions, combinations, excluded }
  for i, selector in combinations { matrix.check_names(selector, "combinations[{i}]") }
  for i, selector in excluded { matrix.check_names(selector, "excluded[{i}]") }

  var room = max_before_exclusions
  for selector in combinations {
    invariant matrix.is_sound()

    choices = dimensions.map(each => (each.name, selector.get(each.name) else each.values))
    count = count_within(choices, room)
    room -= count
    for number in 0..count {
      configuration = nth_configuration(choices, count, number)
      if excluded.any(exclusion => matches(exclusion, configuration)) { continue }
      key = matrix.key(configuration)
      matrix.configurations[key] = Frozen.of(configuration)
      if matrix.configurations.size > max_configurations {
        fail error.bad_request(
          "at most {max_configurations} configurations may exist",
          code: "too_many",
        )
      }
    }
  }

  matrix
}

// A new matrix on its way to the store, which proofs know to be sound even once it has come out of
// `request.compute`. A claim on Matrix itself would be tested on every stored one at each start.
pub type SoundMatrix { pub readonly matrix: Frozen<Matrix> }
  claim @matrix.value.is_sound()

pub fn SoundMatrix.new(
  dimensions: Dimensions,
  combinations: Combinations,
  excluded: Exclusions,
) -> SoundMatrix {
  SoundMatrix { matrix: Frozen.of(Matrix(dimensions, combinations, excluded)) }
}

// Counts the ways to choose a value for each dimension, or fails if there are more than `room`.
fn count_within(choices: [(Name, Values)], room: Int) -> Int {
  var count = 1
  for (_, values) in choices {
    count *= values.size
    if count > room {
      fail error.bad_request(
        "at most {max_before_exclusions} combinations may be listed, before exclusions",
        code: "too_many",
      )
    }
  }

  count
}

// The last dimension changes fastest, as an odometer's last digit does. They're made one at a time,
// since most may be excluded.
fn nth_configuration(choices: [(Name, Values)], count: Int, number: Int) -> Configuration {
  claim every name: Name {
    result.has(name) == any choice in choices { choice.0 == name }
  }

  var configuration: Configuration = Map(), stride = count
  for at, (name, values) in choices {
    invariant every each: Name {
      configuration.has(each) == any choice in choices[..at] { choice.0 == each }
    }

    stride /= values.size
    configuration[name] = values[number / stride % values.size]
  }

  configuration
}

fn Matrix.key(self, configuration: Configuration) -> ConfigurationKey {
  claim is_key(result, @dimensions, configuration)

  named = @dimensions.filter_map(dimension => {
    value = configuration[dimension.name]
    if value == dimension.default { none } else { "{dimension.name}={value}" }
  })

  prove identical(named, labels_of(@dimensions, configuration))
  proof labels_differ(@dimensions, configuration)
  in_order = named.sorted()
  proof joins_into_key(in_order, @dimensions, configuration)
  in_order.join(",")
}

// Finds the configuration that a caller means, who may leave out a dimension that has a default.
pub fn Matrix.resolve(self, given: Configuration) -> (ConfigurationKey, Frozen<Configuration>) {
  claim if succeeds { identical(@configurations.get(result.0), some(result.1)) }
  claim if succeeds and @is_sound() { @means(given, result.1.value) }

  // A dimension that the matrix doesn't have yet is never ignored, which would mix two builds.
  claim if succeeds and @is_sound() {
    every name, value in given { result.1.value.get(name) == value }
  }

  for name, value in given { @check_value(name, value, "configuration") }
  prove every name, _ in given {
    any dimension in @dimensions { dimension.name == name }
  }

  var whole = copy given
  proof names_differ(@dimensions)
  for at, dimension in @dimensions {
    invariant every i, each in @dimensions {
      whole.get(each.name)
        == if i < at { given.get(each.name) else each.default } else { given.get(each.name) }
    }

    if whole.has(dimension.name) { continue }
    whole[dimension.name] =
      dimension.default else fail invalid("configuration.{dimension.name}", "is needed")
  }

  key = @key(whole)
  found =
    @configurations.get(key) else fail invalid("configuration", "isn't a combination that exists")
  prove if @is_sound() { @means(given, found.value) } by {
    prove every dimension in @dimensions {
      whole.get(dimension.name) == found.value.get(dimension.name)
    } by {
      key_gives_value(key, @dimensions, whole, dimension)
      key_gives_value(key, @dimensions, found.value, dimension)
    }
  }

  (key, found)
}

// Returns why results that were posted under `earlier` couldn't be read under this matrix, or none
// if each would still be about the build that ran it.
pub fn Matrix.misreads(self, earlier: Matrix) -> error.Sentence? {
  claim (result is none) == @continues(earlier)

  proof names_differ(@dimensions)
  for before in earlier.dimensions {
    after =
      @dimension(before.name) else return "a dimension can't be removed once there are results"
    if after.default != before.default { return "a default can't change once there are results" }
  }

  if @dimensions.any(each => each.default is none and earlier.dimension(each.name) is none) {
    return "a new dimension needs a default, which is the value that earlier builds had"
  }

  none
}

pub fn Matrix.dimension(self, name: Str) -> read Dimension? {
  @dimensions.first_where(dimension => dimension.name == name)
}

// Refuses a selector that names an unknown dimension or value, which would silently select nothing.
pub fn Matrix.check_names(self, selector: Selector, field: Str) {
  for name, values in selector {
    for value in values { @check_value(name, value, field) }
  }
}

fn Matrix.check_value(self, name: Str, value: Name, field: Str) {
  claim if succeeds {
    any dimension in @dimensions { dimension.name == name }
  }

  dimension = @dimension(name) else fail invalid("{field}.{name}", "isn't a dimension")
  if not dimension.values.has(value) {
    fail invalid("{field}.{name}", "has a value that isn't in the matrix")
  }
}

fn invalid(field: Str, take reason: error.Sentence) -> error.Error {
  error.with_field(error.bad_request(reason), field)
}
