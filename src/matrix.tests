import ./samples { configuration_of, matrix_of, selector_of }

fn keys(matrix: Matrix) -> List<Text> { matrix.configurations.keys() }

test "the listed combinations exist once each, apart from the excluded ones" {
  matrix = Matrix(
    matrix_of("os=linux|mac|win mode=debug|release").dimensions,
    [selector_of("os=linux|mac"), selector_of("mode=release")],
    [selector_of("os=mac mode=debug")],
  )

  expect keys(matrix) == [
    "mode=debug,os=linux",
    "mode=release,os=linux",
    "mode=release,os=mac",
    "mode=release,os=win",
  ]
}

test "a selector can't name what isn't defined" {
  dimensions = matrix_of("os=linux|mac").dimensions
  bad = selector_of(each("os=win", "cpu=arm"))
  expect Matrix(dimensions, [bad], []) fails error.Error { status: 400, .. }
  expect Matrix(dimensions, [], [bad]) fails error.Error { status: 400, .. }
}

test "a configuration keeps its key when dimensions are added or moved" {
  expect keys(matrix_of("os=linux mode=debug")) == ["mode=debug,os=linux"]
  expect keys(matrix_of("asan=off*|on mode=debug os=linux"))
    == ["mode=debug,os=linux", "asan=on,mode=debug,os=linux"]
}

fn switches(count: Int) -> Matrix {
  matrix_of(List.filled_by(count, i => "d{i}=off|on").join(" "))
}

test "too many configurations are refused" {
  expect switches(12).configurations.size == 4_096
  expect switches(each(13, 32)) fails error.Error { status: 400, .. }
}

test "a configuration may leave out only a dimension that has a default" {
  matrix = matrix_of("os=linux|mac asan=off*|on")
  expect matrix.resolve(configuration_of("os=mac")).1.value == configuration_of("os=mac asan=off")
  expect matrix.resolve(configuration_of("asan=off os=mac")).0 == "os=mac"
  bad = each("asan=on", "os=win", "os=mac cpu=arm")
  expect matrix.resolve(configuration_of(bad)) fails error.Error { status: 400, .. }
}

test "a matrix may grow, but not so that earlier results mean something else" {
  earlier = matrix_of("os=linux|mac asan=off*|on")
  for allowed in ["asan=off* os=win|linux", "os=linux|mac asan=off*|on jit=on*|off"] {
    expect matrix_of(allowed).misreads(earlier) is none
  }

  for refused in [
    "os=linux|mac",
    "os=linux|mac asan=off|on*",
    "os=linux*|mac asan=off*|on",
    "os=linux|mac asan=off*|on jit=on|off",
  ] {
    expect matrix_of(refused).misreads(earlier) is not none
  }
}

// For each of three dimensions, a bit for each of its three values that's allowed. 0 leaves it out.
type Mask = Int where 0 <= it < 8
type Masks = List<[Mask; 3]> where it.size <= 4

fn selector_with(masks: [Mask; 3]) -> Selector {
  words = [0, 1, 2].filter(i => masks[i] != 0).map(i => {
    "d{i}={[0, 1, 2].filter(bit => ((masks[i] >> bit) & 1) == 1).map(bit => "{bit}").join("|")}"
  })

  selector_of(words.join(" "))
}

fn allows(masks: [Mask; 3], values: [Int; 3]) -> Bool {
  [0, 1, 2].all(i => masks[i] == 0 or ((masks[i] >> values[i]) & 1) == 1)
}

test "a configuration exists and is found exactly if it's listed and not excluded" (
  listed: Masks,
  excluded: Masks,
) {
  matrix = Matrix(
    matrix_of("d2=0|1*|2 d0=0|1|2 d1=0*|1|2").dimensions,
    listed.map(masks => selector_with(masks)),
    excluded.map(masks => selector_with(masks)),
  )

  var count = 0
  for number in 0..27 {
    values = [number / 9, number / 3 % 3, number % 3]
    configuration = configuration_of("d0={values[0]} d1={values[1]} d2={values[2]}")
    if listed.any(masks => allows(masks, values))
        and not excluded.any(masks => allows(masks, values)) {
      expect matrix.resolve(configuration).1.value == configuration
      count += 1
    } else {
      expect matrix.resolve(configuration) fails error.Error { status: 400, .. }
    }
  }

  expect matrix.configurations.size == count
}

test "names that run together still have different keys" {
  expect matrix_of("a=b|bc*|c ab=b*|bc|c a.b=a|b").configurations.size == 18
}
