import ./samples { configuration_of, matrix_of, selector_of }

fn keys(matrix: Matrix) -> List<Text> { matrix.configurations.keys() }

test "the listed combinations exist once each, apart from the excluded ones" {
  matrix = Matrix(
    matrix_of("os=linux|mac|win mode=debug|release").dimensions,
    [selector_of("os=linux|mac"), selector_of("mode=release")],
    [selector_of("os=mac mode=debug")],
  )

  expect keys(matrix) == [
    "mode=debug,os=linux",
    "mode=release,os=linux",
    "mode=release,os=mac",
    "mode=release,os=win",
  ]
}

test "a selector can't name what isn't defined" {
  dimensions = matrix_of("os=linux|mac").dimensions
  bad = selector_of(each("os=win", "cpu=arm"))
  expect Matrix(dimensions, [bad], []) fails error.Error { status: 400, .. }
  expect Matrix(dimensions, [], [bad]) fails error.Error { status: 400, .. }
}

test "a configuration keeps its key when dimensions are added or moved" {
  expect keys(matrix_of("os=linux mode=debug")) == ["mode=debug,os=linux"]
  expect keys(matrix_of("asan=off*|on mode=debug os=linux"))
    == ["mode=debug,os=linux", "asan=on,mode=debug,os=linux"]
}

fn switches(count: Int) -> Matrix {
  matrix_of(List.filled_by(count, i => "d{i}=off|on").join(" "))
}

test "too many configurations are refused" {
  expect switches(12).configurations.size == 4_096
  expect switches(each(13, 32)) fails error.Error { status: 400, .. }
}

test "a configuration may leave out only a dimension that has a default" {
  matrix = matrix_of("os=linux|mac asan=off*|on")
  expect matrix.resolve(configuration_of("os=mac")).1.value == configuration_of("os=mac asan=off")
  expect matrix.resolve(configuration_of("asan=off os=mac")).0 == "os=mac"
  bad = each("asan=on", "os=win", "os=mac cpu=arm")
  expect matrix.resolve(configuration_of(bad)) fails error.Error { status: 400, .. }
}

test "a matrix may grow, but not so that earlier results mean something else" {
  earlier = matrix_of("os=linux|mac asan=off*|on")
  for allowed in ["asan=off* os=win|linux", "os=linux|mac asan=off*|on jit=on*|off"] {
    expect matrix_of(allowed).misreads(earlier) is none
  }

  for refused in [
    "os=linux|mac",
    "os=linux|mac asan=off|on*",
    "os=linux*|mac asan=off*|on",
    "os=linux|mac asan=off*|on jit=on|off",
  ] {
    expect matrix_of(refused).misreads(earlier) is not none
  }
}
