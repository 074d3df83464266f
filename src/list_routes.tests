import ./samples { matrix_of }

test "pages that end for lack of time still list each test once" {
  var state = State()
  expect state.set_matrix(0, Frozen.of(matrix_of("os=linux")))
  names: List<Text> = ["a", "a/b", "b", "c d", "é"]
  for name in names { _ = state.record(name, "os=linux", 1, :failed) }

  var listed = List<Text>(), from = "", pages = 0
  loop {
    page = page_of<Text>(
      state,
      Wanted { from },
      name => Finding { entry: if name == "b" { none } else { some(Text(name)) } },
      budget: 1,
    )
    listed += page.tests
    pages += 1
    from = page.next else break
  }

  expect listed == ["a", "a/b", "c d", "é"] and pages == 5
}
