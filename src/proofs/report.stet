// A report's cells that have no runs are just the test's guesses.
part of test_routes

proof fn empty_cells_are_guesses(cells: [Cell], state: State, name: Str) {
  require has_cells(cells, state, name)
  claim identical(
    cells.filter(cell => cell.runs.is_empty()).map(cell => cell.configuration),
    state.guesses(name),
  )

  filters_agree(cells, state.current_matrix().configurations.entry_list(), state, name)
}

proof fn filters_agree(
  cells: [Cell],
  entries: [MapEntry<Text, Frozen<Configuration>>],
  state: State,
  name: Str,
) {
  require cells.size == entries.size and every i, entry in entries {
    identical(cells[i].configuration, entry.value)
      and cells[i].runs == state.history(name, entry.key).runs
  }

  claim identical(
    cells.filter(cell => cell.runs.is_empty()).map(cell => cell.configuration),
    entries
      .filter(entry => state.history(name, entry.key).runs.is_empty())
      .map(entry => entry.value),
  )

  if cells.size > 0 {
    filters_agree(cells[..cells.size - 1], entries[..entries.size - 1], state, name)
  }
}
