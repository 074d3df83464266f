expect history_of([]).behavior() is none
expect history_of([(1, :failed), (2, :passed)]).behavior() == :passing
expect history_of([(2, :passed), (1, :failed)]).behavior() == :passing
expect history_of([(1, :failed), (1, :failed)]).behavior() == :failing
expect history_of([(2, :passed), (1, :failed), (1, :passed)]).behavior() == :unreliable
expect history_of([(1, :failed), (2, :crashed)]).behavior() == :crashing
expect history_of([(2, :timed_out), (1, :crashed)]).behavior() == :timing_out
expect history_of([(1, :crashed), (1, :timed_out)]).behavior() == :unreliable

// Revision 2 agreed with itself, and isn't the newest.
expect history_of([(1, :passed), (1, :timed_out), (2, :failed), (3, :crashed)]).outcomes()?.list()
  == [:passed, :crashed, :timed_out]

test "a test stays unreliable until ten newer revisions have run" {
  var history = history_of([(1, :failed), (1, :passed)])
  for revision in 2..=11 {
    expect history.behavior() == :unreliable
    expect history.record(revision, :passed)
  }

  expect history.behavior() == :passing
  expect not history.record(1, :failed)
}

test "a retraction makes room for an old revision, but doesn't bring back what it did" {
  var history =
    history_of([(1, :passed)] + List.filled_by(10, i => (Revision(i + 2), Outcome.passed)))
  history.retract(11)
  expect history.record(1, :failed)
  expect history.behavior() == :passing
}

type SmallRevision = Int where 0 <= it < 16

test "a history agrees with a list of every result, in any order" (
  results: List<(SmallRevision, Outcome)>,
  is_busy: Bool,
) {
  var all: List<(Revision, Outcome)> =
    results.map(((revision, outcome)) => (Revision(revision), outcome))
  if is_busy {
    for revision in 3..12 { all.push((revision, :failed)) }
  }

  newest = Set.of(all.map(result => result.0)).keys().sorted().reversed()
  mixed = newest.first_items(10)
    .filter(each => Outcome.all.count(outcome => all.has((each, outcome))) >= 2)
  counted = mixed + newest.first_items(1)
  outcomes = Outcome.all.filter(outcome => counted.any(each => all.has((each, outcome))))
  expected: Behavior? = if newest.is_empty() {
    none
  } else if not mixed.is_empty() {
    :unreliable
  } else {
    [Behavior.passing, :failing, :crashing, :timing_out][Int(outcomes[0])]
  }

  expect (history_of(all).outcomes()?.list() else []) == outcomes
  expect history_of(all).behavior() == expected
  expect history_of(all) == history_of(all.reversed())
}

test "two histories add up to that of all their results, even those that one had dropped" (
  results: List<(Bool, SmallRevision, Outcome)>,
  is_busy: Bool,
) {
  var ours = List<Posted>(), theirs = List<Posted>()
  for (is_ours, revision, outcome) in results {
    if is_ours { ours.push((revision, outcome)) } else { theirs.push((revision, outcome)) }
  }

  if is_busy {
    for revision in 3..12 { theirs.push((revision, :failed)) }
  }

  for (own, moved) in [(ours, theirs), (theirs, ours)] {
    var merged = history_of(own)
    merged.record_all(history_of(moved))
    expect merged == history_of(own + moved)
  }
}
