// The stored data, and the rules that every change to it follows.
part proofs/state

import error
import server/saved_state { Tx }
import server/store
import ./access
import ./history { History, Revision }
import ./matrix { ConfigurationKey, Matrix }
import ./outcomes { Outcome }
import ./outlook { Outlook }
import ./rules { Observation, RuleSet }
import ./selector { Configuration }

pub type TestName = Text where 1 <= it.size <= 500, "must be 1 to 500 bytes"

// No change gives a test more rules than this. One that an earlier release saved may have more, so
// it isn't a limit of the stored type.
pub const max_rules = 5_000

// A test's accepted rules. The version is 0 until a maintainer first accepts some.
pub data Accepted { version: Int = 0, set: RuleSet = RuleSet.empty() }

pub type State {
  // This holds the current matrix alone, under its version. It's a table, and not a field, so that
  // other changes don't copy it.
  matrices: store.Table<Int, Frozen<Matrix>> = store.Table(),

  // A configuration that leaves the matrix keeps its rows, which count again if it comes back.
  pub readonly results: store.Table<(Text, ConfigurationKey), History> = store.Table(),

  // The known tests. A test's first result or rules add it, and it stays until it's forgotten or
  // renamed, even if it has neither any more.
  pub readonly tests: store.Table<Text, Accepted> = store.Table(),
  pub readonly last_version: Int = 0,
}

pub State is store.Tables

pub const database = saved_state.Database<State>.new()

pub fn State.new() -> State { State {} }

// This is 0 until a matrix is defined.
pub fn State.matrix_version(self) -> Int {
  claim result == @current_version()

  @matrices.all().keys().last() else 0
}

pub fn State.matrix(self) -> Frozen<Matrix> {
  claim identical(result.value, @current_matrix())

  @matrices.get(@matrix_version()) else Frozen.of(Matrix.empty())
}

// The same two for claims, which can't call code that walks a table.
pub spec fn State.current_version(self) -> Int {
  claim -1 << 63 <= result < 1 << 63
  claim @matrices.row(result) is not none
    or (result == 0 and every version: Int { @matrices.row(version) is none })
  claim every version: Int { version <= result or @matrices.row(version) is none }

  @matrices.entries().last()?.0 else 0
}

pub spec fn State.current_matrix(self) -> Matrix {
  @matrices.row(@current_version())?.value else Matrix.empty()
}

// `seen` is the version that the maintainer edited. Returns false if that's stale.
pub fn State.set_matrix(edit self, seen: Int, take matrix: Frozen<Matrix>) -> Bool {
  claim result == (seen == (old self).current_version())
  claim if result {
    @current_version() == seen + 1 and identical(@current_matrix(), (old matrix).value)
  } else {
    identical(self, old self)
  }

  if seen != @matrix_version() { return false }
  @matrices.remove(seen)
  @matrices.insert(seen + 1, matrix)
  true
}

pub fn State.history(self, name: Str, key: Str) -> History {
  @results.get((name, key)) else History()
}

// What a test did on each configuration that exists, and on which it ran.
pub fn State.observations(self, name: Str) -> List<Observation> {
  claim every key, configuration in @current_matrix().configurations {
    if @history(name, key).outcomes() is some(outcomes) {
      any seen in result { identical(seen, Observation { configuration, outcomes }) }
    }
  }

  claim every seen in result {
    any key, configuration in @current_matrix().configurations {
      identical(seen.configuration, configuration)
        and @history(name, key).outcomes() == seen.outcomes
    }
  }

  current = @matrix()
  var found = List<Observation>()
  for row in @results.all().under(name) {
    invariant every key, configuration in current.configurations {
      if @results.row((name, key)) is some(recent) and _rest.rows_left().get((name, key)) is none {
        any seen in found {
          identical(seen.configuration, configuration) and recent.outcomes() == seen.outcomes
        }
      }
    }

    invariant every seen in found {
      any key, configuration in current.configurations {
        identical(seen.configuration, configuration)
          and @history(name, key).outcomes() == seen.outcomes
      }
    }

    configuration = current.configurations.get(row.key().1) else continue
    outcomes = row.value().outcomes() else panic("a stored history has a run")
    found.push(Observation { configuration, outcomes })
  }

  found
}

// On every configuration that exists and on which the test ran, the rules say what it did there.
pub spec fn State.is_reproduced_by(self, name: Str, set: RuleSet) -> Bool {
  every key, configuration in @current_matrix().configurations {
    if @history(name, key).outcomes() is some(outcomes) { set.says(configuration.value, outcomes) }
  }
}

// What a reply should say of a test on a configuration, which is stored under `key`.
pub spec fn State.warrants(
  self,
  outlook: Outlook,
  name: Str,
  key: Str,
  configuration: Configuration,
) -> Bool {
  @accepted(name).set.says(configuration, outlook.expected_outcomes)
    and outlook.expected == outlook.expected_outcomes.behavior()
    and outlook.is_guess == @history(name, key).runs.is_empty()
    and outlook.observed == @history(name, key).behavior()
    and outlook.observed_outcomes == @history(name, key).outcomes()
}

// Each configuration that exists, once, unless the test has a result there.
pub spec fn State.guesses(self, name: Str) -> List<Frozen<Configuration>> {
  @current_matrix().configurations
    .entry_list()
    .filter(entry => @history(name, entry.key).runs.is_empty())
    .map(entry => entry.value)
}

// The configurations that exist, but on which the test has no kept result.
pub fn State.never_run(self, name: Str) -> List<Frozen<Configuration>> {
  claim if @is_valid() { identical(result, @guesses(name)) }

  has_run = Set.of(@results.all().under(name).keys().map(key => key.1))
  prove every key: ConfigurationKey { has_run.has(key) == (@results.row((name, key)) is not none) }
  @matrix().configurations.filter((key, _) => not has_run.has(key)).values()
}

// Returns false if the revision is too old to be kept.
pub fn State.record(
  edit self,
  name: TestName,
  key: Str,
  revision: Revision,
  outcome: Outcome,
) -> Bool {
  claim result == not (old self).history(name, key).has_moved_past(revision)
  claim if result { @history(name, key).saw(revision, outcome) } else { identical(self, old self) }
  claim @history(name, key).has_kept((old self).history(name, key))
  claim @results.differs_only_at(old @results, (name, key))

  var recent = @history(name, key)
  if not recent.record(revision, outcome) { return false }
  @results.put((name, key), recent)
  if not @tests.has(name) { @tests.insert(name, Accepted {}) }
  true
}

pub fn State.retract(edit self, name: Str, key: Str, revision: Revision) {
  claim every other: Revision {
    every seen: Outcome {
      @history(name, key).saw(other, seen)
        == ((old self).history(name, key).saw(other, seen) and other != revision)
    }
  }

  claim @results.differs_only_at(old @results, (name, key))
  claim identical(@tests, old @tests)

  var recent = @history(name, key)
  recent.retract(revision)
  if recent.runs.is_empty() {
    @results.remove((name, key))
  } else {
    @results.put((name, key), recent)
  }
}

// Removes a test's results and rules. Returns false if `seen` isn't the version of those rules.
pub fn State.forget(edit self, name: Str, seen: Int) -> Bool {
  claim result == (seen == (old self).accepted(name).version)
  claim if result { @tests.row(name) is none } else { identical(self, old self) }
  claim @tests.differs_only_at(old @tests, name)
  claim every other: Text {
    every key: ConfigurationKey {
      @results.row((other, key))
        == if result and other == name { none } else { (old @results).row((other, key)) }
    }
  }

  if seen != @accepted(name).version { return false }
  _ = @results.remove_range(:under(name))
  @tests.remove(name)
  true
}

// The new name has what either name had on that configuration, and the old one has nothing.
pub spec fn State.has_moved_results(self, was: State, from: Str, to: Str, key: Str) -> Bool {
  own = was.results.row((to, key))
  @results.row((from, key)) is none
    and if was.results.row((from, key)) is some(moved) {
      @results.row((to, key)) is some(both)
        and not both.runs.is_empty()
        and if own is some(kept) {
          both.unites(moved.runs, kept.runs)
        } else {
          identical(both, moved)
        }
    } else {
      identical(@results.row((to, key)), own)
    }
}

// Every test but these two has the same results and rules.
pub spec fn State.differs_only_in(self, was: State, a: Str, b: Str) -> Bool {
  every name: Text {
    if name != a and name != b {
      identical(@tests.row(name), was.tests.row(name)) and every key: ConfigurationKey {
        identical(@results.row((name, key)), was.results.row((name, key)))
      }
    }
  }
}

// Moves a test's results to another name, and forgets the old one. `set` replaces the new name's
// rules, and this returns its version.
pub fn State.rename(edit self, from: Str, to: TestName, take set: RuleSet) -> Int {
  require from != to
  claim every key: ConfigurationKey { @has_moved_results(old self, from, to, key) }
  claim @differs_only_in(old self, from, to)
  claim @tests.row(from) is none
  claim result == old @last_version + 1 and @last_version == result
  claim @tests.row(to) is some(now) and now.version == result and identical(now.set, old set)

  rows = @results.keys_in(:under(from))
  for at, (_, key) in rows {
    invariant @differs_only_in(old self, from, to)
    invariant every on: ConfigurationKey {
      if rows[..at].has((from, on)) {
        @has_moved_results(old self, from, to, on)
      } else {
        identical(@results.row((from, on)), (old @results).row((from, on)))
          and identical(@results.row((to, on)), (old @results).row((to, on)))
      }
    }

    var recent = @history(from, key)
    recent.record_all(@history(to, key))
    if recent.runs.is_empty() { panic("a stored history has a run") }
    @results.put((to, key), recent)
    @results.remove((from, key))
  }

  version = @new_version()
  @tests.remove(from)
  @tests.put(to, Accepted { version, set })
  version
}

pub fn State.accepted(self, name: Str) -> Accepted { @tests.get(name) else Accepted {} }

// All tests share one counter, so a version is never used again for other rules.
pub fn State.new_version(edit self) -> Int {
  @last_version += 1
  @last_version
}

// `seen` is the version that the maintainer means to replace. Returns false if that's stale.
pub fn State.accept(edit self, name: TestName, seen: Int, take accepted: Accepted) -> Bool {
  claim result == (seen == (old self).accepted(name).version)
  claim if result { identical(@accepted(name), old accepted) } else { identical(self, old self) }
  claim @tests.differs_only_at(old @tests, name)

  if seen != @accepted(name).version { return false }
  @tests.put(name, accepted)
  true
}

// The refusal for a request whose `field` has a stale version of a test's rules.
pub fn stale_rules(field: Str) -> error.Error {
  stale = error.conflict("isn't the version of the test's accepted rules", code: "stale")
  error.with_field(stale, field)
}

pub State is saved_state.Stored {
  // This runs after every change. If a rule is broken, nothing is saved.
  fn rules(before: State, after: State, edit tx: Tx) {
    guard_roles(before, after, edit tx)
    keep_results_valid(before, after, edit tx)
    keep_versions_fresh(before, after, edit tx)
    keep_rules_few(before, after, edit tx)

    if not tx.skips_proof {
      proved require if before.is_valid() { after.is_valid() and after.follows(before) }
    }
  }
}

// Who may change each table. These are checked on every change, and aren't proved.
fn guard_roles(before: State, after: State, edit tx: Tx) {
  // A new table won't compile until it's listed here.
  State { matrices, results, tests, last_version: _ } = after
  is_maintainer = tx.role >= access.maintainer

  tx.guard_rule(
    "only a maintainer changes the matrix",
    matrices.all_changes(before.matrices, (_, _, _) => is_maintainer),
  )

  tx.guard_rule(
    "a developer can't change results",
    tx.role >= access.builder or results.all_changes(before.results, (_, _, _) => false),
  )

  tx.guard_rule(
    "only a maintainer removes or rewrites results",
    is_maintainer or results.all_changes(before.results, (_, was, now) => match (was, now) {
      (none, _) => true
      (some(earlier), some(recent)) => recent.keeps(earlier)
      (some(_), none) => false
    }),
  )

  // A test's first result adds a row that has no rules.
  tx.guard_rule(
    "only a maintainer changes accepted rules",
    tests.all_changes(
      before.tests,
      (_, was, now) => is_maintainer or (was is none and now == Accepted {}),
    ),
  )
}

// Each stored result can be found, and is about the build that ran it. The lists and retractions
// find tests in `tests`, and would miss any other.
inline fn keep_results_valid(before: State, after: State, edit tx: Tx) {
  current = after.matrix()

  // These conditions share one pass, since a posting changes up to 10,000 rows. A rename also moves
  // the histories of configurations that have left the matrix.
  kept_histories = tx.keeps_rule(
    "a history has a run, and a new one has a listed test, and is moved or its configuration exists",
    after.results.all_changes(before.results, ((name, key), was, now) => {
      now?.runs.is_empty() != true
        and (was is not none
          or (after.tests.has(name)
            and (current.configurations.has(key) or is_moved(before, after, key, now))))
    }),
  )
  proved require kept_histories

  kept_listed = tx.keeps_rule(
    "a test that has results stays listed",
    after.tests.all_changes(
      before.tests,
      (name, _, now) => now is not none or after.results.count_under(name) == 0,
    ),
  )
  proved require kept_listed

  kept_meaning = tx.keeps_rule(
    "stored results stay about the builds that ran them",
    before.results.size() == 0
      or after.matrices.all_changes(
        before.matrices,
        (_, _, _) => current.misreads(before.matrix()) is none,
      ),
  )
  proved require kept_meaning
}

// Returns true if a test that this change removes had just this history on that configuration.
fn is_moved(before: State, after: State, key: Str, recent: History?) -> Bool {
  any_changed_test(
    before,
    after,
    (name, now) => now is none and before.results.get((name, key)) == recent,
  )
}

// The store only has `all_changes`, so this makes an `any` of it.
inline fn any_changed_test(
  before: State,
  after: State,
  is_sought: fn(Text, Accepted?) -> Bool,
) -> Bool {
  not after.tests.all_changes(before.tests, (name, _, now) => not is_sought(name, now))
}

// A version that stayed the same, or came back, would let a stale change through.
inline fn keep_versions_fresh(before: State, after: State, edit tx: Tx) {
  kept_matrix_version = tx.keeps_rule(
    "a changed matrix has a higher version",
    after.matrices.all_changes(
      before.matrices,
      (_, _, _) => after.matrix_version() > before.matrix_version(),
    ),
  )
  proved require kept_matrix_version

  kept_versions = tx.keeps_rule(
    "changed rules have a new version",
    after.last_version >= before.last_version
      and after.tests.all_changes(before.tests, (_, _, now) => match now {
        none => true
        some(accepted) =>
          accepted == Accepted {} or before.last_version < accepted.version <= after.last_version
      }),
  )
  proved require kept_versions
}

inline fn keep_rules_few(before: State, after: State, edit tx: Tx) {
  kept_few_rules = tx.keeps_rule(
    "changed rules are no more than a maintainer can send back",
    after.tests.all_changes(before.tests, (_, _, now) => match now {
      none => true
      some(accepted) => accepted.set.rules.size <= max_rules
    }),
  )
  proved require kept_few_rules
}
