// What holds of the stored data after any series of changes. `State.rules` has the proof that each
// change keeps the data valid, and that what it leaves follows what it found.
part of state

pub spec fn State.is_valid(self) -> Bool {
  @current_matrix().is_sound() and @has_valid_results() and @has_valid_versions()
}

spec fn State.has_valid_results(self) -> Bool {
  every name: Text {
    every key: ConfigurationKey {
      if @results.row((name, key)) is some(recent) {
        not recent.runs.is_empty() and @tests.row(name) is not none
      }
    }
  }
}

spec fn State.has_valid_versions(self) -> Bool {
  @last_version >= 0 and every name: Text {
    @accepted(name).is_unset() or 0 < @accepted(name).version <= @last_version
  }
}

spec fn Accepted.is_unset(self) -> Bool { @version == 0 and @set.rules.is_empty() }

// Whatever has changed since `earlier` has a version that nothing had then, or has no rules.
spec fn State.follows(self, earlier: State) -> Bool {
  (@current_version() > earlier.current_version()
      or (@current_version() == earlier.current_version()
        and identical(@current_matrix(), earlier.current_matrix())))
    and @last_version >= earlier.last_version
    and every name: Text {
      identical(@accepted(name), earlier.accepted(name))
        or @accepted(name).is_unset()
        or @accepted(name).version > earlier.last_version
    }
}

pub proof fn new_state_is_valid() { claim State {}.is_valid() }

pub proof fn changes_add_up(first: State, second: State, third: State) {
  require second.follows(first), third.follows(second)
  claim third.follows(first)
}

// So a maintainer whose version isn't stale has seen just what they replace.
pub proof fn a_version_means_one_thing(seen: State, now: State, name: Str) {
  require seen.is_valid(), now.is_valid(), now.follows(seen)
  claim if now.current_version() == seen.current_version() {
    identical(now.current_matrix(), seen.current_matrix())
  }

  claim if now.accepted(name).version == seen.accepted(name).version {
    identical(now.accepted(name).set.rules, seen.accepted(name).set.rules)
  }
}
