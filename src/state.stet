// The stored data, and the rules that every change to it follows.
import server/saved_state { Tx }
import server/store
import ./access
import ./matrix { Matrix }

// `matrices` holds the current matrix alone, under its version. It's a table, and not a field, so
// that other changes don't copy it.
pub type State { matrices: store.Table<Int, Frozen<Matrix>> = store.Table() }
pub State is store.Tables

pub const database = saved_state.Database<State>.new()

// This is 0 until a matrix is defined.
pub fn State.matrix_version(self) -> Int { @matrices.all().keys().last() else 0 }

pub fn State.matrix(self) -> Frozen<Matrix> {
  @matrices.get(@matrix_version()) else Frozen.of(Matrix.empty())
}

pub fn State.set_matrix(edit self, take matrix: Frozen<Matrix>) {
  version = @matrix_version()
  @matrices.remove(version)
  @matrices.insert(version + 1, matrix)
}

pub State is saved_state.Stored {
  // This runs after every change. If a rule is broken, nothing is saved.
  fn rules(before: State, after: State, edit tx: Tx) {
    // A new table won't compile until it's listed here.
    State { matrices } = after
    is_maintainer = tx.role >= access.maintainer

    tx.guard_rule(
      "only a maintainer changes the matrix",
      matrices.all_changes(before.matrices, (_, _, _) => is_maintainer),
    )
  }
}
