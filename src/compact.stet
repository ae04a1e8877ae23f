// Leaves out the wires that have no key, since they carry no current.
part proofs/compact

import ./ambiguity { is_bypassed, is_clean, released }
import ./census { clean_count }
import ./matrix { Crossing, Matrix, Wire, connects }

// The wires that are kept. A wire's new number is its index here.
type KeptWires { rows: List<Size> = [], columns: List<Size> = [] }

// Returns a matrix with the same keys, in the same order, on just the wires that they use.
pub fn without_idle_wires(matrix: Matrix) -> Matrix {
  claim result.keys.size == matrix.keys.size, result.is_compact()
  claim every size: Int {
    clean_count(result, [], 0, size) == clean_count(matrix, [], 0, size)
  }

  var kept = KeptWires {}
  for key in matrix.keys {
    kept.rows.push_unique(key.row)
    kept.columns.push_unique(key.column)
  }

  var compact = Matrix(kept.rows.size, kept.columns.size)
  for at, key in matrix.keys {
    invariant compact.keys == kept.renumbered_all(matrix.keys[..at])

    row = kept.rows.find(key.row) else never
    column = kept.columns.find(key.column) else never
    compact.add_key(Crossing { row, column })
  }

  prove every size: Int {
    clean_count(compact, [], 0, size) == clean_count(matrix, [], 0, size)
  } by {
    counts_are_kept(kept, matrix, compact, [], 0, size)
  }

  compact
}
