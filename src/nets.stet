// A net is a group of wires that the held keys connect.
import ./matrix { Crossing, Matrix, Wire, connects }

// The number of each wire's net.
pub type Nets { pub readonly of_row: List<Size>, pub readonly of_column: List<Size> }
  claim every net in @of_row { net < @of_row.size + @of_column.size }
  claim every net in @of_column { net < @of_row.size + @of_column.size }

pub spec fn Nets.of_wire(self, wire: Wire) -> Size? {
  match wire {
    :row(row) => @of_row.get(row)
    :column(column) => @of_column.get(column)
  }
}

// Whether two wires share a number exactly when `held` connects them.
pub spec fn Nets.describe(self, matrix: Matrix, held: [Crossing]) -> Bool {
  @of_row.size == matrix.row_count and @of_column.size == matrix.column_count and every a: Wire {
    every b: Wire {
      if matrix.has_wire(a) and matrix.has_wire(b) {
        (@of_wire(a) == @of_wire(b)) == connects(held, a, b)
      }
    }
  }
}

pub fn Nets.new(matrix: Matrix, held: [Crossing]) -> Nets {
  proved require matrix.has_all(held)
  claim result.describe(matrix, held)

  var nets = Nets {
    of_row: List.filled_by(matrix.row_count, row => row),
    of_column: List.filled_by(matrix.column_count, column => matrix.row_count + column),
  }

  for at, key in held {
    invariant nets.describe(matrix, held[..at])

    nets.hold(key)
  }

  nets
}

// Merges the net of the key's column into that of its row.
pub fn Nets.hold(edit self, key: Crossing) {
  kept = @of_row[key.row]
  merged = @of_column[key.column]
  for edit net in @of_row {
    if net == merged { net = kept }
  }

  for edit net in @of_column {
    if net == merged { net = kept }
  }
}

pub fn Nets.reads_pressed(self, key: Crossing) -> Bool {
  @of_row[key.row] == @of_column[key.column]
}
