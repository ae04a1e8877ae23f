// Says in constant time whether a clean combination stays clean with one or two more keys.
//
// A key that isn't held is a bridge between two nets. Pressing it would bypass any other bridge
// between the same two, and nothing else, so it's safe exactly if it's the only one.
import ./ambiguity { is_clean }
import ./matrix { Crossing, Matrix }
import ./nets { Nets }

pub type Lookahead {
  ends: List<(Size, Size)>,  // the nets of each key's row and column
  bridges: List<List<Int>>,  // how many keys lie between each two nets
}

pub fn Lookahead.new(matrix: Matrix, held: [Crossing]) -> Lookahead {
  proved require matrix.has_all(held)

  nets = Nets(matrix, held)
  ends = matrix.keys.map(key => (nets.of_row[key.row], nets.of_column[key.column]))
  bridges = count_bridges(ends, matrix.row_count + matrix.column_count)
  Lookahead { ends, bridges }
}

fn count_bridges(ends: [(Size, Size)], net_count: Size) -> List<List<Int>> {
  var bridges = List.filled(net_count, List.filled(net_count, 0))
  for (a, b) in ends {
    bridges[a][b] += 1
    if a != b { bridges[b][a] += 1 }
  }

  bridges
}

// `key` is the index in the matrix of a key that isn't held.
pub fn Lookahead.can_add(self, key: Size) -> Bool {
  (a, b) = @ends[key]
  @bridges[a][b] == 1
}

// The same, after adding `first`, which has to be safe itself.
pub fn Lookahead.can_add_after(self, first: Size, key: Size) -> Bool {
  (a, b) = @ends[first]  // These two are now one net.
  (c, d) = @ends[key]
  bridge_count = if c == a or c == b {
    @bridges[a][d] + @bridges[b][d]
  } else if d == a or d == b {
    @bridges[a][c] + @bridges[b][c]
  } else {
    @bridges[c][d]
  }

  bridge_count == 1
}
