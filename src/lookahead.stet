// Says in constant time whether a clean combination stays clean with one or two more keys.
//
// A key that isn't held is a bridge between two nets. Pressing it would bypass any other bridge
// between the same two, and nothing else, so it's safe exactly if it's the only one.
part proofs/lookahead

import ./ambiguity { is_clean }
import ./matrix { Crossing, Matrix, Wire, connects, reads_pressed }
import ./nets { Nets }

pub type Lookahead {
  ends: List<(Size, Size)>,  // the nets of each key's row and column
  bridges: List<List<Int>>,  // how many keys lie between each two nets
}
  claim every (a, b) in @ends { a < @bridges.size and b < @bridges.size }
  claim are_bridge_counts(@bridges, @ends)
  // The table is square and is built very often, so only the keys may decide its size.
  claim @bridges.size <= 2 * @ends.size

spec fn lies_between(ends: (Size, Size), a: Int, b: Int) -> Bool {
  (ends.0 == a and ends.1 == b) or (ends.0 == b and ends.1 == a)
}

spec fn count_between(ends: [(Size, Size)], a: Int, b: Int) -> Int {
  claim 0 <= result <= ends.size

  ends.count(pair => lies_between(pair, a, b))
}

spec fn are_bridge_counts(bridges: [List<Int>], ends: [(Size, Size)]) -> Bool {
  every a in 0..bridges.size {
    bridges[a].size == bridges.size
      and every b in 0..bridges.size { bridges[a][b] == count_between(ends, a, b) }
  }
}

// Whether its answers are right for every key that isn't held.
pub spec fn Lookahead.predicts(self, matrix: Matrix, held: [Crossing]) -> Bool {
  @ends.size == matrix.keys.size and every i, first in matrix.keys {
    if not held.has(first) {
      @can_add(i) == is_clean(matrix, held + [first]) and every j, second in matrix.keys {
        if @can_add(i) and j != i and not held.has(second) {
          @can_add_after(i, j) == is_clean(matrix, held + [first] + [second])
        }
      }
    }
  }
}

pub fn Lookahead.new(matrix: Matrix, held: [Crossing]) -> Lookahead {
  proved require matrix.is_compact(), matrix.has_all(held)
  claim if is_clean(matrix, held) { result.predicts(matrix, held) }

  nets = Nets(matrix, held)
  ends = matrix.keys.map(key => (nets.of_row[key.row], nets.of_column[key.column]))
  bridges = count_bridges(ends, matrix.row_count + matrix.column_count)
  lookahead = Lookahead { ends, bridges }
  prove if is_clean(matrix, held) { lookahead.predicts(matrix, held) } by {
    bridges_predict(matrix, held, nets, lookahead)
  }

  lookahead
}

fn count_bridges(ends: [(Size, Size)], net_count: Size) -> List<List<Int>> {
  proved require every (a, b) in ends { a < net_count and b < net_count }
  claim result.size == net_count, are_bridge_counts(result, ends)

  var bridges = List.filled(net_count, List.filled(net_count, 0))
  for at, (a, b) in ends {
    invariant bridges.size == net_count, are_bridge_counts(bridges, ends[..at])

    bridges[a][b] += 1
    if a != b { bridges[b][a] += 1 }
  }

  bridges
}

pub fn Lookahead.key_count(self) -> Size { @ends.size }

// `key` is the index in the matrix of a key that isn't held.
pub fn Lookahead.can_add(self, key: Size) -> Bool {
  (a, b) = @ends[key]
  @bridges[a][b] == 1
}

// The same, after adding `first`, which has to be safe itself.
pub fn Lookahead.can_add_after(self, first: Size, key: Size) -> Bool {
  (a, b) = @ends[first]  // These two are now one net.
  (c, d) = @ends[key]
  bridge_count = if c == a or c == b {
    @bridges[a][d] + @bridges[b][d]
  } else if d == a or d == b {
    @bridges[a][c] + @bridges[b][c]
  } else {
    @bridges[c][d]
  }

  bridge_count == 1
}
