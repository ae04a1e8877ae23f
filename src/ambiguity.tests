import ./model { Cell, Cells, board, board_of }

fn is_ambiguous_board(picture: Str) -> Bool {
  given = board(picture)
  is_ambiguous(given.matrix, given.held)
}

test "three corners are ambiguous only if the fourth has a key" {
  expect is_ambiguous_board("XX Xo")
  expect not is_ambiguous_board("XX X.")
}

test "four corners can't be told from three" { expect is_ambiguous_board("XX XX") }

test "a path can go around empty crossings" {
  expect is_ambiguous_board("XX. .XX o.X")
  expect not is_ambiguous_board("XX. .XX o.o")
}

test "a whole row, a whole column and no keys at all are clean" {
  expect not is_ambiguous_board(each("XXXXX ooooo", "Xo Xo Xo", "oo oo"))
}

test "on every 3 by 3 grid, ambiguous means that another combination scans the same" {
  for keys in model.subsets(board("ooo ooo ooo").matrix.keys, 9) {
    var matrix = Matrix(3, 3), readings = Map<List<Crossing>, Int>()
    for key in keys { matrix.add_key(key) }
    combinations = model.subsets(keys, 9)
    for held in combinations { readings.increment(model.scan(keys, held)) }
    for held in combinations {
      has_twin = readings.get(model.scan(keys, held)) != 1
      expect is_ambiguous(matrix, held) == has_twin
      expect model.is_ambiguous(keys, held) == has_twin
    }
  }
}

test "matches the model on larger grids" (cells: Cells) {
  given = board_of(cells)
  expect is_ambiguous(given.matrix, given.held) == model.is_ambiguous(given.matrix.keys, given.held)
}
