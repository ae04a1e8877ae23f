import ./model { Cells, board, board_of }

fn count_on(picture: Str, size: CombinationSize) -> Tally { count(board(picture).matrix, size) }

expect count_on("oo oo", 2) == Tally { clean: 6 }
expect count_on("oo oo", 3) == Tally { ambiguous: 4 }
expect count_on("oo oo", 4) == Tally { ambiguous: 1 }
expect count_on("oo oo", 5) == Tally {}
expect count_on("oo o.", 3) == Tally { clean: 1 }
expect count_on(".. ..", 1) == Tally {}

test "a ring of six keys with no rectangle is clean up to four" {
  expect count_on("oo. .oo o.o", 4) == Tally { clean: 15 }
  expect count_on("oo. .oo o.o", 5) == Tally { ambiguous: 6 }
}

test "each rectangle of a full grid has four ambiguous triples" {
  expect count_on("oooooo oooooo oooooo oooooo", 3).ambiguous == 4 * 6 * 15
}

test "matches a scan of every combination" (cells: Cells, size: CombinationSize) {
  matrix = board_of(cells).matrix
  combinations = model.subsets(matrix.keys, size).filter(held => held.size == size)
  ambiguous = combinations.count(held => model.is_ambiguous(matrix.keys, held))
  expect count(matrix, size) == Tally { clean: combinations.size - ambiguous, ambiguous }
}
