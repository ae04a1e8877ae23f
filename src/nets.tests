import ./model { Cells, board, board_of }

fn last_key_reads_pressed(picture: Str) -> Bool {
  given = board(picture)
  Nets(given.matrix, given.held).reads_pressed(given.matrix.keys[given.matrix.keys.size - 1])
}

test "three corners of a rectangle press the fourth" {
  expect last_key_reads_pressed("XX Xo")
  expect not last_key_reads_pressed("oX Xo")
}

test "nets read the same keys as a scan" (cells: Cells) {
  given = board_of(cells)
  nets = Nets(given.matrix, given.held)
  expect given.matrix.keys.filter(key => nets.reads_pressed(key))
    == model.scan(given.matrix.keys, given.held)
}
