import ./model { Cells, board, board_of }

fn digits(key: Crossing) -> Text { "{key.row}{key.column}" }

// Lists each bypassed key and the keys on its path, by row and column.
fn explain(picture: Str) -> List<Text> {
  given = board(picture)
  find_all(given.matrix, given.held)
    .map(found => "{digits(found.key)}: {found.path.map(hop => digits(hop.through)).join(" ")}")
}

expect explain("XX Xo") == ["11: 10 00 01"]
expect explain("XX X.") == []
expect explain("XX. .XX o.X") == ["20: 22 12 11 01 00"]
expect explain("XX XX") == ["00: 01 11 10", "01: 00 10 11", "10: 11 01 00", "11: 10 00 01"]

test "the shorter of two paths is shown" {
  expect explain("oXX. .X.X X..X X.X.")[0] == "00: 02 32 30"
}

test "a path is found for each key that scans as pressed without being held" (cells: Cells) {
  given = board_of(cells)
  keys = given.matrix.keys
  expect find_all(given.matrix, given.held).map(found => found.key)
    == keys.filter(key => model.scan(keys, given.held.filter(other => other != key)).has(key))
}
