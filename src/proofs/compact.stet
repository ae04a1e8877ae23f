part of compact

spec fn KeptWires.has(self, wire: Wire) -> Bool {
  match wire {
    :row(row) => @rows.has(row)
    :column(column) => @columns.has(column)
  }
}

spec fn KeptWires.covers(self, keys: [Crossing]) -> Bool {
  every key in keys { @rows.has(key.row) and @columns.has(key.column) }
}

spec fn new_number(kept: [Size], number: Size) -> Size { kept.find(number) else 0 }

spec fn KeptWires.renumbered_wire(self, wire: Wire) -> Wire {
  match wire {
    :row(row) => :row(new_number(@rows, row))
    :column(column) => :column(new_number(@columns, column))
  }
}

spec fn KeptWires.renumbered(self, key: Crossing) -> Crossing {
  Crossing { row: new_number(@rows, key.row), column: new_number(@columns, key.column) }
}

spec fn KeptWires.renumbered_all(self, keys: [Crossing]) -> [Crossing] {
  keys.map(key => @renumbered(key))
}

proof fn connections_are_kept(kept: KeptWires, held: [Crossing], a: Wire, b: Wire) {
  require kept.covers(held), kept.has(a), kept.has(b)
  claim connects(kept.renumbered_all(held), kept.renumbered_wire(a), kept.renumbered_wire(b))
    == connects(held, a, b)

  if held.last() is some(key) {
    others = held[..held.size - 1]
    connections_are_kept(kept, others, a, b)
    connections_are_kept(kept, others, a, :row(key.row))
    connections_are_kept(kept, others, a, :column(key.column))
    connections_are_kept(kept, others, :row(key.row), b)
    connections_are_kept(kept, others, :column(key.column), b)
  }
}

proof fn releases_are_kept(kept: KeptWires, held: [Crossing], key: Crossing) {
  require kept.covers(held), kept.covers([key])
  claim released(kept.renumbered_all(held), kept.renumbered(key))
    == kept.renumbered_all(released(held, key))

  if not held.is_empty() { releases_are_kept(kept, held[..held.size - 1], key) }
}

proof fn bypasses_are_kept(kept: KeptWires, held: [Crossing], key: Crossing) {
  require kept.covers(held), kept.covers([key])
  claim is_bypassed(kept.renumbered_all(held), kept.renumbered(key)) == is_bypassed(held, key)

  releases_are_kept(kept, held, key)
  connections_are_kept(kept, released(held, key), :row(key.row), :column(key.column))
}

proof fn counts_are_kept(
  kept: KeptWires,
  matrix: Matrix,
  compact: Matrix,
  held: [Crossing],
  start: Int,
  more: Int,
) {
  require kept.covers(matrix.keys), kept.covers(held)
  require compact.keys == kept.renumbered_all(matrix.keys)
  decreases matrix.keys.size - start
  claim clean_count(compact, kept.renumbered_all(held), start, more)
    == clean_count(matrix, held, start, more)

  if more <= 0 {
    prove every at, key in matrix.keys {
      is_bypassed(kept.renumbered_all(held), compact.keys[at]) == is_bypassed(held, key)
    } by {
      bypasses_are_kept(kept, held, key)
    }
  } else if matrix.keys.get(start) is some(key) {
    prove kept.renumbered_all(held + [key]) == kept.renumbered_all(held) + [compact.keys[start]]
    counts_are_kept(kept, matrix, compact, held + [key], start + 1, more - 1)
    counts_are_kept(kept, matrix, compact, held, start + 1, more)
  }
}
