// The wiring of a keyboard with no diodes. Each held key connects its row to its column, and a key
// reads as pressed whenever its two wires are connected, by whatever route.

pub type Wire = row(Size) | column(Size)

// Rows and columns are numbered from 0.
pub data Crossing { row: Size, column: Size }

// `keys` has the crossings that have a key on them. The others are empty.
pub type Matrix {
  pub readonly row_count: Size,
  pub readonly column_count: Size,
  pub readonly keys: List<Crossing>,
}
  claim every key in @keys { key.row < @row_count and key.column < @column_count }
  claim are_distinct(@keys)

pub spec fn are_distinct<T: Exact>(items: [T]) -> Bool {
  every i in 0..items.size {
    every j in 0..i { items[i] != items[j] }
  }
}

// Whether current can flow from one wire to the other: either without the last of the held keys, or
// through it in one direction or the other.
pub spec fn connects(held: [Crossing], from: Wire, to: Wire) -> Bool {
  key = held.last() else return from == to
  others = held[..held.size - 1]
  connects(others, from, to)
    or (connects(others, from, :row(key.row)) and connects(others, :column(key.column), to))
    or (connects(others, from, :column(key.column)) and connects(others, :row(key.row), to))
}

pub spec fn reads_pressed(held: [Crossing], key: Crossing) -> Bool {
  connects(held, :row(key.row), :column(key.column))
}

// Returns a matrix whose crossings are all empty.
pub fn Matrix.new(row_count: Size, column_count: Size) -> Matrix {
  Matrix { row_count, column_count, keys: [] }
}

pub fn Matrix.add_key(edit self, key: Crossing) {
  proved require @is_empty_at(key)

  @keys.push(key)
}

// The same crossings have keys afterward, in another order.
pub fn Matrix.swap_keys(edit self, first: Size, second: Size) { @keys.swap(first, second) }

pub fn Matrix.move_key(edit self, key: Size, to: Crossing) {
  proved require @is_empty_at(to)

  @keys[key] = to
}

pub spec fn Matrix.is_empty_at(self, crossing: Crossing) -> Bool {
  crossing.row < @row_count and crossing.column < @column_count and not @keys.has(crossing)
}

pub spec fn Matrix.has_wires_of(self, other: Matrix) -> Bool {
  @row_count == other.row_count and @column_count == other.column_count
}

pub spec fn Matrix.has_wire(self, wire: Wire) -> Bool {
  match wire {
    :row(row) => row < @row_count
    :column(column) => column < @column_count
  }
}

// Whether it has no more wires than its keys could use.
pub spec fn Matrix.is_compact(self) -> Bool { @row_count + @column_count <= 2 * @keys.size }

pub spec fn Matrix.has_all(self, held: [Crossing]) -> Bool {
  every key in held { @keys.has(key) }
}
