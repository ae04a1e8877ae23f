part of lookahead

// The ends of each key are numbered alike exactly where `held` connects them.
spec fn describes(ends: [(Size, Size)], matrix: Matrix, held: [Crossing]) -> Bool {
  ends.size == matrix.keys.size and every i, a in matrix.keys {
    every j, b in matrix.keys {
      (ends[i].0 == ends[j].0) == connects(held, :row(a.row), :row(b.row))
        and (ends[i].0 == ends[j].1) == connects(held, :row(a.row), :column(b.column))
        and (ends[i].1 == ends[j].0) == connects(held, :column(a.column), :row(b.row))
        and (ends[i].1 == ends[j].1) == connects(held, :column(a.column), :column(b.column))
    }
  }
}

spec fn renamed(net: Size, kept: Size, merged: Size) -> Size {
  if net == merged { kept } else { net }
}

spec fn after_merging(ends: [(Size, Size)], a: Size, b: Size) -> [(Size, Size)] {
  ends.map(pair => (renamed(pair.0, a, b), renamed(pair.1, a, b)))
}

spec fn is_only_bridge(ends: [(Size, Size)], key: Int) -> Bool {
  every other in 0..ends.size {
    other == key or not lies_between(ends[other], ends[key].0, ends[key].1)
  }
}

proof fn only_bridge_counts_once(ends: [(Size, Size)], key: Int) {
  require 0 <= key < ends.size
  claim is_only_bridge(ends, key) == (count_between(ends, ends[key].0, ends[key].1) == 1)
}

proof fn only_bridge_is_safe(matrix: Matrix, held: [Crossing], ends: [(Size, Size)], key: Int) {
  require 0 <= key < matrix.keys.size, describes(ends, matrix, held)
  require matrix.has_all(held), is_clean(matrix, held), not held.has(matrix.keys[key])
  claim ends[key].0 != ends[key].1
  claim is_only_bridge(ends, key) == is_clean(matrix, held + [matrix.keys[key]])

  added = matrix.keys[key]
  ambiguity.clean_after_one_more(matrix, held, added)
  prove every at, other in matrix.keys {
    (reads_pressed(held + [added], other) and not held.has(other))
      == lies_between(ends[at], ends[key].0, ends[key].1)
  } by {
    ambiguity.clean_has_no_phantom(matrix, held, other)
  }
}

proof fn holding_merges(matrix: Matrix, held: [Crossing], ends: [(Size, Size)], key: Int) {
  require 0 <= key < matrix.keys.size, describes(ends, matrix, held)
  claim describes(after_merging(ends, ends[key].0, ends[key].1), matrix, held + [matrix.keys[key]])
}

proof fn merging_adds_counts(ends: [(Size, Size)], a: Size, b: Size, c: Size, d: Size) {
  require a != b, d != a, d != b
  claim count_between(after_merging(ends, a, b), renamed(c, a, b), d)
    == if c == a or c == b {
      count_between(ends, a, d) + count_between(ends, b, d)
    } else {
      count_between(ends, c, d)
    }

  if not ends.is_empty() { merging_adds_counts(ends[..ends.size - 1], a, b, c, d) }
}

proof fn counts_are_symmetric(ends: [(Size, Size)], a: Int, b: Int) {
  claim count_between(ends, a, b) == count_between(ends, b, a)
}

proof fn one_key_is_predicted(matrix: Matrix, held: [Crossing], lookahead: Lookahead, key: Size) {
  require key < matrix.keys.size, describes(lookahead.ends, matrix, held)
  require matrix.has_all(held), is_clean(matrix, held), not held.has(matrix.keys[key])
  claim lookahead.can_add(key) == is_clean(matrix, held + [matrix.keys[key]])

  only_bridge_is_safe(matrix, held, lookahead.ends, key)
}

proof fn two_keys_are_predicted(
  matrix: Matrix,
  held: [Crossing],
  lookahead: Lookahead,
  first: Size,
  key: Size,
) {
  require first < matrix.keys.size, key < matrix.keys.size, first != key
  require describes(lookahead.ends, matrix, held), matrix.has_all(held)
  require not held.has(matrix.keys[first]), not held.has(matrix.keys[key])
  require is_clean(matrix, held), is_clean(matrix, held + [matrix.keys[first]])
  claim lookahead.can_add_after(first, key)
    == is_clean(matrix, held + [matrix.keys[first]] + [matrix.keys[key]])

  ends = lookahead.ends
  (a, b) = ends[first]
  (c, d) = ends[key]
  merged = after_merging(ends, a, b)

  // Holding the first key merges its two nets, so the rule for one key applies to the second.
  holding_merges(matrix, held, ends, first)
  only_bridge_is_safe(matrix, held + [matrix.keys[first]], merged, key)
  only_bridge_counts_once(merged, key)
  if d == a or d == b {
    merging_adds_counts(ends, a, b, d, c)
    counts_are_symmetric(merged, a, c)
  } else {
    merging_adds_counts(ends, a, b, c, d)
  }
}

proof fn bridges_predict(matrix: Matrix, held: [Crossing], nets: Nets, lookahead: Lookahead) {
  require matrix.has_all(held), is_clean(matrix, held), nets.describe(matrix, held)
  require lookahead.ends.size == matrix.keys.size
  require every at, key in matrix.keys {
    lookahead.ends[at] == (nets.of_row[key.row], nets.of_column[key.column])
  }

  claim lookahead.predicts(matrix, held)

  prove describes(lookahead.ends, matrix, held)
  prove every i, first in matrix.keys {
    if not held.has(first) { lookahead.can_add(i) == is_clean(matrix, held + [first]) }
  } by {
    one_key_is_predicted(matrix, held, lookahead, i)
  }

  prove every i, first in matrix.keys {
    every j, second in matrix.keys {
      if not held.has(first)
          and is_clean(matrix, held + [first])
          and j != i
          and not held.has(second) {
        lookahead.can_add_after(i, j) == is_clean(matrix, held + [first] + [second])
      }
    }
  } by {
    two_keys_are_predicted(matrix, held, lookahead, i, j)
  }
}
