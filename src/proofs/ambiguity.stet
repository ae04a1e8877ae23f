part of ambiguity

pub proof fn connects_is_an_equivalence(held: [Crossing]) {
  claim every a: Wire { connects(held, a, a) }
  claim every a: Wire {
    every b: Wire { connects(held, a, b) == connects(held, b, a) }
  }

  claim every a: Wire {
    every b: Wire {
      every c: Wire {
        if connects(held, a, b) and connects(held, b, c) { connects(held, a, c) }
      }
    }
  }

  if not held.is_empty() { connects_is_an_equivalence(held[..held.size - 1]) }
}

pub proof fn held_keys_read_pressed(held: [Crossing]) {
  claim every key in held { reads_pressed(held, key) }

  if not held.is_empty() {
    connects_is_an_equivalence(held[..held.size - 1])
    held_keys_read_pressed(held[..held.size - 1])
  }
}

// Whatever some keys connect is also connected by any combination that makes them read as pressed.
proof fn connections_carry_over(keys: [Crossing], held: [Crossing], a: Wire, b: Wire) {
  require every key in keys { reads_pressed(held, key) }
  claim if connects(keys, a, b) { connects(held, a, b) }

  connects_is_an_equivalence(held)
  if keys.last() is some(key) {
    others = keys[..keys.size - 1]
    connections_carry_over(others, held, a, b)
    connections_carry_over(others, held, a, :row(key.row))
    connections_carry_over(others, held, a, :column(key.column))
    connections_carry_over(others, held, :row(key.row), b)
    connections_carry_over(others, held, :column(key.column), b)
  }
}

proof fn more_keys_connect_more(fewer: [Crossing], more: [Crossing]) {
  require every key in fewer { more.has(key) }
  claim every a: Wire {
    every b: Wire {
      if connects(fewer, a, b) { connects(more, a, b) }
    }
  } by {
    held_keys_read_pressed(more)
    connections_carry_over(fewer, more, a, b)
  }
}

pub proof fn more_keys_press_more(fewer: [Crossing], more: [Crossing], key: Crossing) {
  require every each in fewer { more.has(each) }
  claim if reads_pressed(fewer, key) { reads_pressed(more, key) }

  more_keys_connect_more(fewer, more)
}

pub proof fn clean_has_no_phantom(matrix: Matrix, held: [Crossing], key: Crossing) {
  require is_clean(matrix, held), matrix.keys.has(key)
  claim reads_pressed(held, key) == held.has(key)

  held_keys_read_pressed(held)
}

spec fn masks_none(held: [Crossing]) -> Bool {
  every key in held { not is_bypassed(held, key) }
}

proof fn masking_after_one_more(held: [Crossing], key: Crossing) {
  require masks_none(held)
  claim if not reads_pressed(held, key) { masks_none(held + [key]) }

  if not reads_pressed(held, key) {
    held_keys_read_pressed(held)
    more_keys_press_more(released(held + [key], key), held, key)
    prove every other in held { not is_bypassed(held + [key], other) } by {
      prove released(held + [key], other) == released(held, other) + [key]
      more_keys_connect_more(released(held, other), held)
      connects_is_an_equivalence(held)
    }
  }
}

proof fn clean_means_no_mask_or_phantom(matrix: Matrix, held: [Crossing]) {
  require matrix.has_all(held)
  claim is_clean(matrix, held)
    == (masks_none(held)
      and every key in matrix.keys { held.has(key) or not reads_pressed(held, key) })
}

// Adding a key to a clean combination can only spoil it by a phantom.
pub proof fn clean_after_one_more(matrix: Matrix, held: [Crossing], key: Crossing) {
  require matrix.has_all(held), is_clean(matrix, held), matrix.keys.has(key), not held.has(key)
  claim is_clean(matrix, held + [key]) == every other in matrix.keys {
    other == key or held.has(other) or not reads_pressed(held + [key], other)
  }

  masking_after_one_more(held, key)
  clean_means_no_mask_or_phantom(matrix, held + [key])
}

pub proof fn ambiguous_after_one_more(matrix: Matrix, held: [Crossing], key: Crossing) {
  require not is_clean(matrix, held)
  claim not is_clean(matrix, held + [key])
}

// A wire with no held key on it is connected to no other.
pub proof fn idle_wire_is_alone(held: [Crossing], wire: Wire) {
  require every key in held { wire != :row(key.row) and wire != :column(key.column) }
  claim every other: Wire {
    connects(held, wire, other) == (other == wire)
      and connects(held, other, wire) == (other == wire)
  }

  if not held.is_empty() { idle_wire_is_alone(held[..held.size - 1], wire) }
}

pub proof fn pressed_key_is_touched(held: [Crossing], key: Crossing) {
  claim if reads_pressed(held, key) or is_bypassed(held, key) {
    (any each in held { each.row == key.row }) and any each in held { each.column == key.column }
  }

  if every each in held { each.row != key.row } { idle_wire_is_alone(held, :row(key.row)) }
  if every each in held { each.column != key.column } {
    idle_wire_is_alone(held, :column(key.column))
  }
}

pub proof fn clean_reads_as_held(matrix: Matrix, held: [Crossing]) {
  require is_clean(matrix, held)
  claim reads_as_held(matrix, held)

  held_keys_read_pressed(held)
}

proof fn two_keys_are_clean(matrix: Matrix, held: [Crossing]) {
  require held.size < 3
  claim every key in matrix.keys { not is_bypassed(held, key) } by {
    two_keys_press_no_other(released(held, key), key)
  }
}

proof fn two_keys_press_no_other(held: [Crossing], key: Crossing) {
  require held.size < 3, not held.has(key)
  claim not reads_pressed(held, key)
}
