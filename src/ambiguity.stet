// A combination of held keys is ambiguous if another one reads the same, and otherwise clean.
part proofs/ambiguity

import ./matrix { Crossing, Matrix, Wire, are_distinct, connects, reads_pressed }
import ./nets { Nets }

pub spec fn released(held: [Crossing], key: Crossing) -> [Crossing] {
  held.filter(other => other != key)
}

// A bypassed key reads as pressed whether or not it is. It's a phantom if it isn't held, and masked
// if it is.
pub spec fn is_bypassed(held: [Crossing], key: Crossing) -> Bool {
  reads_pressed(released(held, key), key)
}

pub spec fn is_clean(matrix: Matrix, held: [Crossing]) -> Bool {
  every key in matrix.keys { not is_bypassed(held, key) }
}

// Whether just the held keys read as pressed. That's also true of an ambiguous combination, if all
// of its bypassed keys are masked.
pub spec fn reads_as_held(matrix: Matrix, held: [Crossing]) -> Bool {
  every key in matrix.keys { reads_pressed(held, key) == held.has(key) }
}

pub spec fn read_alike(matrix: Matrix, a: [Crossing], b: [Crossing]) -> Bool {
  every key in matrix.keys { reads_pressed(a, key) == reads_pressed(b, key) }
}

// A clean combination can't be mistaken for any other.
pub proof fn clean_reads_like_no_other(matrix: Matrix, held: [Crossing], other: [Crossing]) {
  require matrix.has_all(held), matrix.has_all(other)
  require is_clean(matrix, held), read_alike(matrix, held, other)
  claim every key in matrix.keys { held.has(key) == other.has(key) } by {
    prove every each in other { held.has(each) } by {
      held_keys_read_pressed(other)
      clean_has_no_phantom(matrix, held, each)
    }

    if not other.has(key) { more_keys_press_more(other, released(held, key), key) }
  }
}

// An ambiguous one can, since pressing or releasing its bypassed key makes no difference.
pub proof fn bypassed_key_changes_nothing(matrix: Matrix, held: [Crossing], key: Crossing) {
  require is_bypassed(held, key)
  claim read_alike(matrix, held, held + [key])
  claim read_alike(matrix, held, released(held, key))

  more_keys_press_more(released(held, key), held, key)
  held_keys_read_pressed(held)
  held_keys_read_pressed(released(held, key))
}

pub fn is_ambiguous(matrix: Matrix, held: [Crossing]) -> Bool {
  proved require matrix.has_all(held), are_distinct(held)
  claim result == not is_clean(matrix, held)
  claim result or reads_as_held(matrix, held) by { held_keys_read_pressed(held) }

  // A path around a key passes through at least three others.
  if held.size < 3 {
    proof two_keys_are_clean(matrix, held)
    return false
  }

  var nets = Nets(matrix, [])
  for at, key in held {
    invariant nets.describe(matrix, held[..at]), masks_none(held[..at])

    proof masking_after_one_more(held[..at], key)
    if nets.reads_pressed(key) {
      proof more_keys_press_more(held[..at], released(held, key), key)
      return true
    }

    nets.hold(key)
  }

  // No held key is masked, which leaves the phantoms.
  proof clean_means_no_mask_or_phantom(matrix, held)
  matrix.keys.any(key => nets.reads_pressed(key) and not held.has(key))
}

pub fn has_phantom(matrix: Matrix, held: [Crossing]) -> Bool {
  proved require matrix.has_all(held)
  claim result == not reads_as_held(matrix, held)

  proof held_keys_read_pressed(held)
  nets = Nets(matrix, held)
  matrix.keys.any(key => nets.reads_pressed(key) and not held.has(key))
}
