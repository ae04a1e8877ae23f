// Where each key is, and how much trouble that gives the listed combinations.
import ./ambiguity { has_phantom, is_ambiguous, is_clean, reads_as_held }
import ./keyboard { Combination, KeyId, Keyboard }
import ./matrix { Crossing, Matrix, are_distinct, reads_pressed }
import ./nets { Nets }
import ./reach { are_within }

// The grid as it stands. `matrix.keys` has the crossing of each key, by its KeyId.
pub type Layout { pub readonly matrix: Matrix }

// Whether it has all of the keyboard's keys, on the same wires.
pub spec fn Layout.fits(self, keyboard: Keyboard) -> Bool {
  @matrix.keys.size == keyboard.names.size and @matrix.has_wires_of(keyboard.matrix)
}

pub spec fn Layout.is_within_reach(self, keyboard: Keyboard) -> Bool {
  are_within(keyboard.reaches, @matrix.keys)
}

pub spec fn Layout.keeps_clean(self, combination: Combination) -> Bool {
  combination.is_among(@matrix.keys.size)
    and is_clean(@matrix, combination.keys.map(key => @matrix.keys[key]))
}

pub spec fn Layout.reads_right(self, combination: Combination) -> Bool {
  combination.is_among(@matrix.keys.size)
    and reads_as_held(@matrix, combination.keys.map(key => @matrix.keys[key]))
}

// Whether the key reads as pressed, wherever it is now, though the combination doesn't hold it.
pub spec fn Layout.is_phantom(self, combination: Combination, key: KeyId) -> Bool {
  combination.is_among(@matrix.keys.size)
    and key < @matrix.keys.size
    and not combination.keys.has(key)
    and reads_pressed(combination.keys.map(each => @matrix.keys[each]), @matrix.keys[key])
}

pub spec fn Layout.is_new_phantom(
  self,
  before: Layout,
  combination: Combination,
  key: KeyId,
) -> Bool {
  @is_phantom(combination, key) and not before.is_phantom(combination, key)
}

// Returns the layout that the developer gave.
pub fn Layout.new(keyboard: Keyboard) -> Layout {
  claim result.fits(keyboard), result.matrix == keyboard.matrix
  claim result.is_within_reach(keyboard)

  Layout { matrix: keyboard.matrix }
}

pub spec fn Layout.is_swap_of(self, before: Layout, first: KeyId, second: KeyId) -> Bool {
  was = before.matrix.keys
  first < was.size
    and second < was.size
    and @matrix.has_wires_of(before.matrix)
    and @matrix.keys == was.with_item_at(first, was[second]).with_item_at(second, was[first])
}

pub fn Layout.swapped(self, first: KeyId, second: KeyId) -> Layout {
  claim result.is_swap_of(self, first, second)
  claim is_permutation(result.matrix.keys, @matrix.keys)

  var matrix = @matrix
  matrix.swap_keys(first, second)
  Layout { matrix }
}

pub spec fn Layout.is_move_of(self, before: Layout, key: KeyId, to: Crossing) -> Bool {
  key < before.matrix.keys.size
    and before.matrix.is_empty_at(to)
    and @matrix.has_wires_of(before.matrix)
    and @matrix.keys == before.matrix.keys.with_item_at(key, to)
}

pub fn Layout.moved(self, key: KeyId, to: Crossing) -> Layout {
  proved require @matrix.is_empty_at(to)
  claim result.is_move_of(self, key, to)

  // The crossing that it leaves is empty, so that can't be a phantom, and isn't counted.
  claim result.matrix.is_empty_at(@matrix.keys[key])

  var matrix = @matrix
  matrix.move_key(key, to)
  Layout { matrix }
}

pub fn Layout.key_at(self, crossing: Crossing) -> KeyId? { @matrix.keys.find(crossing) }

pub fn Layout.held(self, combination: Combination) -> List<Crossing> {
  // The report's claims call this too, so a slip here would change them along with the report.
  claim result.size == combination.keys.size
  claim every at, key in combination.keys { @matrix.keys.get(key) == result[at] }

  combination.keys.map(key => @matrix.keys[key])
}

// Whether the combination has a key on the crossing's row, and one on its column.
pub fn Layout.touches_both_wires(self, combination: Combination, crossing: Crossing) -> Bool {
  proved require combination.is_among(@matrix.keys.size)

  combination.keys.any(key => @matrix.keys[key].row == crossing.row)
    and combination.keys.any(key => @matrix.keys[key].column == crossing.column)
}

pub fn Layout.is_troubled(self, combination: Combination) -> Bool {
  proved require combination.is_among(@matrix.keys.size)
  claim result == not @keeps_clean(combination)
  claim result or @reads_right(combination)

  is_ambiguous(@matrix, @held(combination))
}

pub fn Layout.shows_phantom(self, combination: Combination) -> Bool {
  proved require combination.is_among(@matrix.keys.size)
  claim result == not @reads_right(combination)

  has_phantom(@matrix, @held(combination))
}

spec fn Layout.place(self, key: KeyId) -> (Int, Int) {
  crossing = @matrix.keys.get(key) else return (-1, -1)
  (crossing.row, crossing.column)
}

// What `new_phantoms` has to return: the new phantoms, by row and then column.
pub spec fn Layout.new_phantoms_spec(self, before: Layout, combination: Combination) -> [KeyId] {
  opaque

  claim every key: KeyId { result.has(key) == @is_new_phantom(before, combination, key) }
  claim result.strictly_sorted((a, b) => @place(a) < @place(b))

  keys = List.filled_by(@matrix.keys.size, key => KeyId(key))
  found = keys.filter(key => @is_new_phantom(before, combination, key))
  prove are_distinct(found)
  ordered = found.sorted_by(key => @place(key))
  prove are_distinct(ordered)
  prove every key in ordered { key < @matrix.keys.size }
  prove ordered.sorted((a, b) => @place(a) < @place(b))
  ordered
}

pub fn Layout.new_phantoms(self, before: Layout, combination: Combination) -> List<KeyId> {
  proved require combination.is_among(@matrix.keys.size)
  proved require before.matrix.keys.size == @matrix.keys.size
  claim every key: KeyId { result.has(key) == @is_new_phantom(before, combination, key) }
  claim result.strictly_sorted((a, b) => @place(a) < @place(b))
  claim result == @new_phantoms_spec(before, combination) by {
    same_members_sorted(
      result,
      @new_phantoms_spec(before, combination),
      (a, b) => @place(a) < @place(b),
    )
  }

  nets = Nets(@matrix, @held(combination))
  old_nets = Nets(before.matrix, before.held(combination))
  var found = List<KeyId>()
  for key, crossing in @matrix.keys {
    invariant are_distinct(found)
    invariant every done: KeyId {
      found.has(done) == (done < key and @is_new_phantom(before, combination, done))
    }

    if not nets.reads_pressed(crossing) or combination.keys.has(key) { continue }
    if not old_nets.reads_pressed(before.matrix.keys[key]) { found.push(key) }
  }

  found.sorted_by(key => (@matrix.keys[key].row, @matrix.keys[key].column))
}

pub spec fn matters_more(a: Combination, b: Combination) -> Bool {
  if (a.kind is :essential) == (b.kind is :essential) {
    a.weight > b.weight
  } else {
    a.kind is :essential
  }
}

pub spec fn ranked(listed: [Combination]) -> [Combination] {
  opaque

  claim result.sorted(matters_more), keeps_ties(result, listed, matters_more)

  listed.sorted_by(each => (each.kind is not :essential, -each.weight))
}

// What `troubled_listings` has to return.
pub spec fn Layout.troubled_listings_spec(self, keyboard: Keyboard) -> [Combination] {
  ranked(keyboard.weighed.filter(listed => not @keeps_clean(listed)))
}

// Returns the ambiguous combinations, with the essential ones first and then the heaviest.
pub fn Layout.troubled_listings(self, keyboard: Keyboard) -> List<Combination> {
  proved require @fits(keyboard)
  claim every found in result { keyboard.weighed.has(found) }
  claim every listed in keyboard.weighed { result.has(listed) == not @keeps_clean(listed) }

  // A repeated listing counts each time, and those that tie stay in the order they were listed.
  spec ambiguous = keyboard.weighed.filter(listed => not @keeps_clean(listed))
  claim is_permutation(result, ambiguous)
  claim result.sorted(matters_more), keeps_ties(result, ambiguous, matters_more)
  claim result == @troubled_listings_spec(keyboard) by {
    stable_sorts_agree(result, ranked(ambiguous), ambiguous, matters_more)
  }

  keyboard.weighed
    .filter(combination => @is_troubled(combination))
    .sorted_by(combination => (combination.kind is not :essential, -combination.weight))
}
