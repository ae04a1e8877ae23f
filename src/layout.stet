// Where each key is, and how much trouble that gives the listed combinations.
import ./ambiguity { has_phantom, is_ambiguous, is_clean, reads_as_held }
import ./keyboard { Combination, KeyId, Keyboard }
import ./matrix { Crossing, are_distinct }
import ./reach { are_within }

// The crossing of each key, by its KeyId.
pub type Layout { pub readonly crossings: List<Crossing> }
  claim are_distinct(@crossings)

// Whether every key is on one of the crossings that had a key to begin with.
pub spec fn Layout.fits(self, keyboard: Keyboard) -> Bool {
  @crossings.size == keyboard.names.size and keyboard.matrix.has_all(@crossings)
}

pub spec fn Layout.is_within_reach(self, keyboard: Keyboard) -> Bool {
  are_within(keyboard.reaches, @crossings)
}

pub spec fn Layout.keeps_clean(self, keyboard: Keyboard, combination: Combination) -> Bool {
  combination.is_among(@crossings.size)
    and is_clean(keyboard.matrix, combination.keys.map(key => @crossings[key]))
}

pub spec fn Layout.reads_right(self, keyboard: Keyboard, combination: Combination) -> Bool {
  combination.is_among(@crossings.size)
    and reads_as_held(keyboard.matrix, combination.keys.map(key => @crossings[key]))
}

// Returns the layout that the developer gave.
pub fn Layout.new(keyboard: Keyboard) -> Layout {
  claim result.fits(keyboard), result.crossings == keyboard.matrix.keys
  claim result.is_within_reach(keyboard)

  Layout { crossings: keyboard.matrix.keys }
}

pub spec fn Layout.is_swap_of(self, before: Layout, first: KeyId, second: KeyId) -> Bool {
  was = before.crossings
  first < was.size
    and second < was.size
    and @crossings == was.with_item_at(first, was[second]).with_item_at(second, was[first])
}

pub fn Layout.swapped(self, first: KeyId, second: KeyId) -> Layout {
  claim result.is_swap_of(self, first, second)

  var crossings = @crossings
  crossings.swap(first, second)
  Layout { crossings }
}

pub fn Layout.key_at(self, crossing: Crossing) -> KeyId? { @crossings.find(crossing) }

pub fn Layout.held(self, combination: Combination) -> List<Crossing> {
  // The report's claims call this too, so a slip here would change them along with the report.
  claim result.size == combination.keys.size
  claim every at, key in combination.keys { @crossings.get(key) == result[at] }

  combination.keys.map(key => @crossings[key])
}

pub fn Layout.troubles(self, keyboard: Keyboard, combination: Combination) -> Bool {
  proved require @fits(keyboard), combination.is_among(keyboard.names.size)
  claim result == not @keeps_clean(keyboard, combination)
  claim result or @reads_right(keyboard, combination)

  is_ambiguous(keyboard.matrix, @held(combination))
}

pub fn Layout.shows_phantom(self, keyboard: Keyboard, combination: Combination) -> Bool {
  proved require @fits(keyboard), combination.is_among(keyboard.names.size)
  claim result == not @reads_right(keyboard, combination)

  has_phantom(keyboard.matrix, @held(combination))
}

pub spec fn matters_more(a: Combination, b: Combination) -> Bool {
  if (a.kind is :essential) == (b.kind is :essential) {
    a.weight > b.weight
  } else {
    a.kind is :essential
  }
}

pub spec fn ranked(listed: [Combination]) -> [Combination] {
  opaque

  claim result.sorted(matters_more), keeps_ties(result, listed, matters_more)

  listed.sorted_by(each => (each.kind is not :essential, -each.weight))
}

pub spec fn Layout.ranked_troubles(self, keyboard: Keyboard) -> [Combination] {
  ranked(keyboard.combinations.filter(listed => not @keeps_clean(keyboard, listed)))
}

// Returns the ambiguous combinations, with the essential ones first and then the heaviest.
pub fn Layout.troubled(self, keyboard: Keyboard) -> List<Combination> {
  proved require @fits(keyboard)
  claim every found in result { keyboard.combinations.has(found) }
  claim every listed in keyboard.combinations {
    result.has(listed) == not @keeps_clean(keyboard, listed)
  }

  // A repeated listing counts each time, and those that tie stay in the order they were listed.
  spec ambiguous = keyboard.combinations.filter(listed => not @keeps_clean(keyboard, listed))
  claim is_permutation(result, ambiguous)
  claim result.sorted(matters_more), keeps_ties(result, ambiguous, matters_more)
  claim result == @ranked_troubles(keyboard) by {
    stable_sorts_agree(result, ranked(ambiguous), ambiguous, matters_more)
  }

  keyboard.combinations
    .filter(combination => @troubles(keyboard, combination))
    .sorted_by(combination => (combination.kind is not :essential, -combination.weight))
}
