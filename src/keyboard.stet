// What the developer supplies: named keys on a matrix, and the combinations that matter.
import ./matrix { Crossing, Matrix, are_distinct }
import ./reach { Reach, allows, are_within }

// A key's index in `names`, which is also the index in the matrix of the crossing where it starts.
pub type KeyId = Size
pub type Weight = Int where it >= 1
pub type Kind = essential | shortcut | typing
pub data Combination { kind: Kind, weight: Weight, keys: List<KeyId> }

// How a grid shows a crossing with no key. It has two characters, so that every punctuation key can
// go by its own symbol.
pub const empty_crossing = "--"

pub type Keyboard {
  pub readonly matrix: Matrix,
  pub readonly names: List<Text> = [],
  pub readonly pinned: Set<KeyId> = Set(),
  pub readonly reaches: List<Reach> = [],
  pub readonly weighed: List<Combination> = [],  // the combinations that are reported and weighed
  pub readonly light: List<Combination> = [],    // those that were left out
  pub readonly min_weight: Weight = 1,           // the cut-off that left them out
}
  claim @names.size == @matrix.keys.size, are_distinct(@names)
  claim every combination in @weighed { combination.is_among(@names.size) }
  claim every combination in @light { combination.is_among(@names.size) }
  claim every combination in @light { combination.weight < @min_weight }
  claim are_within(@reaches, @matrix.keys)

pub spec fn Combination.is_among(self, key_count: Int) -> Bool {
  are_distinct(@keys) and every key in @keys { key < key_count }
}

pub fn Keyboard.new(row_count: Size, column_count: Size) -> Keyboard {
  Keyboard { matrix: Matrix(row_count, column_count) }
}

pub fn Keyboard.add_key(edit self, name: Str, crossing: Crossing) {
  proved require @find(name) is none, @matrix.is_empty_at(crossing), @reaches.is_empty()

  @matrix.add_key(crossing)
  @names.push(name)
}

pub fn Keyboard.find(self, name: Str) -> KeyId? { @names.find_where(each => each == name) }

pub fn Keyboard.pin(edit self, keys: [KeyId]) { @pinned.extend(keys) }

pub fn Keyboard.can_place(self, key: KeyId, crossing: Crossing) -> Bool {
  not @pinned.has(key) and allows(@reaches, key, crossing)
}

// They're set all at once, since a key may start within just one of its reaches.
pub fn Keyboard.set_reaches(edit self, take reaches: List<Reach>) {
  proved require are_within(reaches, @matrix.keys)

  @reaches = reaches
}

pub fn Keyboard.add_combination(edit self, take combination: Combination) {
  proved require combination.is_among(@names.size)

  @weighed.push(combination)
}

pub spec fn Keyboard.is_split_of(self, listed: [Combination], min_weight: Int) -> Bool {
  @weighed == listed.filter(each => each.weight >= min_weight)
    and @light == listed.filter(each => each.weight < min_weight)
    and (@light.is_empty() or @min_weight == min_weight)
}

pub fn Keyboard.leave_out_lighter_than(edit self, min_weight: Weight) {
  proved require @light.is_empty()
  spec given = old self
  claim @is_split_of(given.weighed, min_weight)
  claim @matrix == given.matrix, @names == given.names
  claim @pinned == given.pinned, @reaches == given.reaches

  // No listing is lost, and one that weighs enough is never left out.
  claim @weighed.size + @light.size == given.weighed.size
  claim every listed in given.weighed {
    if listed.weight >= min_weight { @weighed.has(listed) and not @light.has(listed) }
  }

  // The report is made from the keyboard, so with nothing light it's just as it was.
  claim if every listed in given.weighed { listed.weight >= min_weight } { identical(self, given) }

  light = @weighed.filter(listed => listed.weight < min_weight)
  if light.is_empty() { return }

  @weighed.retain(listed => listed.weight >= min_weight)
  @min_weight = min_weight
  @light = light
}
