// What a step is, when it's allowed and which one is best, for the search's claims. It shares no
// code with the search.
import ./census
import ./keyboard { Combination, KeyId, Keyboard }
import ./layout { Layout }
import ./matrix { Crossing, Matrix }

// Two keys trade places, or one goes to an empty crossing.
pub type Change = swap(first: KeyId, second: KeyId) | move(key: KeyId, to: Crossing)

// A change, and the layout that results.
pub data Step { change: Change, layout: Layout }

pub spec fn keeps_pins(keyboard: Keyboard, before: Layout, after: Layout) -> Bool {
  every key in keyboard.pinned { after.matrix.keys.get(key) == before.matrix.keys.get(key) }
}

// Whether a combination becomes ambiguous, or stops reading as just its own keys.
pub spec fn breaks(before: Layout, after: Layout, listed: Combination) -> Bool {
  (before.keeps_clean(listed) and not after.keeps_clean(listed))
    or (before.reads_right(listed) and not after.reads_right(listed))
}

pub spec fn breaks_no_essential(before: Layout, after: Layout, listed: [Combination]) -> Bool {
  every each in listed {
    if each.kind is :essential { not breaks(before, after, each) }
  }
}

// No step is made for the sake of a light essential shortcut, but none may break one either.
pub spec fn keeps_essentials(keyboard: Keyboard, before: Layout, after: Layout) -> Bool {
  breaks_no_essential(before, after, keyboard.weighed)
    and breaks_no_essential(before, after, keyboard.light)
}

pub spec fn is_essential_fix(before: Layout, after: Layout, listed: Combination) -> Bool {
  listed.kind is :essential and not before.keeps_clean(listed) and after.keeps_clean(listed)
}

// The same keys count once, in whatever order they're listed.
pub spec fn essentials_fixed(before: Layout, after: Layout, listed: [Combination]) -> Int {
  claim result >= 0, (result > 0) == any each in listed { is_essential_fix(before, after, each) }

  last = listed.last() else return 0
  earlier = listed[..listed.size - 1]
  is_repeat = any each in earlier {
    is_essential_fix(before, after, each) and is_permutation(each.keys, last.keys)
  }

  essentials_fixed(before, after, earlier)
    + if is_essential_fix(before, after, last) and not is_repeat { 1 } else { 0 }
}

// Whether no essential shortcut gets a phantom that it didn't have.
pub spec fn adds_no_phantom(before: Layout, after: Layout, listed: [Combination]) -> Bool {
  every each in listed {
    if each.kind is :essential {
      every key: KeyId { not after.is_new_phantom(before, each, key) }
    }
  }
}

// A new phantom, even in a light essential shortcut, is only worth the fix of one that isn't light.
pub spec fn justifies_phantoms(keyboard: Keyboard, before: Layout, after: Layout) -> Bool {
  essentials_fixed(before, after, keyboard.weighed) > 0
    or (adds_no_phantom(before, after, keyboard.weighed)
      and adds_no_phantom(before, after, keyboard.light))
}

// Whatever the cut-off, the same essential shortcuts are protected as without one.
pub proof fn cut_off_keeps_essentials(
  keyboard: Keyboard,
  listed: [Combination],
  min_weight: Int,
  before: Layout,
  after: Layout,
) {
  require keyboard.is_split_of(listed, min_weight)
  claim keeps_essentials(keyboard, before, after) == breaks_no_essential(before, after, listed)
}

pub spec fn clean_weight(layout: Layout, listed: [Combination]) -> Int {
  listed.sum(each => if layout.keeps_clean(each) { each.weight } else { 0 })
}

pub spec fn improves(keyboard: Keyboard, before: Layout, after: Layout) -> Bool {
  listed = keyboard.weighed
  keeps_essentials(keyboard, before, after)
    and (essentials_fixed(before, after, listed) > 0
      or clean_weight(after, listed) > clean_weight(before, listed))
}

pub spec fn Step.follows(self, before: Layout) -> Bool {
  match @change {
    :swap(first, second) => @layout.is_swap_of(before, first, second)
    :move(key, to) => @layout.is_move_of(before, key, to)
  }
}

// With `may_move: true`, it holds of a good step of either kind.
pub spec fn Step.is_good_after(self, keyboard: Keyboard, before: Layout, may_move: Bool) -> Bool {
  (may_move or @change is :swap(_, _))
    and @follows(before)
    and @layout.fits(keyboard)
    and @layout.is_within_reach(keyboard)
    and keeps_pins(keyboard, before, @layout)
    and improves(keyboard, before, @layout)
    and justifies_phantoms(keyboard, before, @layout)
}

pub spec fn has_no_good_step(keyboard: Keyboard, layout: Layout, may_move: Bool) -> Bool {
  every step: Step { not step.is_good_after(keyboard, layout, may_move) }
}

pub spec fn Step.moved_weight(self, listed: [Combination]) -> Int {
  listed.sum(each => if @moves_a_key_of(each) { each.weight } else { 0 })
}

pub spec fn Step.moves_a_key_of(self, listed: Combination) -> Bool {
  match @change {
    :swap(first, second) => listed.keys.has(first) or listed.keys.has(second)
    :move(key, _) => listed.keys.has(key)
  }
}

pub spec fn ambiguous_triples(matrix: Matrix) -> Int {
  census.binomial(matrix.keys.size, 3) - census.clean_count(matrix, [], 0, 3)
}

// A swap leaves keys on the same crossings, so it changes no count.
pub spec fn Step.triples_saved(self, before: Layout) -> Int {
  if @change is :swap(_, _) { return 0 }
  ambiguous_triples(before.matrix) - ambiguous_triples(@layout.matrix)
}

pub spec fn Step.merit(self, keyboard: Keyboard, before: Layout) -> (Int, Int, Int, Int) {
  listed = keyboard.weighed
  (
    essentials_fixed(before, @layout, listed),
    clean_weight(@layout, listed),
    -@moved_weight(listed),
    @triples_saved(before),
  )
}

// Of steps with equal merit, moves come first. Then they go by the order of their keys in the given
// grid, and then by where a move goes.
pub spec fn Change.order(self) -> (Int, Int, Int, Int) {
  match self {
    :move(key, to) => (0, key, to.row, to.column)
    :swap(first, second) => (1, min(first, second), max(first, second), 0)
  }
}

pub spec fn Step.is_no_worse_than(self, keyboard: Keyboard, before: Layout, other: Step) -> Bool {
  @merit(keyboard, before) > other.merit(keyboard, before)
    or (@merit(keyboard, before) == other.merit(keyboard, before)
      and @change.order() <= other.change.order())
}

pub spec fn Step.is_best_after(self, keyboard: Keyboard, before: Layout, may_move: Bool) -> Bool {
  every other: Step {
    if other.is_good_after(keyboard, before, may_move) {
      @is_no_worse_than(keyboard, before, other)
    }
  }
}

pub spec fn layout_before(start: Layout, steps: [Step], at: Int) -> Layout {
  steps.get(at - 1)?.layout else start
}

pub spec fn is_good_sequence(
  keyboard: Keyboard,
  start: Layout,
  steps: [Step],
  may_move: Bool,
) -> Bool {
  every at, step in steps {
    step.is_good_after(keyboard, layout_before(start, steps, at), may_move)
  }
}
