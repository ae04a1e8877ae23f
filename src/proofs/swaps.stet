part of swaps

spec fn Gain.measures(self, before: Layout, step: Step, listed: [Combination]) -> Bool {
  after = step.layout
  @essentials == essentials_fixed(before, after, listed)
    and @weight == clean_weight(after, listed) - clean_weight(before, listed)
    and @stability == -step.moved_weight(listed)
    and @stability <= 0
}

spec fn are_essential_fixes(
  fixed: Set<List<KeyId>>,
  before: Layout,
  after: Layout,
  listed: [Combination],
) -> Bool {
  every keys: List<KeyId> {
    fixed.has(keys) == any each in listed {
      is_essential_fix(before, after, each) and each.keys.sorted() == keys
    }
  }
}

proof fn sorting_finds_repeats(keys: List<KeyId>) {
  claim every other: List<KeyId> {
    (other.sorted() == keys.sorted()) == is_permutation(other, keys)
  }
}

spec fn are_intact_essentials(found: [Combination], among: [Combination], layout: Layout) -> Bool {
  every listed: Combination {
    found.has(listed)
      == (among.has(listed) and listed.kind is :essential and layout.reads_right(listed))
  }
}

proof fn only_intact_break(
  before: Layout,
  after: Layout,
  intact: [Combination],
  among: [Combination],
) {
  require are_intact_essentials(intact, among, before)
  claim breaks_no_essential(before, after, among)
    == not any listed in intact { breaks(before, after, listed) }

  prove every listed in among {
    if before.keeps_clean(listed) { before.reads_right(listed) }
  } by {
    if before.keeps_clean(listed) {
      ambiguity.clean_reads_as_held(before.matrix, listed.keys.map(key => before.matrix.keys[key]))
    }
  }
}

spec fn are_troubled_essentials(found: [Combination], keyboard: Keyboard, layout: Layout) -> Bool {
  every listed: Combination {
    found.has(listed)
      == ((keyboard.weighed.has(listed) or keyboard.light.has(listed))
        and listed.kind is :essential
        and not layout.keeps_clean(listed))
  }
}

proof fn only_troubled_get_phantoms(
  keyboard: Keyboard,
  before: Layout,
  after: Layout,
  at_risk: [Combination],
) {
  require are_troubled_essentials(at_risk, keyboard, before)
  require keeps_essentials(keyboard, before, after)
  claim adds_no_phantom(before, after, at_risk)
    == (adds_no_phantom(before, after, keyboard.weighed)
      and adds_no_phantom(before, after, keyboard.light))

  prove every listed: Combination {
    every key: KeyId {
      if after.is_phantom(listed, key) { not after.keeps_clean(listed) }
    }
  }
}

spec fn Round.is_possible(self, change: Change) -> Bool {
  key_count = @before.matrix.keys.size
  match change {
    :swap(first, second) => first < second < key_count
    :move(key, to) => key < key_count and @before.matrix.is_empty_at(to)
  }
}

// Whether the change makes a good step, and `found` has that step and its gain, but for the
// triples.
spec fn Round.is_allowed_as(self, change: Change, found: Candidate) -> Bool {
  found.step.change == change
    and found.step.is_good_after(@keyboard, @before, may_move: true)
    and found.gain.measures(@before, found.step, @keyboard.weighed)
    and found.gain.triples == 0
}

// Whether the change makes no good step that gains more than `limit`.
spec fn Round.gains_at_most(self, change: Change, limit: Gain) -> Bool {
  weight_before = clean_weight(@before, @keyboard.weighed)
  every step: Step {
    if step.change.order() == change.order()
        and step.is_good_after(@keyboard, @before, may_move: true) {
      step.merit(@keyboard, @before)
        <= (limit.essentials, weight_before + limit.weight, limit.stability, limit.triples)
    }
  }
}

// Whether `best` is the best of the good steps whose order is before `next`.
spec fn Round.is_best_until(
  self,
  best: Candidate?,
  may_move: Bool,
  next: (Int, Int, Int, Int),
) -> Bool {
  is_measured = if best is some(found) {
    found.step.is_good_after(@keyboard, @before, may_move)
      and found.step.change.order() < next
      and found.gain.measures(@before, found.step, @keyboard.weighed)
      and found.gain.triples == found.step.triples_saved(@before)
  } else {
    true
  }

  is_measured and every other: Step {
    if other.is_good_after(@keyboard, @before, may_move) and other.change.order() < next {
      best is some(found) and found.step.is_no_worse_than(@keyboard, @before, other)
    }
  }
}

// The search only tries each pair of keys one way round.
proof fn same_order_is_alike(keyboard: Keyboard, before: Layout, tried: Step) {
  require tried.follows(before)
  claim every other: Step {
    if other.follows(before) and other.change.order() == tried.change.order() {
      other.layout == tried.layout
        and other.merit(keyboard, before) == tried.merit(keyboard, before)
    }
  }
}

proof fn other_swap_changes_nothing(
  before: Layout,
  after: Layout,
  first: KeyId,
  second: KeyId,
  listed: Combination,
) {
  require after.is_swap_of(before, first, second), listed.is_among(before.matrix.keys.size)
  require not listed.keys.has(first), not listed.keys.has(second)
  claim after.keeps_clean(listed) == before.keeps_clean(listed)
  claim after.reads_right(listed) == before.reads_right(listed)

  prove listed.keys.map(key => after.matrix.keys[key])
    == listed.keys.map(key => before.matrix.keys[key])
}

proof fn distant_move_changes_nothing(
  before: Layout,
  after: Layout,
  key: KeyId,
  to: Crossing,
  listed: Combination,
) {
  require after.is_move_of(before, key, to)
  require listed.is_among(before.matrix.keys.size), not listed.keys.has(key)
  require not before.touches_both_wires(listed, before.matrix.keys[key])
  require not before.touches_both_wires(listed, to)
  claim after.keeps_clean(listed) == before.keeps_clean(listed)
  claim after.reads_right(listed) == before.reads_right(listed)

  held = listed.keys.map(each => before.matrix.keys[each])
  prove listed.keys.map(each => after.matrix.keys[each]) == held
  ambiguity.pressed_key_is_touched(held, before.matrix.keys[key])
  ambiguity.pressed_key_is_touched(held, to)
}

// Each step lowers this, or else leaves it and lowers the next, so the search ends.
spec fn essentials_to_gain(layout: Layout, listed: [Combination]) -> Int {
  claim result >= 0

  listed.count(each => each.kind is :essential and not layout.keeps_clean(each))
}

spec fn weight_to_gain(layout: Layout, listed: [Combination]) -> Int {
  claim result >= 0

  listed.sum(each => each.weight) - clean_weight(layout, listed)
}

proof fn a_fix_leaves_fewer_to_gain(before: Layout, after: Layout, listed: [Combination]) {
  require breaks_no_essential(before, after, listed)
  claim essentials_to_gain(after, listed) <= essentials_to_gain(before, listed)
  claim (essentials_to_gain(after, listed) < essentials_to_gain(before, listed))
    == (essentials_fixed(before, after, listed) > 0)
}
