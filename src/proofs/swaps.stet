part of swaps

spec fn Gain.measures(self, before: Layout, swap: Swap, listed: [Combination]) -> Bool {
  after = swap.layout
  @essentials == clean_essentials(after, listed) - clean_essentials(before, listed)
    and @weight == clean_weight(after, listed) - clean_weight(before, listed)
    and @stability == -swap.moved_weight(listed)
    and @essentials >= 0
    and @stability <= 0
}

// Whether `best` is the best of the good swaps that the search tries before the pair `next`.
spec fn is_best_until(
  keyboard: Keyboard,
  before: Layout,
  best: Swap?,
  gain: Gain,
  next: (Int, Int),
) -> Bool {
  is_measured = match best {
    some(found) => found.is_good_after(keyboard, before)
      and found.pair() < next
      and gain.measures(before, found, keyboard.combinations)
    none => gain == Gain {}
  }

  is_measured and every other: Swap {
    if other.is_good_after(keyboard, before) and other.pair() < next {
      best is some(found) and found.is_no_worse_than(keyboard, other)
    }
  }
}

// The search only tries each pair of keys one way round.
proof fn reversed_swap_is_alike(keyboard: Keyboard, before: Layout, tried: Swap) {
  require tried.layout.is_swap_of(before, tried.first, tried.second)
  claim every other: Swap {
    if other.is_good_after(keyboard, before) and other.pair() == tried.pair() {
      other.layout == tried.layout and other.merit(keyboard) == tried.merit(keyboard)
    }
  }
}

// Each swap lowers this, or else leaves it and lowers the next, so the search ends.
spec fn essentials_to_gain(keyboard: Keyboard, layout: Layout) -> Int {
  claim result >= 0

  listed = keyboard.combinations
  listed.count(each => each.kind is :essential) - clean_essentials(layout, listed)
}

spec fn weight_to_gain(keyboard: Keyboard, layout: Layout) -> Int {
  claim result >= 0

  listed = keyboard.combinations
  listed.sum(each => each.weight) - clean_weight(layout, listed)
}
