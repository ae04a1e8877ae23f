part of swaps

spec fn Gain.is_between(
  self,
  keyboard: Keyboard,
  before: Layout,
  after: Layout,
  listed: [Combination],
) -> Bool {
  @essentials
      == clean_essentials(keyboard, after, listed) - clean_essentials(keyboard, before, listed)
    and @weight == clean_weight(keyboard, after, listed) - clean_weight(keyboard, before, listed)
    and @essentials >= 0
    and @stability <= 0
}

// No pair of keys that the search tries before (first, second) makes a good swap.
spec fn is_ruled_out_until(keyboard: Keyboard, before: Layout, first: Int, second: Int) -> Bool {
  every swap: Swap {
    if swap.is_good_after(keyboard, before) {
      (min(swap.first, swap.second), max(swap.first, swap.second)) >= (first, second)
    }
  }
}

proof fn one_more_is_ruled_out(keyboard: Keyboard, before: Layout, tried: Swap) {
  require tried.first < tried.second, tried.layout.is_swap_of(before, tried.first, tried.second)
  claim if is_ruled_out_until(keyboard, before, tried.first, tried.second) {
    tried.is_good_after(keyboard, before)
      or is_ruled_out_until(keyboard, before, tried.first, tried.second + 1)
  }
}
