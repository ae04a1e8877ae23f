// Searches for swaps of two keys that protect the listed combinations. It's greedy: it takes the
// best single swap, and looks again, until none helps.
part proofs/swaps

import ./keyboard { Combination, KeyId, Keyboard }
import ./layout { Layout }

// Two keys that trade places, and the layout that results.
pub data Swap { first: KeyId, second: KeyId, layout: Layout }

// Swaps are ranked by these fields, in order.
type Gain {
  essentials: Int = 0,  // how many essential shortcuts it fixes
  weight: i128 = 0,     // the weight that it fixes, less the weight that it breaks
  // Minus the weight of all the combinations that it moves a key of. A key that's used a lot, such
  // as Ctrl, is likely to be in shortcuts that aren't listed too, so it's better left alone.
  stability: i128 = 0,
}

Gain is Ordered

pub spec fn keeps_pins(keyboard: Keyboard, before: Layout, after: Layout) -> Bool {
  every key in keyboard.pinned { after.matrix.keys.get(key) == before.matrix.keys.get(key) }
}

// Whether a combination becomes ambiguous, or stops reading as just its own keys.
pub spec fn breaks(before: Layout, after: Layout, listed: Combination) -> Bool {
  (before.keeps_clean(listed) and not after.keeps_clean(listed))
    or (before.reads_right(listed) and not after.reads_right(listed))
}

pub spec fn keeps_essentials(keyboard: Keyboard, before: Layout, after: Layout) -> Bool {
  every listed in keyboard.combinations {
    if listed.kind is :essential { not breaks(before, after, listed) }
  }
}

pub spec fn clean_essentials(layout: Layout, listed: [Combination]) -> Int {
  listed.count(each => each.kind is :essential and layout.keeps_clean(each))
}

pub spec fn clean_weight(layout: Layout, listed: [Combination]) -> Int {
  listed.sum(each => if layout.keeps_clean(each) { each.weight } else { 0 })
}

pub spec fn improves(keyboard: Keyboard, before: Layout, after: Layout) -> Bool {
  listed = keyboard.combinations
  keeps_essentials(keyboard, before, after)
    and (clean_essentials(after, listed) > clean_essentials(before, listed)
      or clean_weight(after, listed) > clean_weight(before, listed))
}

pub spec fn Swap.is_good_after(self, keyboard: Keyboard, before: Layout) -> Bool {
  @layout.is_swap_of(before, @first, @second)
    and @layout.fits(keyboard)
    and @layout.is_within_reach(keyboard)
    and keeps_pins(keyboard, before, @layout)
    and improves(keyboard, before, @layout)
}

pub spec fn has_no_good_swap(keyboard: Keyboard, layout: Layout) -> Bool {
  every swap: Swap { not swap.is_good_after(keyboard, layout) }
}

pub spec fn Swap.moved_weight(self, listed: [Combination]) -> Int {
  listed.sum(each => if each.keys.has(@first) or each.keys.has(@second) { each.weight } else { 0 })
}

// Its keys, in the order of the given grid.
pub spec fn Swap.pair(self) -> (Int, Int) { (min(@first, @second), max(@first, @second)) }

pub spec fn Swap.merit(self, keyboard: Keyboard) -> (Int, Int, Int) {
  listed = keyboard.combinations
  (clean_essentials(@layout, listed), clean_weight(@layout, listed), -@moved_weight(listed))
}

pub spec fn Swap.is_no_worse_than(self, keyboard: Keyboard, other: Swap) -> Bool {
  @merit(keyboard) > other.merit(keyboard)
    or (@merit(keyboard) == other.merit(keyboard) and @pair() <= other.pair())
}

pub spec fn Swap.is_best_after(self, keyboard: Keyboard, before: Layout) -> Bool {
  every other: Swap {
    if other.is_good_after(keyboard, before) { @is_no_worse_than(keyboard, other) }
  }
}

// Returns swaps to make in order, starting from `start`.
pub fn suggest(keyboard: Keyboard, start: Layout, max_swaps: Size?) -> List<Swap> {
  proved require start.fits(keyboard), start.is_within_reach(keyboard)
  claim is_good_sequence(keyboard, start, result)
  claim every at, swap in result {
    swap.is_best_after(keyboard, layout_before(start, result, at))
  }

  claim terminates
  claim if max_swaps is some(limit) { result.size <= limit }
  claim result.size == max_swaps
    or has_no_good_swap(keyboard, layout_before(start, result, result.size))

  // Wherever the developer stops, no pinned key has moved and no essential shortcut has broken.
  claim every swap in result {
    keeps_pins(keyboard, start, swap.layout) and keeps_essentials(keyboard, start, swap.layout)
  }

  // Nor has one that an earlier swap fixed.
  claim every at, swap in result {
    every earlier in result[..at] { keeps_essentials(keyboard, earlier.layout, swap.layout) }
  }

  // And every key is within its reach.
  claim every swap in result { swap.layout.is_within_reach(keyboard) }

  var swaps = List<Swap>(), layout = start
  while swaps.size != max_swaps {
    invariant layout == layout_before(start, swaps, swaps.size), layout.fits(keyboard)
    invariant layout.is_within_reach(keyboard)
    invariant every earlier in swaps { keeps_essentials(keyboard, earlier.layout, layout) }
    decreases (essentials_to_gain(keyboard, layout), weight_to_gain(keyboard, layout))

    swap = best_swap(keyboard, layout) else break
    layout = swap.layout
    swaps.push(swap)
  }

  swaps
}

pub spec fn layout_before(start: Layout, swaps: [Swap], at: Int) -> Layout {
  swaps.get(at - 1)?.layout else start
}

pub spec fn is_good_sequence(keyboard: Keyboard, start: Layout, swaps: [Swap]) -> Bool {
  every at, swap in swaps {
    swap.is_good_after(keyboard, layout_before(start, swaps, at))
  }
}

fn best_swap(keyboard: Keyboard, before: Layout) -> Swap? {
  proved require before.fits(keyboard), before.is_within_reach(keyboard)
  claim if result is some(swap) { swap.is_good_after(keyboard, before) }
  claim if result is some(swap) { swap.is_best_after(keyboard, before) }
  claim if result is none { has_no_good_swap(keyboard, before) }

  was_troubled = keyboard.combinations.map(listed => before.troubles(listed))
  var best: Swap? = none, best_gain = Gain {}
  for first in 0..keyboard.names.size {
    invariant is_best_until(keyboard, before, best, best_gain, (first, first))

    for second in first + 1..keyboard.names.size {
      invariant is_best_until(keyboard, before, best, best_gain, (first, second))

      if not keyboard.can_place(first, before.matrix.keys[second]) { continue }
      if not keyboard.can_place(second, before.matrix.keys[first]) { continue }
      swap = Swap { first, second, layout: before.swapped(first, second) }
      proof reversed_swap_is_alike(keyboard, before, swap)
      gain = gain_of(keyboard, swap, before, was_troubled) else continue
      if gain > best_gain {
        best = swap
        best_gain = gain
      }
    }
  }

  best
}

// Returns none if the swap breaks an essential shortcut.
fn gain_of(keyboard: Keyboard, swap: Swap, before: Layout, was_troubled: [Bool]) -> Gain? {
  proved require before.fits(keyboard)
  proved require swap.layout.fits(keyboard), swap.layout.is_swap_of(before, swap.first, swap.second)
  proved require was_troubled == keyboard.combinations.map(listed => not before.keeps_clean(listed))
  claim (result is not none) == keeps_essentials(keyboard, before, swap.layout)
  claim if result is some(gain) { gain.measures(before, swap, keyboard.combinations) }

  var gain = Gain {}
  for at, listed in keyboard.combinations {
    invariant every done in keyboard.combinations[..at] {
      if done.kind is :essential { not breaks(before, swap.layout, done) }
    }

    if not listed.keys.has(swap.first) and not listed.keys.has(swap.second) {
      prove listed.keys.map(key => swap.layout.matrix.keys[key])
        == listed.keys.map(key => before.matrix.keys[key])
      continue
    }

    gain.stability -= listed.weight
    is_troubled = swap.layout.troubles(listed)
    if listed.kind is :essential and is_troubled {
      if not was_troubled[at] { return none }

      // If its keys only mask each other, it's troubled but still reads right.
      had_phantom = before.shows_phantom(listed)
      if not had_phantom and swap.layout.shows_phantom(listed) { return none }
    }

    if is_troubled and not was_troubled[at] {
      gain.weight -= listed.weight
    } else if was_troubled[at] and not is_troubled {
      if listed.kind is :essential { gain.essentials += 1 }
      gain.weight += listed.weight
    }
  }

  gain
}
