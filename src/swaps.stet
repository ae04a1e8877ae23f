// Searches for swaps and moves of keys that protect the listed combinations. It's greedy: it takes
// the best single step, and looks again, until none helps.
part proofs/swaps

import ./ambiguity
import ./census
import ./keyboard { Combination, KeyId, Keyboard }
import ./layout { Layout }
import ./matrix { Crossing, are_distinct }
import ./step_rules {
  Change, Step, adds_no_phantom, breaks_no_essential, clean_weight, essentials_fixed,
  has_no_good_step, is_essential_fix, is_good_sequence, keeps_essentials, keeps_pins, layout_before,
}

// Returns steps to make in order, starting from `start`. They're all swaps, unless `may_move`.
pub fn suggest(keyboard: Keyboard, start: Layout, max_steps: Size?, may_move: Bool) -> List<Step> {
  proved require start.fits(keyboard), start.is_within_reach(keyboard)
  claim is_good_sequence(keyboard, start, result, may_move)
  claim every at, step in result {
    step.is_best_after(keyboard, layout_before(start, result, at), may_move)
  }

  claim terminates
  claim if max_steps is some(limit) { result.size <= limit }
  claim result.size == max_steps
    or has_no_good_step(keyboard, layout_before(start, result, result.size), may_move)

  // Wherever the developer stops, no pinned key has moved and no essential shortcut has broken.
  claim every step in result {
    keeps_pins(keyboard, start, step.layout) and keeps_essentials(keyboard, start, step.layout)
  }

  // Nor has one that an earlier step fixed.
  claim every at, step in result {
    every earlier in result[..at] { keeps_essentials(keyboard, earlier.layout, step.layout) }
  }

  // And every key is on a crossing of its own, within its reach.
  claim every step in result {
    step.layout.fits(keyboard)
      and are_distinct(step.layout.matrix.keys)
      and step.layout.is_within_reach(keyboard)
  }

  var steps = List<Step>(), layout = start
  while steps.size != max_steps {
    invariant layout == layout_before(start, steps, steps.size), layout.fits(keyboard)
    invariant every earlier in steps { keeps_essentials(keyboard, earlier.layout, layout) }
    decreases (
      essentials_to_gain(layout, keyboard.combinations),
      weight_to_gain(layout, keyboard.combinations),
    )

    step = best_step(keyboard, layout, may_move) else break
    proof a_fix_leaves_fewer_to_gain(layout, step.layout, keyboard.combinations)
    layout = step.layout
    steps.push(step)
  }

  steps
}

// Steps are ranked by these fields, in order.
type Gain {
  essentials: Int = 0,  // how many different essential shortcuts it fixes
  weight: i128 = 0,     // the weight that it fixes, less the weight that it breaks
  // Minus the weight of all the combinations that it moves a key of. A key that's used a lot, such
  // as Ctrl, is likely to be in shortcuts that aren't listed too, so it's better left alone.
  stability: i128 = 0,
  triples: Int = 0,  // how many fewer three-key combinations are ambiguous, on the whole grid
}

Gain is Ordered

// The best step so far. Steps are tried in their `order`, so a later one has to gain more.
type Best { step: Step? = none, gain: Gain = Gain {} }

fn best_step(keyboard: Keyboard, before: Layout, may_move: Bool) -> Step? {
  proved require before.fits(keyboard), before.is_within_reach(keyboard)
  claim if result is some(step) { step.is_good_after(keyboard, before, may_move) }
  claim if result is some(step) { step.is_best_after(keyboard, before, may_move) }
  claim if result is none { has_no_good_step(keyboard, before, may_move) }

  was_troubled = keyboard.combinations.map(listed => before.troubles(listed))
  at_risk = troubled_essentials(keyboard, before)
  var best = if may_move { best_move(keyboard, before, was_troubled, at_risk) } else { Best {} }
  for first in 0..keyboard.names.size {
    invariant best.is_best_until(keyboard, before, may_move, (1, first, first, 0))

    for second in first + 1..keyboard.names.size {
      invariant best.is_best_until(keyboard, before, may_move, (1, first, second, 0))

      if not keyboard.can_place(first, before.matrix.keys[second]) { continue }
      if not keyboard.can_place(second, before.matrix.keys[first]) { continue }
      step = Step { change: :swap(first, second), layout: before.swapped(first, second) }
      proof same_order_is_alike(keyboard, before, step)
      gain = gain_of(keyboard, step, before, was_troubled) else continue
      if gain <= best.gain or not keeps_light_essentials(keyboard, before, step.layout) { continue }
      if gain.essentials == 0 and adds_phantom(keyboard, before, step.layout, at_risk) { continue }
      best = Best { step, gain }
    }
  }

  best.step
}

fn best_move(
  keyboard: Keyboard,
  before: Layout,
  was_troubled: [Bool],
  at_risk: [Combination],
) -> Best {
  proved require before.fits(keyboard), before.is_within_reach(keyboard)
  proved require was_troubled == keyboard.combinations.map(listed => not before.keeps_clean(listed))
  proved require are_troubled_essentials(at_risk, keyboard, before)
  claim result.is_best_until(keyboard, before, true, (1, 0, 0, 0))

  triples_before = census.count(before.matrix, 3).ambiguous
  var best = Best {}
  for key in 0..keyboard.names.size {
    invariant best.is_best_until(keyboard, before, true, (0, key, 0, 0))

    for row in 0..before.matrix.row_count {
      invariant best.is_best_until(keyboard, before, true, (0, key, row, 0))

      for column in 0..before.matrix.column_count {
        invariant best.is_best_until(keyboard, before, true, (0, key, row, column))

        to = Crossing { row, column }
        if before.matrix.keys.has(to) or not keyboard.can_place(key, to) { continue }
        step = Step { change: :move(key, to), layout: before.moved(key, to) }
        proof same_order_is_alike(keyboard, before, step)
        var gain = gain_of(keyboard, step, before, was_troubled) else continue

        // Triples only break ties, and are slow to count.
        if gain <= Gain {} or gain < Gain { ..best.gain, triples: 0 } { continue }
        if not keeps_light_essentials(keyboard, before, step.layout) { continue }
        if gain.essentials == 0 and adds_phantom(keyboard, before, step.layout, at_risk) {
          continue
        }

        gain.triples = triples_before - census.count(step.layout.matrix, 3).ambiguous
        if gain > best.gain { best = Best { step, gain } }
      }
    }
  }

  best
}

fn keeps_light_essentials(keyboard: Keyboard, before: Layout, after: Layout) -> Bool {
  proved require before.fits(keyboard), after.fits(keyboard)
  claim result == breaks_no_essential(before, after, keyboard.light)

  for listed in keyboard.light {
    if listed.kind is not :essential or not after.troubles(listed) { continue }
    if not before.troubles(listed) { return false }
    if after.shows_phantom(listed) and not before.shows_phantom(listed) { return false }
  }

  true
}

// The essential shortcuts that a step could give a new phantom without breaking them.
fn troubled_essentials(keyboard: Keyboard, layout: Layout) -> List<Combination> {
  proved require layout.fits(keyboard)
  claim are_troubled_essentials(result, keyboard, layout)

  keyboard.combinations.filter(listed => listed.kind is :essential and layout.troubles(listed))
    + keyboard.light.filter(listed => listed.kind is :essential and layout.troubles(listed))
}

// No shortcut can be skipped, since even a swap of two keys that it doesn't hold can put another
// key in its phantom's place.
fn adds_phantom(keyboard: Keyboard, before: Layout, after: Layout, at_risk: [Combination]) -> Bool {
  proved require before.fits(keyboard), after.fits(keyboard)
  proved require are_troubled_essentials(at_risk, keyboard, before)
  proved require keeps_essentials(keyboard, before, after)
  claim result
    == not (adds_no_phantom(before, after, keyboard.combinations)
      and adds_no_phantom(before, after, keyboard.light))

  proof only_troubled_get_phantoms(keyboard, before, after, at_risk)
  for at, listed in at_risk {
    invariant adds_no_phantom(before, after, at_risk[..at])

    if not after.new_phantoms(before, listed).is_empty() { return true }
  }

  false
}

// Returns none if the step breaks an essential shortcut. It leaves the light ones, new phantoms and
// the triples to its caller.
fn gain_of(keyboard: Keyboard, step: Step, before: Layout, was_troubled: [Bool]) -> Gain? {
  proved require before.fits(keyboard), step.layout.fits(keyboard), step.follows(before)
  proved require was_troubled == keyboard.combinations.map(listed => not before.keeps_clean(listed))
  claim (result is not none) == breaks_no_essential(before, step.layout, keyboard.combinations)
  claim if result is some(gain) {
    gain.measures(before, step, keyboard.combinations) and gain.triples == 0
  }

  var gain = Gain {}, fixed = Set<List<KeyId>>()  // the sorted keys of each essential fix
  for at, listed in keyboard.combinations {
    invariant gain.measures(before, step, keyboard.combinations[..at]), gain.triples == 0
    invariant are_essential_fixes(fixed, before, step.layout, keyboard.combinations[..at])

    match step.change {
      :swap(first, second) => {
        if not listed.keys.has(first) and not listed.keys.has(second) {
          proof other_swap_changes_nothing(before, step.layout, first, second, listed)
          continue
        }

        gain.stability -= listed.weight
      }

      :move(key, to) => if listed.keys.has(key) {
        gain.stability -= listed.weight
      } else if not before.touches_both_wires(listed, before.matrix.keys[key])
          and not before.touches_both_wires(listed, to) {
        // Neither crossing can read as pressed, so it loses no phantom and gains none.
        proof distant_move_changes_nothing(before, step.layout, key, to, listed)
        continue
      }
    }

    is_troubled = step.layout.troubles(listed)
    if listed.kind is :essential and is_troubled {
      if not was_troubled[at] { return none }

      // If its keys only mask each other, it's troubled but still reads right.
      had_phantom = before.shows_phantom(listed)
      if not had_phantom and step.layout.shows_phantom(listed) { return none }
    }

    if is_troubled and not was_troubled[at] {
      gain.weight -= listed.weight
    } else if was_troubled[at] and not is_troubled {
      proof sorting_finds_repeats(listed.keys)
      if listed.kind is :essential and fixed.put(listed.keys.sorted()) { gain.essentials += 1 }
      gain.weight += listed.weight
    }
  }

  gain
}
