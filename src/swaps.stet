// Searches for swaps and moves of keys that protect the listed combinations. It's greedy: it takes
// the best single step, and looks again, until none helps.
part proofs/swaps

import ./ambiguity
import ./census
import ./keyboard { Combination, KeyId, Keyboard }
import ./layout { Layout }
import ./matrix { Crossing, are_distinct }
import ./step_rules {
  Change, Step, adds_no_phantom, breaks, breaks_no_essential, clean_weight, essentials_fixed,
  has_no_good_step, is_essential_fix, is_good_sequence, keeps_essentials, keeps_pins, layout_before,
}

// Returns steps to make in order, starting from `start`. They're all swaps, unless `may_move`.
pub fn suggest(keyboard: Keyboard, start: Layout, max_steps: Size?, may_move: Bool) -> List<Step> {
  proved require start.fits(keyboard), start.is_within_reach(keyboard)
  claim is_good_sequence(keyboard, start, result, may_move)
  claim every at, step in result {
    step.is_best_after(keyboard, layout_before(start, result, at), may_move)
  }

  claim terminates
  claim if max_steps is some(limit) { result.size <= limit }
  claim result.size == max_steps
    or has_no_good_step(keyboard, layout_before(start, result, result.size), may_move)

  // Wherever the developer stops, no pinned key has moved and no essential shortcut has broken.
  claim every step in result {
    keeps_pins(keyboard, start, step.layout) and keeps_essentials(keyboard, start, step.layout)
  }

  // Nor has one that an earlier step fixed.
  claim every at, step in result {
    every earlier in result[..at] { keeps_essentials(keyboard, earlier.layout, step.layout) }
  }

  // And every key is on a crossing of its own, within its reach.
  claim every step in result {
    step.layout.fits(keyboard)
      and are_distinct(step.layout.matrix.keys)
      and step.layout.is_within_reach(keyboard)
  }

  var steps = List<Step>(), layout = start
  while steps.size != max_steps {
    invariant layout == layout_before(start, steps, steps.size), layout.fits(keyboard)
    invariant every earlier in steps { keeps_essentials(keyboard, earlier.layout, layout) }
    decreases (
      essentials_to_gain(layout, keyboard.weighed),
      weight_to_gain(layout, keyboard.weighed),
    )

    step = best_step(keyboard, layout, may_move) else break
    proof a_fix_leaves_fewer_to_gain(layout, step.layout, keyboard.weighed)
    layout = step.layout
    steps.push(step)
  }

  steps
}

// Steps are ranked by these fields, in order.
type Gain {
  essentials: Int = 0,  // how many different essential shortcuts it fixes
  weight: i128 = 0,     // the weight that it fixes, less the weight that it breaks
  // Minus the weight of all the combinations that it moves a key of. A key that's used a lot, such
  // as Ctrl, is likely to be in shortcuts that aren't listed too, so it's better left alone.
  stability: i128 = 0,
  triples: Int = 0,  // how many fewer three-key combinations are ambiguous, on the whole grid
}

Gain is Ordered

// A step that's allowed, and what it gains.
type Candidate { step: Step, gain: Gain }

// One round of the search: the layout that the next step starts from, and what's known about it.
type Round {
  keyboard: read Keyboard,
  before: read Layout,
  was_troubled: List<Bool>,  // for each of the keyboard's weighed combinations
  // Only an essential shortcut that has no phantom can be broken. These have none.
  intact: List<Combination>,
  intact_light: List<Combination>,
  // The troubled ones, light or not, could get a new phantom without being broken.
  at_risk: List<Combination>,
}
  claim @before.fits(@keyboard), @before.is_within_reach(@keyboard)
  claim @was_troubled == @keyboard.weighed.map(listed => not @before.keeps_clean(listed))
  claim are_intact_essentials(@intact, @keyboard.weighed, @before)
  claim are_intact_essentials(@intact_light, @keyboard.light, @before)
  claim are_troubled_essentials(@at_risk, @keyboard, @before)

fn Round.new(keyboard: Keyboard, before: Layout) -> Round {
  proved require before.fits(keyboard), before.is_within_reach(keyboard)

  Round {
    keyboard,
    before,
    was_troubled: keyboard.weighed.map(listed => before.is_troubled(listed)),
    intact: intact_essentials(keyboard.weighed, before),
    intact_light: intact_essentials(keyboard.light, before),
    at_risk: troubled_essentials(keyboard, before),
  }
}

fn intact_essentials(among: [Combination], layout: Layout) -> List<Combination> {
  proved require every listed in among { listed.is_among(layout.matrix.keys.size) }
  claim are_intact_essentials(result, among, layout)

  among.filter(listed => listed.kind is :essential and not layout.shows_phantom(listed))
}

fn troubled_essentials(keyboard: Keyboard, layout: Layout) -> List<Combination> {
  proved require layout.fits(keyboard)
  claim are_troubled_essentials(result, keyboard, layout)

  keyboard.weighed.filter(listed => listed.kind is :essential and layout.is_troubled(listed))
    + keyboard.light.filter(listed => listed.kind is :essential and layout.is_troubled(listed))
}

// Steps are tried in their `order`, so a later one has to gain more than the best so far.
fn best_step(keyboard: Keyboard, before: Layout, may_move: Bool) -> Step? {
  proved require before.fits(keyboard), before.is_within_reach(keyboard)
  claim if result is some(step) { step.is_good_after(keyboard, before, may_move) }
  claim if result is some(step) { step.is_best_after(keyboard, before, may_move) }
  claim if result is none { has_no_good_step(keyboard, before, may_move) }

  round = Round(keyboard, before)
  var best: Candidate? = none
  if may_move { round.try_moves(edit best) }
  round.try_swaps(edit best, may_move)
  best?.step
}

fn Round.try_moves(self, edit best: Candidate?) {
  proved require best is none
  claim @is_best_until(best, may_move: true, next: (1, 0, 0, 0))

  matrix = @before.matrix
  triples_before = census.count(matrix, 3).ambiguous
  for key in 0..matrix.keys.size {
    invariant @is_best_until(best, may_move: true, next: (0, key, 0, 0))

    for row in 0..matrix.row_count {
      for column in 0..matrix.column_count {
        invariant @is_best_until(best, may_move: true, next: (0, key, row, column))

        to = Crossing { row, column }
        if matrix.keys.has(to) { continue }
        to_beat = best?.gain else Gain {}
        var found = @judge(:move(key, to), to_beat) else continue
        proof same_order_is_alike(@keyboard, @before, found.step)
        found.gain.triples = triples_before - census.count(found.step.layout.matrix, 3).ambiguous
        if found.gain > to_beat { best = found }
      }
    }
  }
}

fn Round.try_swaps(self, edit best: Candidate?, may_move: Bool) {
  proved require @is_best_until(best, may_move, next: (1, 0, 0, 0))
  claim @is_best_until(best, may_move, next: (2, 0, 0, 0))

  key_count = @before.matrix.keys.size
  for first in 0..key_count {
    invariant @is_best_until(best, may_move, next: (1, first, first, 0))

    for second in first + 1..key_count {
      invariant @is_best_until(best, may_move, next: (1, first, second, 0))

      to_beat = best?.gain else Gain {}
      found = @judge(:swap(first, second), to_beat) else continue
      proof same_order_is_alike(@keyboard, @before, found.step)
      best = found
    }
  }
}

// This is the one place that says whether a step is allowed. The last two rules are slow to check,
// so it first gives up on a step that can't beat `to_beat`. It leaves the triples to its caller.
fn Round.judge(self, change: Change, to_beat: Gain) -> Candidate? {
  proved require @is_possible(change), to_beat >= Gain {}
  claim if result is some(found) {
    @is_allowed_as(change, found) and may_beat(change, found.gain, to_beat)
  } else {
    @gains_at_most(change, to_beat)
  }

  if not @can_place_keys(change) { return none }
  step = @step_for(change)
  proof same_order_is_alike(@keyboard, @before, step)
  proof only_intact_break(@before, step.layout, @intact, @keyboard.weighed)
  proof only_intact_break(@before, step.layout, @intact_light, @keyboard.light)
  if @breaks_any(step, @intact) { return none }
  gain = @gain_of(step)
  if not may_beat(change, gain, to_beat) { return none }
  if @breaks_any(step, @intact_light) { return none }
  if gain.essentials == 0 and @adds_phantom(step) { return none }
  Candidate { step, gain }
}

// Whether no key that it moves is pinned, or would be out of its reach.
fn Round.can_place_keys(self, change: Change) -> Bool {
  match change {
    :swap(first, second) => @keyboard.can_place(first, @before.matrix.keys[second])
      and @keyboard.can_place(second, @before.matrix.keys[first])
    :move(key, to) => @keyboard.can_place(key, to)
  }
}

fn Round.step_for(self, change: Change) -> Step {
  proved require @is_possible(change)
  claim result.change == change, result.follows(@before), result.layout.fits(@keyboard)

  match change {
    :swap(first, second) => Step { change, layout: @before.swapped(first, second) }
    :move(key, to) => Step { change, layout: @before.moved(key, to) }
  }
}

// `gain` has no triples yet, since they're slow to count. Only a move can win a tie by them.
fn may_beat(change: Change, gain: Gain, to_beat: Gain) -> Bool {
  match change {
    :swap(_, _) => gain > to_beat
    :move(_, _) => gain > Gain {} and gain >= Gain { ..to_beat, triples: 0 }
  }
}

fn Round.breaks_any(self, step: Step, intact: [Combination]) -> Bool {
  proved require step.follows(@before), every listed in intact { @before.reads_right(listed) }
  claim result == any listed in intact { breaks(@before, step.layout, listed) }

  for listed in intact {
    if not @may_affect(step, listed) or not step.layout.is_troubled(listed) { continue }

    // If its keys only mask each other, it's troubled but still reads right.
    if step.layout.shows_phantom(listed) or not @before.is_troubled(listed) { return true }
  }

  false
}

// No shortcut can be skipped, since even a swap of two keys that it doesn't hold can put another
// key in its phantom's place.
fn Round.adds_phantom(self, step: Step) -> Bool {
  proved require step.layout.fits(@keyboard), keeps_essentials(@keyboard, @before, step.layout)
  claim result
    == not (adds_no_phantom(@before, step.layout, @keyboard.weighed)
      and adds_no_phantom(@before, step.layout, @keyboard.light))

  proof only_troubled_get_phantoms(@keyboard, @before, step.layout, @at_risk)
  for at, listed in @at_risk {
    invariant adds_no_phantom(@before, step.layout, @at_risk[..at])

    if not step.layout.new_phantoms(@before, listed).is_empty() { return true }
  }

  false
}

fn Round.gain_of(self, step: Step) -> Gain {
  proved require step.follows(@before)
  proved require breaks_no_essential(@before, step.layout, @keyboard.weighed)
  claim result.measures(@before, step, @keyboard.weighed), result.triples == 0

  var gain = Gain {}, fixed = Set<List<KeyId>>()  // the sorted keys of each essential fix
  for at, listed in @keyboard.weighed {
    invariant gain.measures(@before, step, @keyboard.weighed[..at]), gain.triples == 0
    invariant are_essential_fixes(fixed, @before, step.layout, @keyboard.weighed[..at])

    if not @may_affect(step, listed) { continue }
    if holds_moved_key(listed, step.change) { gain.stability -= listed.weight }
    if not @was_troubled[at] {
      // The step breaks no essential shortcut, so those needn't be tried again.
      if listed.kind is not :essential and step.layout.is_troubled(listed) {
        gain.weight -= listed.weight
      }
    } else if not step.layout.is_troubled(listed) {
      proof sorting_finds_repeats(listed.keys)
      if listed.kind is :essential and fixed.put(listed.keys.sorted()) { gain.essentials += 1 }
      gain.weight += listed.weight
    }
  }

  gain
}

// A quick test that spares most combinations the slow one. A move also affects those that could
// make either of its crossings read as pressed.
fn Round.may_affect(self, step: Step, listed: Combination) -> Bool {
  proved require step.follows(@before), listed.is_among(@before.matrix.keys.size)
  claim if not result {
    not step.moves_a_key_of(listed)
      and step.layout.keeps_clean(listed) == @before.keeps_clean(listed)
      and step.layout.reads_right(listed) == @before.reads_right(listed)
  } by {
    match step.change {
      :swap(first, second) =>
        other_swap_changes_nothing(@before, step.layout, first, second, listed)
      :move(key, to) => distant_move_changes_nothing(@before, step.layout, key, to, listed)
    }
  }

  if holds_moved_key(listed, step.change) { return true }
  :move(key, to) = step.change else return false
  @before.touches_both_wires(listed, @before.matrix.keys[key])
    or @before.touches_both_wires(listed, to)
}

fn holds_moved_key(listed: Combination, change: Change) -> Bool {
  match change {
    :swap(first, second) => listed.keys.any(key => key == first or key == second)
    :move(moved, _) => listed.keys.any(key => key == moved)
  }
}
