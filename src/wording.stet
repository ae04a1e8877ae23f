// What the lines of the report have to say, for its claims. It shares no code with the report.
import ./bypass { Bypass }
import ./census
import ./keyboard { Combination, KeyId, Keyboard }
import ./layout { Layout }
import ./matrix { Crossing, Matrix, Wire }
import ./step_rules { Change, Step }

pub spec fn count_row(matrix: Matrix, size: Int) -> [List<u8>] {
  all = census.binomial(matrix.keys.size, size)
  clean = census.clean_count(matrix, [], 0, size)
  [size, all, clean, all - clean].map(number => decimal_with_commas(number))
}

pub spec fn name(keyboard: Keyboard, key: Int) -> [u8] { keyboard.names.get(key) else "--" }

pub spec fn name_at(keyboard: Keyboard, layout: Layout, crossing: Crossing) -> [u8] {
  name(keyboard, layout.matrix.keys.find(crossing) else -1)
}

pub spec fn title(keyboard: Keyboard, listed: Combination) -> [u8] {
  names = listed.keys.map(key => name(keyboard, key))
  plus: [u8] = if names.any(each => each.has('+')) { " + " } else { "+" }
  names.join(plus) + " ({listed.kind.name}, weight " + decimal_with_commas(listed.weight) + ")"
}

pub spec fn wire(wire: Wire) -> [u8] {
  match wire {
    :row(row) => "row {row}"
    :column(column) => "column {column}"
  }
}

pub spec fn path(keyboard: Keyboard, layout: Layout, found: Bypass) -> [u8] {
  wire(:row(found.key.row)) + found.path.flat_map(
    hop => " -[".bytes + name_at(keyboard, layout, hop.through) + "]- " + wire(hop.to)
  )
}

// A key is masked if it's one of the combination's own, and otherwise a phantom.
pub spec fn bypass_line(
  keyboard: Keyboard,
  layout: Layout,
  listed: Combination,
  found: Bypass,
) -> [u8] {
  is_held = any key in listed.keys { layout.matrix.keys.get(key) == found.key }
  effect: [u8] = if is_held { "  masked " } else { "  phantom " }
  effect + name_at(keyboard, layout, found.key) + ": " + path(keyboard, layout, found) + "\n"
}

pub spec fn explanation(
  keyboard: Keyboard,
  layout: Layout,
  listed: Combination,
  bypasses: [Bypass],
) -> [u8] {
  "\n".bytes
    + title(keyboard, listed)
    + "\n"
    + bypasses.flat_map(found => bypass_line(keyboard, layout, listed, found))
}

pub spec fn total_weight(listed: [Combination]) -> [u8] {
  decimal_with_commas(listed.sum(each => each.weight))
}

pub spec fn summary(keyboard: Keyboard, troubled: [Combination]) -> [u8] {
  listed = keyboard.weighed
  noun: [u8] = if listed.size == 1 { " listed combination" } else { " listed combinations" }
  share = decimal_with_commas(troubled.size) + " of " + decimal_with_commas(listed.size) + noun
  if troubled.is_empty() { return share }

  essentials = decimal_with_commas(troubled.count(each => each.kind is :essential))
  share
    + " ("
    + essentials
    + " essential), weight "
    + total_weight(troubled)
    + " of "
    + total_weight(listed)
}

pub spec fn left_out(keyboard: Keyboard) -> [u8] {
  count = keyboard.light.size
  if count == 0 { return "" }

  noun: [u8] = if count == 1 { " listed combination" } else { " listed combinations" }
  "Left out: ".bytes
    + decimal_with_commas(count)
    + noun
    + " lighter than "
    + decimal_with_commas(keyboard.min_weight)
    + "\n"
}

pub spec fn titles(keyboard: Keyboard, label: [u8], listed: [Combination]) -> [u8] {
  listed.flat_map(each => "  ".bytes + label + " " + title(keyboard, each) + "\n")
}

pub spec fn placed(keyboard: Keyboard, layout: Layout, key: KeyId) -> [u8] {
  crossing = layout.matrix.keys.get(key) else return ""
  name(keyboard, key) + " (row {crossing.row}, column {crossing.column})"
}

// The combinations that are troubled in one layout and clean in the other.
pub spec fn only_troubled_in(keyboard: Keyboard, layout: Layout, other: Layout) -> [Combination] {
  layout.troubled_listings_spec(keyboard).filter(listed => other.keeps_clean(listed))
}

// Every combination that a step changes is on a "fixes" or a "breaks" line, once for each listing,
// and no essential shortcut is ever on a "breaks" line.
pub proof fn changes_are_told(keyboard: Keyboard, before: Layout, step: Step, listed: Combination) {
  require step.is_good_after(keyboard, before, may_move: true)

  spec fixed = only_troubled_in(keyboard, before, step.layout)
  spec broken = only_troubled_in(keyboard, step.layout, before)
  spec listings = keyboard.weighed.count_of(listed)
  spec was_clean = before.keeps_clean(listed)
  spec is_clean = step.layout.keeps_clean(listed)
  claim fixed.count_of(listed) == if is_clean and not was_clean { listings } else { 0 }
  claim broken.count_of(listed) == if was_clean and not is_clean { listings } else { 0 }
  claim if listed.kind is :essential { not broken.has(listed) }
}

pub spec fn new_phantom_lines_of_listing(
  keyboard: Keyboard,
  listed: Combination,
  keys: [KeyId],
) -> [u8] {
  keys.flat_map(
    key => "  new phantom ".bytes + name(keyboard, key) + " in " + title(keyboard, listed) + "\n"
  )
}

pub spec fn new_phantom_lines_of_step(
  keyboard: Keyboard,
  before: Layout,
  after: Layout,
  troubled: [Combination],
) -> [u8] {
  troubled
    .filter(listed => listed.kind is :essential)
    .flat_map(
      listed => new_phantom_lines_of_listing(
        keyboard,
        listed,
        after.new_phantoms_spec(before, listed),
      )
    )
}

// Every new phantom of an essential shortcut that isn't light has a line under its step, since
// it's in both of the lists that those lines are made from.
pub proof fn new_phantoms_are_told(
  keyboard: Keyboard,
  before: Layout,
  step: Step,
  listed: Combination,
  key: KeyId,
) {
  require keyboard.weighed.has(listed), listed.kind is :essential
  require step.layout.is_new_phantom(before, listed, key)
  claim step.layout.troubled_listings_spec(keyboard).has(listed)
  claim step.layout.new_phantoms_spec(before, listed).has(key)
}

pub spec fn action(keyboard: Keyboard, before: Layout, change: Change) -> [u8] {
  match change {
    :swap(first, second) => "Swap ".bytes
      + placed(keyboard, before, first)
      + " with "
      + placed(keyboard, before, second)
      + "\n"
    :move(key, to) =>
      "Move ".bytes + placed(keyboard, before, key) + " to row {to.row}, column {to.column}\n"
  }
}

pub spec fn step_lines(keyboard: Keyboard, before: Layout, step: Step) -> [u8] {
  after = step.layout
  action(keyboard, before, step.change)
    + titles(keyboard, "fixes", only_troubled_in(keyboard, before, after))
    + titles(keyboard, "breaks", only_troubled_in(keyboard, after, before))
    + new_phantom_lines_of_step(keyboard, before, after, after.troubled_listings_spec(keyboard))
    + "  now troubled: "
    + summary(keyboard, after.troubled_listings_spec(keyboard))
    + "\n\n"
}

pub spec fn plan_heading(may_move: Bool) -> [u8] {
  if may_move {
    return "Make these changes in order. You can stop after any of them.\n\n"
  }

  "Make these swaps in order. You can stop after any of them.\n\n"
}

pub spec fn grid_heading(may_move: Bool) -> [u8] {
  if may_move { "The grid after these changes:\n\n" } else { "The grid after these swaps:\n\n" }
}

pub spec fn steps(keyboard: Keyboard, start: Layout, plan: [Step], may_move: Bool) -> [u8] {
  last = plan.last() else return plan_heading(may_move)
  earlier = plan[..plan.size - 1]
  steps(keyboard, start, earlier, may_move)
    + "{plan.size}. "
    + step_lines(keyboard, earlier.last()?.layout else start, last)
}

pub spec fn is_grid(keyboard: Keyboard, layout: Layout, rows: [List<Text>]) -> Bool {
  rows.size == keyboard.matrix.row_count and every row, cells in rows {
    cells.size == keyboard.matrix.column_count + 1
      and cells[0] == "row"
      and every column in 0..keyboard.matrix.column_count {
        cells[column + 1] == name_at(keyboard, layout, Crossing { row, column })
      }
  }
}

pub spec fn is_all_clean(keyboard: Keyboard, layout: Layout) -> Bool {
  every listed in keyboard.weighed { layout.keeps_clean(listed) }
}

pub spec fn all_clean_line(keyboard: Keyboard) -> [u8] {
  if keyboard.light.size == 0 { return "Every listed combination is now clean.\n" }

  "Every combination of weight ".bytes
    + decimal_with_commas(keyboard.min_weight)
    + " or more is now clean.\n"
}

pub spec fn conclusion(
  keyboard: Keyboard,
  layout: Layout,
  is_at_limit: Bool,
  may_move: Bool,
) -> [u8] {
  if is_all_clean(keyboard, layout) { return all_clean_line(keyboard) }

  left = titles(keyboard, "still troubled:", layout.troubled_listings_spec(keyboard))
  if is_at_limit { return "The search stopped at --max-swaps.\n".bytes + left }
  if may_move {
    return "No single allowed swap or move improves on that.\n".bytes + left
  }

  "No single allowed swap improves on that.\n".bytes + left
}
