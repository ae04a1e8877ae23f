// Writes the report. It numbers rows and columns from 0, as firmware does.
import unicode
import ./bypass { Bypass }
import ./census
import ./keyboard { Combination, KeyId, Keyboard, empty_crossing }
import ./layout { Layout }
import ./matrix { Crossing, Matrix, Wire }
import ./step_rules { Change, Step }
import ./swaps
import ./wording

pub fn counts_section(matrix: Matrix) -> Text {
  claim result.ends_with(count_table(matrix))

  wires = "{matrix.row_count.with_noun("row")} and {matrix.column_count.with_noun("column")}"
  "{matrix.keys.size.with_noun("key")} on {wires}\n\n" + count_table(matrix)
}

fn count_table(matrix: Matrix) -> Text {
  claim result == unicode.format_table(count_cells(matrix), [:right; 4])

  unicode.format_table(count_cells(matrix), [:right; 4])
}

fn count_cells(matrix: Matrix) -> List<List<Text>> {
  claim result.size == 6, result[0] == ["Keys held", "Combinations", "Clean", "Ambiguous"]
  claim every size in 1..=5 { result[size] == wording.count_row(matrix, size) }

  var rows: List<List<Text>> = [["Keys held", "Combinations", "Clean", "Ambiguous"]]
  for size in 1..=census.max_size {
    tally = census.count(matrix, size)
    numbers = [size, tally.clean + tally.ambiguous, tally.clean, tally.ambiguous]
    rows.push(numbers.map(number => number.with_commas()))
  }

  rows
}

pub fn troubles_section(keyboard: Keyboard) -> Text {
  spec given = Layout(keyboard)
  claim result
    == "Troubled: ".bytes
      + wording.summary(keyboard, given.troubled_listings_spec(keyboard))
      + "\n"
      + wording.left_out(keyboard)
      + explanations(keyboard, given, given.troubled_listings(keyboard)).join("")

  layout = Layout(keyboard)
  troubled = layout.troubled_listings(keyboard)
  "Troubled: {summary(keyboard, troubled)}\n"
    + left_out(keyboard)
    + explanations(keyboard, layout, troubled).join("")
}

fn left_out(keyboard: Keyboard) -> Text {
  claim result == wording.left_out(keyboard)

  if keyboard.light.is_empty() { return "" }

  listed = keyboard.light.size.with_noun("listed combination")
  "Left out: {listed} lighter than {keyboard.min_weight.with_commas()}\n"
}

fn explanations(keyboard: Keyboard, layout: Layout, troubled: [Combination]) -> List<Text> {
  proved require layout.fits(keyboard),
    every listed in troubled { listed.is_among(keyboard.names.size) }
  claim result.size == troubled.size
  claim every at, listed in troubled { result[at] == explanation(keyboard, layout, listed) }

  var texts = List<Text>()
  for listed in troubled { texts.push(explanation(keyboard, layout, listed)) }
  texts
}

fn explanation(keyboard: Keyboard, layout: Layout, combination: Combination) -> Text {
  proved require layout.fits(keyboard), combination.is_among(keyboard.names.size)
  spec bypasses = bypass.find_all(layout.matrix, layout.held(combination))
  claim result == wording.explanation(keyboard, layout, combination, bypasses)

  var text = "\n{title(keyboard, combination)}\n"
  held = layout.held(combination)
  for found in bypass.find_all(layout.matrix, held) {
    effect = if held.has(found.key) { "masked" } else { "phantom" }
    text.add("  {effect} {name_at(keyboard, layout, found.key)}: {path(keyboard, layout, found)}\n")
  }

  text
}

pub fn suggestions_section(keyboard: Keyboard, max_steps: Size?, may_move: Bool) -> Text {
  spec given = Layout(keyboard)
  claim if wording.is_all_clean(keyboard, given) {
    result == "No swaps are needed.\n"
  } else {
    suggested = swaps.suggest(keyboard, given, max_steps, may_move)
    last = step_rules.layout_before(given, suggested, suggested.size)
    result
      == instructions(keyboard, given, suggested, may_move)
        + conclusion(keyboard, last, suggested.size == max_steps, may_move)
  }

  start = Layout(keyboard)
  troubled = start.troubled_listings(keyboard)
  prove troubled.is_empty() == wording.is_all_clean(keyboard, start)
  if troubled.is_empty() { return "No swaps are needed.\n" }

  plan = swaps.suggest(keyboard, start, max_steps, may_move)
  end = plan.last()?.layout else start
  instructions(keyboard, start, plan, may_move)
    + conclusion(keyboard, end, is_at_limit: plan.size == max_steps, may_move: may_move)
}

fn instructions(keyboard: Keyboard, start: Layout, plan: [Step], may_move: Bool) -> Text {
  proved require start.fits(keyboard), step_rules.is_good_sequence(keyboard, start, plan, may_move)
  claim if plan.last() is some(last) {
    result
      == wording.steps(keyboard, start, plan, may_move)
        + wording.grid_heading(may_move)
        + grid(keyboard, last.layout)
        + "\n"
        + new_counts(last.layout, plan)
  } else {
    result.is_empty()
  }

  if plan.is_empty() { return "" }

  noun = if may_move { "changes" } else { "swaps" }
  var text = "Make these {noun} in order. You can stop after any of them.\n\n", layout = start
  for at, step in plan {
    invariant layout == step_rules.layout_before(start, plan, at), layout.fits(keyboard)
    invariant text == wording.steps(keyboard, start, plan[..at], may_move)

    text.add("{at + 1}. {step_lines(keyboard, layout, step)}")
    layout = step.layout
  }

  text + "The grid after these {noun}:\n\n{grid(keyboard, layout)}\n" + new_counts(layout, plan)
}

// Swaps alone leave the counts as they were.
fn new_counts(end: Layout, plan: [Step]) -> Text {
  claim if every step in plan { step.change is :swap(_, _) } {
    result.is_empty()
  } else {
    result == "The counts after these changes:\n\n".bytes + count_table(end.matrix) + "\n"
  }

  if plan.all(step => step.change is :swap(_, _)) { return "" }
  "The counts after these changes:\n\n" + count_table(end.matrix) + "\n"
}

fn step_lines(keyboard: Keyboard, before: Layout, step: Step) -> Text {
  proved require before.fits(keyboard), step.is_good_after(keyboard, before, may_move: true)
  claim result == wording.step_lines(keyboard, before, step)

  troubled = step.layout.troubled_listings(keyboard)
  fixed = before.troubled_listings(keyboard).filter(listed => not step.layout.is_troubled(listed))
  broken = troubled.filter(listed => not before.is_troubled(listed))
  prove fixed == wording.only_troubled_in(keyboard, before, step.layout)
  prove broken == wording.only_troubled_in(keyboard, step.layout, before)
  action(keyboard, before, step.change)
    + titles(keyboard, "fixes", fixed)
    + titles(keyboard, "breaks", broken)
    + new_phantom_lines_of_step(keyboard, before, step.layout, troubled)
    + "  now troubled: {summary(keyboard, troubled)}\n\n"
}

fn new_phantom_lines_of_step(
  keyboard: Keyboard,
  before: Layout,
  after: Layout,
  troubled: [Combination],
) -> Text {
  proved require before.fits(keyboard), after.fits(keyboard)
  proved require every listed in troubled { listed.is_among(keyboard.names.size) }
  claim result == wording.new_phantom_lines_of_step(keyboard, before, after, troubled)

  var text = ""
  for listed in troubled.filter(listed => listed.kind is :essential) {
    text.add(new_phantom_lines_of_listing(keyboard, listed, after.new_phantoms(before, listed)))
  }

  text
}

fn new_phantom_lines_of_listing(keyboard: Keyboard, listed: Combination, keys: [KeyId]) -> Text {
  claim result == wording.new_phantom_lines_of_listing(keyboard, listed, keys)

  var text = ""
  for key in keys {
    text.add("  new phantom {keyboard.names[key]} in {title(keyboard, listed)}\n")
  }

  text
}

fn action(keyboard: Keyboard, before: Layout, change: Change) -> Text {
  claim result == wording.action(keyboard, before, change)

  match change {
    :swap(first, second) =>
      "Swap {placed(keyboard, before, first)} with {placed(keyboard, before, second)}\n"
    :move(key, to) => "Move {placed(keyboard, before, key)} to row {to.row}, column {to.column}\n"
  }
}

fn conclusion(keyboard: Keyboard, layout: Layout, is_at_limit: Bool, may_move: Bool) -> Text {
  proved require layout.fits(keyboard),
    is_at_limit or step_rules.has_no_good_step(keyboard, layout, may_move)
  claim result == wording.conclusion(keyboard, layout, is_at_limit, may_move)

  troubled = layout.troubled_listings(keyboard)
  if troubled.is_empty() {
    if keyboard.light.is_empty() { return "Every listed combination is now clean.\n" }
    return "Every combination of weight {keyboard.min_weight.with_commas()} or more is now clean.\n"
  }

  reason = if is_at_limit {
    "The search stopped at --max-swaps"
  } else if may_move {
    "No single allowed swap or move improves on that"
  } else {
    "No single allowed swap improves on that"
  }

  "{reason}.\n" + titles(keyboard, "still troubled:", troubled)
}

// These lines can replace the rows of the description.
fn grid(keyboard: Keyboard, layout: Layout) -> Text {
  proved require layout.fits(keyboard)
  claim result == unicode.format_table(grid_cells(keyboard, layout), [])

  unicode.format_table(grid_cells(keyboard, layout), [])
}

fn grid_cells(keyboard: Keyboard, layout: Layout) -> List<List<Text>> {
  proved require layout.fits(keyboard)
  claim wording.is_grid(keyboard, layout, result)

  // No key is lost.
  claim every key, crossing in layout.matrix.keys {
    result[crossing.row][crossing.column + 1] == keyboard.names[key]
  }

  empty_row: List<Text> = List.filled(keyboard.matrix.column_count, empty_crossing)
  var rows = List.filled(keyboard.matrix.row_count, empty_row)
  for key, crossing in layout.matrix.keys {
    invariant every row, cells in rows {
      every column, cell in cells {
        cell == wording.name(
          keyboard,
          layout.matrix.keys[..key].find(Crossing { row, column }) else -1,
        )
      }
    }

    rows[crossing.row][crossing.column] = keyboard.names[key]
  }

  for edit cells in rows { cells.insert(0, "row") }
  rows
}

fn placed(keyboard: Keyboard, layout: Layout, key: KeyId) -> Text {
  claim result == wording.placed(keyboard, layout, key)

  crossing = layout.matrix.keys[key]
  "{keyboard.names[key]} (row {crossing.row}, column {crossing.column})"
}

fn summary(keyboard: Keyboard, troubled: [Combination]) -> Text {
  claim result == wording.summary(keyboard, troubled)

  listed = keyboard.weighed.size.with_noun("listed combination")
  if troubled.is_empty() { return "0 of {listed}" }

  essentials = troubled.count(combination => combination.kind is :essential)
  "{troubled.size.with_commas()} of {listed} ({essentials.with_commas()} essential), "
    + "weight {total_weight(troubled)} of {total_weight(keyboard.weighed)}"
}

fn total_weight(combinations: [Combination]) -> Text {
  claim result == wording.total_weight(combinations)

  combinations.sum(combination => i128(combination.weight)).text().with_commas()
}

fn title(keyboard: Keyboard, combination: Combination) -> Text {
  claim result == wording.title(keyboard, combination)

  // A name may have a plus in it, but never a space.
  names = combination.keys.map(key => keyboard.names[key])
  plus = if names.any(name => name.has('+')) { " + " } else { "+" }
  "{names.join(plus)} ({combination.kind.name}, weight {combination.weight.with_commas()})"
}

fn titles(keyboard: Keyboard, label: Str, combinations: [Combination]) -> Text {
  claim result == wording.titles(keyboard, label, combinations)

  var text = ""
  for combination in combinations { text.add("  {label} {title(keyboard, combination)}\n") }
  text
}

fn path(keyboard: Keyboard, layout: Layout, found: Bypass) -> Text {
  claim result == wording.path(keyboard, layout, found)

  var text = wire_name(:row(found.key.row))
  for hop in found.path {
    text.add(" -[{name_at(keyboard, layout, hop.through)}]- {wire_name(hop.to)}")
  }

  text
}

fn wire_name(wire: Wire) -> Text {
  match wire {
    :row(row) => "row {row}"
    :column(column) => "column {column}"
  }
}

fn name_at(keyboard: Keyboard, layout: Layout, crossing: Crossing) -> Text {
  claim result == wording.name_at(keyboard, layout, crossing)

  keyboard.names[layout.key_at(crossing) else panic("a bypass only names crossings with keys")]
}
