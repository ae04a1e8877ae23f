// Writes the report. It numbers rows and columns from 0, as firmware does.
import unicode
import ./bypass { Bypass }
import ./census
import ./keyboard { Combination, KeyId, Keyboard }
import ./layout { Layout }
import ./matrix { Crossing, Matrix, Wire }
import ./parser
import ./swaps
import ./wording

pub fn counts(matrix: Matrix) -> Text {
  var rows: List<List<Text>> = [["Keys held", "Combinations", "Clean", "Ambiguous"]]
  for size in 1..=census.max_size {
    tally = census.count(matrix, size)
    numbers = [size, tally.clean + tally.ambiguous, tally.clean, tally.ambiguous]
    rows.push(numbers.map(number => number.with_commas()))
  }

  wires = "{matrix.row_count.with_noun("row")} and {matrix.column_count.with_noun("column")}"
  "{matrix.keys.size.with_noun("key")} on {wires}\n\n" + unicode.format_table(rows, [:right; 4])
}

pub fn troubles(keyboard: Keyboard) -> Text {
  spec given = Layout(keyboard)
  spec listed = given.troubled(keyboard)
  claim result
    == "Troubled: {summary(keyboard, listed)}\n"
      + listed.map(each => explanation(keyboard, given, each)).join("")

  layout = Layout(keyboard)
  troubled = layout.troubled(keyboard)
  explanations = troubled.map(combination => explanation(keyboard, layout, combination))
  "Troubled: {summary(keyboard, troubled)}\n" + explanations.join("")
}

fn explanation(keyboard: Keyboard, layout: Layout, combination: Combination) -> Text {
  proved require layout.fits(keyboard), combination.is_among(keyboard.names.size)
  spec bypasses = bypass.find_all(keyboard.matrix, layout.held(combination))
  claim result == wording.explanation(keyboard, layout, combination, bypasses)

  var text = "\n{title(keyboard, combination)}\n"
  held = layout.held(combination)
  for found in bypass.find_all(keyboard.matrix, held) {
    effect = if held.has(found.key) { "masked" } else { "phantom" }
    text.add("  {effect} {name_at(keyboard, layout, found.key)}: {path(keyboard, layout, found)}\n")
  }

  text
}

pub fn suggestions(keyboard: Keyboard, max_swaps: Size?) -> Text {
  var layout = Layout(keyboard), troubled = layout.troubled(keyboard)
  if troubled.is_empty() { return "No swaps are needed.\n" }

  plan = swaps.suggest(keyboard, layout, max_swaps)
  var text = ""
  if not plan.is_empty() {
    text.add("Make these swaps in order. You can stop after any of them.\n\n")
  }

  for at, swap in plan {
    now_troubled = swap.layout.troubled(keyboard)
    text.add("{at + 1}. Swap {placed(keyboard, layout, swap.first)}")
    text.add(" with {placed(keyboard, layout, swap.second)}\n")
    text.add(titles(keyboard, "fixes", troubled.filter(listed => not now_troubled.has(listed))))
    text.add(titles(keyboard, "breaks", now_troubled.filter(listed => not troubled.has(listed))))
    text.add("  now troubled: {summary(keyboard, now_troubled)}\n\n")
    layout = swap.layout
    troubled = now_troubled
  }

  if not plan.is_empty() {
    text.add("The grid after these swaps:\n\n{grid(keyboard, layout)}\n")
  }

  text + conclusion(keyboard, troubled, is_at_limit: plan.size == max_swaps)
}

fn conclusion(keyboard: Keyboard, troubled: [Combination], is_at_limit: Bool) -> Text {
  if troubled.is_empty() { return "Every listed combination is now clean.\n" }

  reason = if is_at_limit {
    "The search stopped at --max-swaps"
  } else {
    "No single allowed swap improves on that"
  }

  "{reason}.\n" + titles(keyboard, "still troubled:", troubled)
}

// These lines can replace the rows of the description.
fn grid(keyboard: Keyboard, layout: Layout) -> Text {
  empty_row: List<Text> = List.filled(keyboard.matrix.column_count, parser.empty_crossing)
  var rows = List.filled(keyboard.matrix.row_count, empty_row)
  for key, crossing in layout.crossings {
    rows[crossing.row][crossing.column] = keyboard.names[key]
  }

  for edit cells in rows { cells.insert(0, "row") }
  unicode.format_table(rows, [])
}

fn placed(keyboard: Keyboard, layout: Layout, key: KeyId) -> Text {
  crossing = layout.crossings[key]
  "{keyboard.names[key]} (row {crossing.row}, column {crossing.column})"
}

fn summary(keyboard: Keyboard, troubled: [Combination]) -> Text {
  claim result == wording.summary(keyboard, troubled)

  listed = keyboard.combinations.size.with_noun("listed combination")
  if troubled.is_empty() { return "0 of {listed}" }

  essentials = troubled.count(combination => combination.kind is :essential)
  "{troubled.size.with_commas()} of {listed} ({essentials.with_commas()} essential), "
    + "weight {total_weight(troubled)} of {total_weight(keyboard.combinations)}"
}

fn total_weight(combinations: [Combination]) -> Text {
  claim result == wording.total_weight(combinations)

  combinations.sum(combination => i128(combination.weight)).text().with_commas()
}

fn title(keyboard: Keyboard, combination: Combination) -> Text {
  claim result == wording.title(keyboard, combination)

  names = combination.keys.map(key => keyboard.names[key]).join("+")
  "{names} ({combination.kind.name}, weight {combination.weight.with_commas()})"
}

fn titles(keyboard: Keyboard, label: Str, combinations: [Combination]) -> Text {
  combinations.map(combination => "  {label} {title(keyboard, combination)}\n").join("")
}

fn path(keyboard: Keyboard, layout: Layout, found: Bypass) -> Text {
  claim result == wording.path(keyboard, layout, found)

  var text = wire_name(:row(found.key.row))
  for hop in found.path {
    text.add(" -[{name_at(keyboard, layout, hop.through)}]- {wire_name(hop.to)}")
  }

  text
}

fn wire_name(wire: Wire) -> Text {
  match wire {
    :row(row) => "row {row}"
    :column(column) => "column {column}"
  }
}

fn name_at(keyboard: Keyboard, layout: Layout, crossing: Crossing) -> Text {
  claim result == wording.name_at(keyboard, layout, crossing)

  keyboard.names[layout.key_at(crossing) else panic("a bypass only names crossings with keys")]
}
