// Writes the report. It numbers rows and columns from 0, as firmware does.
import unicode
import ./bypass { Bypass }
import ./census
import ./keyboard { Combination, Keyboard }
import ./layout { Layout }
import ./matrix { Crossing, Matrix, Wire }

pub fn counts(matrix: Matrix) -> Text {
  var rows: List<List<Text>> = [["Keys held", "Combinations", "Clean", "Ambiguous"]]
  for size in 1..=census.max_size {
    tally = census.count(matrix, size)
    numbers = [size, tally.clean + tally.ambiguous, tally.clean, tally.ambiguous]
    rows.push(numbers.map(number => number.with_commas()))
  }

  wires = "{matrix.row_count.with_noun("row")} and {matrix.column_count.with_noun("column")}"
  "{matrix.keys.size.with_noun("key")} on {wires}\n\n" + unicode.format_table(rows, [:right; 4])
}

pub fn troubles(keyboard: Keyboard) -> Text {
  layout = Layout(keyboard)
  troubled = layout.troubled(keyboard)
  var text = "Troubled: {summary(keyboard, troubled)}\n"
  for combination in troubled {
    text.add("\n{title(keyboard, combination)}\n")
    held = layout.held(combination)
    for found in bypass.find_all(keyboard.matrix, held) {
      effect = if held.has(found.key) { "masked" } else { "phantom" }
      text.add(
        "  {effect} {name_at(keyboard, layout, found.key)}: {path(keyboard, layout, found)}\n"
      )
    }
  }

  text
}

fn summary(keyboard: Keyboard, troubled: [Combination]) -> Text {
  listed = keyboard.combinations.size.with_noun("listed combination")
  if troubled.is_empty() { return "0 of {listed}" }

  essentials = troubled.count(combination => combination.kind is :essential)
  "{troubled.size.with_commas()} of {listed} ({essentials.with_commas()} essential), "
    + "weight {total_weight(troubled)} of {total_weight(keyboard.combinations)}"
}

fn total_weight(combinations: [Combination]) -> Text {
  combinations.sum(combination => i128(combination.weight)).text().with_commas()
}

fn title(keyboard: Keyboard, combination: Combination) -> Text {
  names = combination.keys.map(key => keyboard.names[key]).join("+")
  "{names} ({combination.kind.name}, weight {combination.weight.with_commas()})"
}

fn path(keyboard: Keyboard, layout: Layout, found: Bypass) -> Text {
  var text = wire_name(:row(found.key.row))
  for hop in found.path {
    text.add(" -[{name_at(keyboard, layout, hop.through)}]- {wire_name(hop.to)}")
  }

  text
}

fn wire_name(wire: Wire) -> Text {
  match wire {
    :row(row) => "row {row}"
    :column(column) => "column {column}"
  }
}

fn name_at(keyboard: Keyboard, layout: Layout, crossing: Crossing) -> Text {
  keyboard.names[layout.key_at(crossing) else panic("a bypass only names crossings with keys")]
}
