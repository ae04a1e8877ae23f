// What the lines of the report have to say, for its claims. It shares no code with the report.
import ./bypass { Bypass }
import ./keyboard { Combination, KeyId, Keyboard }
import ./layout { Layout }
import ./matrix { Crossing, Wire }

pub spec fn name(keyboard: Keyboard, key: Int) -> [u8] { keyboard.names.get(key) else "--" }

pub spec fn name_at(keyboard: Keyboard, layout: Layout, crossing: Crossing) -> [u8] {
  name(keyboard, layout.crossings.find(crossing) else -1)
}

pub spec fn title(keyboard: Keyboard, listed: Combination) -> [u8] {
  listed.keys.map(key => name(keyboard, key)).join("+")
    + " ({listed.kind.name}, weight "
    + decimal_with_commas(listed.weight)
    + ")"
}

pub spec fn wire(wire: Wire) -> [u8] {
  match wire {
    :row(row) => "row {row}"
    :column(column) => "column {column}"
  }
}

pub spec fn path(keyboard: Keyboard, layout: Layout, found: Bypass) -> [u8] {
  wire(:row(found.key.row)) + found.path.flat_map(
    hop => " -[".bytes + name_at(keyboard, layout, hop.through) + "]- " + wire(hop.to)
  )
}

// A key is masked if it's one of the combination's own, and otherwise a phantom.
pub spec fn bypass_line(
  keyboard: Keyboard,
  layout: Layout,
  listed: Combination,
  found: Bypass,
) -> [u8] {
  is_held = any key in listed.keys { layout.crossings.get(key) == found.key }
  effect: [u8] = if is_held { "  masked " } else { "  phantom " }
  effect + name_at(keyboard, layout, found.key) + ": " + path(keyboard, layout, found) + "\n"
}

pub spec fn explanation(
  keyboard: Keyboard,
  layout: Layout,
  listed: Combination,
  bypasses: [Bypass],
) -> [u8] {
  "\n".bytes
    + title(keyboard, listed)
    + "\n"
    + bypasses.flat_map(found => bypass_line(keyboard, layout, listed, found))
}

pub spec fn total_weight(listed: [Combination]) -> [u8] {
  decimal_with_commas(listed.sum(each => each.weight))
}

pub spec fn summary(keyboard: Keyboard, troubled: [Combination]) -> [u8] {
  listed = keyboard.combinations
  noun: [u8] = if listed.size == 1 { " listed combination" } else { " listed combinations" }
  share = decimal_with_commas(troubled.size) + " of " + decimal_with_commas(listed.size) + noun
  if troubled.is_empty() { return share }

  essentials = decimal_with_commas(troubled.count(each => each.kind is :essential))
  share
    + " ("
    + essentials
    + " essential), weight "
    + total_weight(troubled)
    + " of "
    + total_weight(listed)
}
