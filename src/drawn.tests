// Draws descriptions of keyboards, and keeps what each one says, so that a test needn't ask the
// parser.
import random

pub data Listing { kind: Text, weight: Int, names: List<Text> }

// A reach line, with its wires written out.
pub data Region { rows: List<Int>, columns: List<Int>, names: List<Text> }

pub data Description {
  grid: List<List<Text>>,  // the rows, with -- at an empty crossing
  pins: List<Text>,
  regions: List<Region>,
  listings: List<Listing>,
  text: Text,
}

// What a description is drawn from. A value that's repeated in a list is drawn more often.
pub data Style {
  row_counts: List<Int>,
  column_counts: List<Int>,
  empty_count: Int?,  // if it's none, up to half of the crossings are empty
  listing_sizes: List<Int>,
  weights: List<Int>,
}

// Small weights make ties common, and the largest add up to more than an Int holds.
pub const varied = Style {
  row_counts: [1, 2, 2, 3, 3, 3, 4, 4],
  column_counts: [1, 2, 3, 3, 3, 4, 4, 5],
  empty_count: none,
  listing_sizes: [1, 2, 3, 3, 3, 4, 4, 5, 6, 8],
  weights: [1, 1, 2, 2, 3, 1000, Int.max_value() - 1, Int.max_value()],
}

// These give the search a lot to do, and many ties to break.
pub const crowded = Style {
  row_counts: [3],
  column_counts: [4],
  empty_count: 2,
  listing_sizes: [2, 3, 4, 5],
  weights: [1, 2, 3, 4],
}

pub fn can_reach(regions: [Region], name: Str, row: Int, column: Int) -> Bool {
  own = regions.filter(region => region.names.has(name))
  own.is_empty() or own.any(region => region.rows.has(row) and region.columns.has(column))
}

// Many of these look like one another, or like the words of a description or a report.
const key_names = "A a AA B Ctrl Ctrl2 é 界 7 # #1 + A+B - --- -[A]- row pin typing with masked"

pub fn description(seed: u64, style: Style = varied) -> Description {
  var rng = random.new(seed)
  grid = draw_grid(edit rng, style)
  names = grid.flat_map(row => row).filter(name => name != "--")

  var pin_lines = List<List<Text>>()
  for _ in 0..rng.below(3) {
    pin_lines.push(rng.sample(names, 1 + rng.below(min(3, names.size))))
  }

  var listings = List<Listing>()
  for _ in 0..rng.below(14) {
    is_repeat = not listings.is_empty() and rng.chance(0.2)
    listings.push(
      if is_repeat {
        draw_repeat(edit rng, style, listings)
      } else {
        draw_listing(edit rng, style, names)
      }
    )
  }

  (regions, reach_lines) = draw_reach(edit rng, grid, names)
  lines = interleave(edit rng, [
    grid.map(row => "row {row.join(" ")}"),
    pin_lines.map(pinned => "pin {pinned.join(" ")}"),
    reach_lines,
    listings.map(listing => "{listing.kind} {listing.weight} {listing.names.join(" ")}"),
    rng.sample(["", " ", "# pin A", "#row A B", "# essential 1 A"], rng.below(4))
      .map(line => copy line),
  ])

  Description {
    grid,
    pins: pin_lines.flat_map(pinned => pinned),
    regions,
    listings,
    text: draw_text(edit rng, lines),
  }
}

fn pick(edit rng: random.Rng, choices: [Str]) -> Text { choices[rng.below(choices.size)] }

fn pick_number(edit rng: random.Rng, choices: [Int]) -> Int { choices[rng.below(choices.size)] }

// A grid has at least one key, and may have wires with none.
fn draw_grid(edit rng: random.Rng, style: Style) -> List<List<Text>> {
  row_count = pick_number(edit rng, style.row_counts)
  column_count = pick_number(edit rng, style.column_counts)
  size = row_count * column_count
  key_count = size - (style.empty_count else rng.below(size / 2 + 1))
  var cells = rng.sample(key_names.words().list(), key_count).map(name => copy name)
  cells.grow_to(size, "--")
  rng.shuffle(edit cells)
  cells.chunks(column_count).map(row => copy row)
}

// Half of the descriptions have no reach lines.
fn draw_reach(
  edit rng: random.Rng,
  grid: [List<Text>],
  names: [Text],
) -> (List<Region>, List<Text>) {
  var regions = List<Region>(), lines = List<Text>()
  for _ in 0..[0, 0, 0, 1, 2, 4][rng.below(6)] {
    (rows, row_list) = draw_wires(edit rng, grid.size)
    (columns, column_list) = draw_wires(edit rng, grid[0].size)
    limited = rng.sample(names, 1 + rng.below(names.size))
    lines.push("reach {row_list} {column_list} {limited.join(" ")}")
    regions.push(Region { rows, columns, names: limited })
  }

  // Each key has to start within its reach.
  for row, cells in grid {
    for column, name in cells {
      if can_reach(regions, name, row, column) { continue }
      lines.push("reach {row} {column} {name}")
      regions.push(Region { rows: [row], columns: [column], names: [name] })
    }
  }

  (regions, lines)
}

fn draw_wires(edit rng: random.Rng, wire_count: Int) -> (List<Int>, Text) {
  if rng.chance(0.3) { return (List.filled_by(wire_count, wire => wire), "*") }

  var wires = List<Int>(), items = List<Text>()
  for _ in 0..=rng.below(2) {
    first = rng.below(wire_count)
    last = first + rng.below(wire_count - first)
    for wire in first..=last { wires.push(wire) }
    items.push(if first == last and rng.chance(0.8) { "{first}" } else { "{first}-{last}" })
  }

  (wires, items.join(","))
}

fn draw_listing(edit rng: random.Rng, style: Style, names: [Text]) -> Listing {
  Listing {
    kind: pick(edit rng, ["essential", "shortcut", "typing"]),
    weight: pick_number(edit rng, style.weights),
    names: rng.sample(names, min(pick_number(edit rng, style.listing_sizes), names.size)),
  }
}

// Lists some keys again: just as before, or in another order with a kind and weight of their own.
fn draw_repeat(edit rng: random.Rng, style: Style, listings: [Listing]) -> Listing {
  earlier = listings[rng.below(listings.size)]
  if rng.chance(0.6) { return earlier }
  Listing { ..draw_listing(edit rng, style, earlier.names), names: earlier.names.reversed() }
}

// Mixes the groups, and keeps the order within each.
fn interleave(edit rng: random.Rng, take groups: List<List<Text>>) -> List<Text> {
  var turns = List<Size>()
  for at, group in groups { turns.grow_by(group.size, at) }
  rng.shuffle(edit turns)
  turns.map(at => groups[at].remove(0))
}

fn draw_text(edit rng: random.Rng, lines: [Text]) -> Text {
  spaced = lines.map(line => {
    pick(edit rng, ["", "", "\u{feff}"])
      + pick(edit rng, ["", "", " ", "\t"])
      + line.replace(" ", pick(edit rng, [" ", "   ", "\t"]))
  })

  spaced.join(pick(edit rng, ["\n", "\r\n"])) + pick(edit rng, ["", "\n"])
}
