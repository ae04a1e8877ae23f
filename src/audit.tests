// Reads a report as a firmware developer would: traces each path on the grid, and makes each step
// by hand. It takes the choice of paths and steps from the report, checks them against the rules,
// and expects every other word. It uses none of the program's logic.
import ./drawn { Description, Listing }
import ./matrix { Crossing }
import ./model

// The options that the command was given.
pub data Request { max_steps: Size? = none, may_move: Bool = false, min_weight: Int? = none }

type Grid { rows: List<List<Text>> }

fn Grid.crossings(self) -> List<Crossing> {
  var crossings = List<Crossing>()
  for row, names in @rows {
    for column in 0..names.size { crossings.push(Crossing { row, column }) }
  }

  crossings
}

fn Grid.keys(self) -> List<Crossing> { @crossings().filter(key => @name_at(key) != "--") }

fn Grid.name_at(self, key: Crossing) -> Text { @rows[key.row][key.column] }

fn Grid.place_of(self, name: Str) -> Crossing {
  @keys().first_where(key => @name_at(key) == name) else panic("{name} isn't a key")
}

fn Grid.held(self, listing: Listing) -> List<Crossing> {
  listing.names.map(name => @place_of(name))
}

fn Grid.is_troubled(self, listing: Listing) -> Bool { model.is_ambiguous(@keys(), @held(listing)) }

// The essential listings for which a scan finds just the keys that are held.
fn Grid.working_essentials(self, listings: [Listing]) -> List<Listing> {
  listings.filter(listing => {
    listing.kind == "essential" and model.scan(@keys(), @held(listing)).size == listing.names.size
  })
}

fn Grid.keeps_working(self, before: Grid, listings: [Listing]) -> Bool {
  worked = before.working_essentials(listings)
  @working_essentials(worked) == worked
}

// Light essential listings are protected like any other.
fn Grid.keeps_essentials(self, before: Grid, given: Description) -> Bool {
  @keeps_working(before, given.listings) and given.listings.all(listing => {
    listing.kind != "essential" or before.is_troubled(listing) or not @is_troubled(listing)
  })
}

// The names of the keys that a scan finds, by row and then column.
fn Grid.reading(self, listing: Listing) -> List<Text> {
  model.scan(@keys(), @held(listing)).map(key => @name_at(key))
}

fn Grid.new_phantoms(self, before: Grid, listing: Listing) -> List<Text> {
  was_read = before.reading(listing)
  @reading(listing).filter(name => not was_read.has(name))
}

fn Grid.keeps_pins(self, given: Description) -> Bool {
  start = Grid { rows: given.grid }
  given.pins.all(name => @place_of(name) == start.place_of(name))
}

fn Grid.is_within_reach(self, given: Description) -> Bool {
  @keys().all(key => drawn.can_reach(given.regions, @name_at(key), key.row, key.column))
}

// Essential listings come first, then the heaviest, and then the first that was listed.
fn Grid.troubled_listings(self, listings: [Listing]) -> List<Listing> {
  var ordered = List<Listing>()
  for listing in listings.filter(listing => @is_troubled(listing)) {
    ordered.insert(ordered.count(earlier => rank(earlier) >= rank(listing)), listing)
  }

  ordered
}

fn rank(listing: Listing) -> (Bool, Int) { (listing.kind == "essential", listing.weight) }

fn essentials(listings: [Listing]) -> List<Listing> {
  listings.filter(each => each.kind == "essential")
}

fn weight(listings: [Listing]) -> i128 { listings.sum(each => i128(each.weight)) }

fn title(listing: Listing) -> Text {
  plus = if listing.names.join("").contains("+") { " + " } else { "+" }
  "{listing.names.join(plus)} ({listing.kind}, weight {listing.weight.with_commas()})"
}

fn summary(troubled: [Listing], listings: [Listing]) -> Text {
  share = "{troubled.size} of {listings.size.with_noun("listed combination")}"
  if troubled.is_empty() { return share }

  weights = [troubled, listings].map(some_listings => weight(some_listings).text().with_commas())
  "{share} ({essentials(troubled).size} essential), weight {weights[0]} of {weights[1]}"
}

type Reader {
  given: Description,
  request: Request,
  weighed: List<Listing>,  // the listings that aren't light
  lines: List<Text>,       // the lines of the report that are yet to be read
}

fn Reader.light_count(self) -> Int { @given.listings.size - @weighed.size }

fn Reader.min_weight_text(self) -> Text {
  (@request.min_weight else panic("nothing is light without a cut-off")).with_commas()
}

fn Reader.next(edit self) -> Text {
  expect not @lines.is_empty()
  @lines.remove(0)
}

fn Reader.expect_lines(edit self, lines: [Text]) {
  for line in lines { expect @next() == line }
}

fn Reader.expect_words(edit self, words: [Text]) {
  expect @next().words().map(word => copy word) == words
}

fn Reader.expect_titles(edit self, label: Str, listings: [Listing]) {
  @expect_lines(listings.map(listing => "  {label} {title(listing)}"))
}

pub fn check_report(given: Description, request: Request, report: Str) {
  var reader = Reader {
    given,
    request,
    weighed: given.listings.filter(listing => listing.weight >= (request.min_weight else 1)),
    lines: report.split('\n').map(line => copy line),
  }

  grid = Grid { rows: given.grid }
  wires = "{grid.rows.size.with_noun("row")} and {grid.rows[0].size.with_noun("column")}"
  reader.expect_lines(["{grid.keys().size.with_noun("key")} on {wires}", ""])
  reader.check_counts(grid)
  reader.check_troubles(grid)
  reader.check_suggestions(grid)
  expect reader.lines == [""]
}

fn Reader.check_counts(edit self, grid: Grid) {
  keys = grid.keys()
  @expect_words(["Keys", "held", "Combinations", "Clean", "Ambiguous"])
  all = model.subsets(keys, 5)
  for size in 1..=5 {
    combinations = all.filter(held => held.size == size)
    ambiguous = combinations.count(held => model.is_ambiguous(keys, held))
    numbers = [size, combinations.size, combinations.size - ambiguous, ambiguous]
    @expect_words(numbers.map(number => number.with_commas()))
  }

  @expect_lines([""])
}

fn Reader.check_troubles(edit self, grid: Grid) {
  troubled = grid.troubled_listings(@weighed)
  @expect_lines(["Troubled: {summary(troubled, @weighed)}"])
  if @light_count() > 0 {
    light = @light_count().with_noun("listed combination")
    @expect_lines(["Left out: {light} lighter than {@min_weight_text()}"])
  }

  @expect_lines([""])
  for listing in troubled {
    @expect_lines([title(listing)])
    held = grid.held(listing)
    for key in grid.keys() {
      others = held.filter(other => other != key)
      if model.scan([key], others).is_empty() { continue }
      effect = if listing.names.has(grid.name_at(key)) { "masked" } else { "phantom" }
      (heading, path) = @next().cut_text(": ")
      expect heading == "  {effect} {grid.name_at(key)}"
      check_path(grid, others, key, path else "")
    }

    @expect_lines([""])
  }
}

// A path such as "row 1 -[B]- column 2" has to lead around `key`, through the fewest of `others`.
fn check_path(grid: Grid, others: [Crossing], key: Crossing, path: Str) {
  words = path.split(' ').list()
  expect words.size % 3 == 2
  wires = words.chunks(3).map(step => "{step[0]} {step[1]}")
  expect wires[0] == "row {key.row}" and wires[wires.size - 1] == "column {key.column}"
  for at in 1..wires.size {
    expect others.any(through => {
      words[3 * at - 1] == "-[{grid.name_at(through)}]-"
        and wires[at - 1..at + 1].sorted() == ["column {through.column}", "row {through.row}"]
    })
  }

  hop_count = wires.size - 1
  expect model.subsets(others, hop_count - 1).all(fewer => model.scan([key], fewer).is_empty())
}

fn Reader.check_suggestions(edit self, start: Grid) {
  var grid = start, step_count = 0, has_moved = false
  if grid.troubled_listings(@weighed).is_empty() { return @expect_lines(["No swaps are needed."]) }

  if @lines[0].starts_with("Make") {
    noun = if @request.may_move { "changes" } else { "swaps" }
    @expect_lines(["Make these {noun} in order. You can stop after any of them.", ""])
    while step_count == 0 or @lines[0] != "The grid after these {noun}:" {
      step_count += 1
      after = @check_step(grid, step_count)
      if after.keys() != grid.keys() { has_moved = true }
      grid = after
    }

    @expect_lines(["The grid after these {noun}:", ""])
    for names in grid.rows { @expect_words(["row"] + names) }
    @expect_lines([""])
  }

  if has_moved {
    @expect_lines(["The counts after these changes:", ""])
    @check_counts(grid)
  }

  if @request.max_steps is some(limit) { expect step_count <= limit }
  left = grid.troubled_listings(@weighed)
  if left.is_empty() and @light_count() == 0 {
    @expect_lines(["Every listed combination is now clean."])
  } else if left.is_empty() {
    @expect_lines(["Every combination of weight {@min_weight_text()} or more is now clean."])
  } else if step_count == @request.max_steps {
    @expect_lines(["The search stopped at --max-swaps."])
  } else {
    kinds = if @request.may_move { "swap or move" } else { "swap" }
    @expect_lines(["No single allowed {kinds} improves on that."])
    expect @gains(grid).all(gain => gain <= (0, 0))
  }

  @expect_titles("still troubled:", left)
}

// Returns the grid after a line such as "1. Move A (row 0, column 1) to row 2, column 0".
fn Reader.follow_step(edit self, before: Grid, number: Int) -> Grid {
  line = @next()
  words = line.words().list()
  expect words.size > 8
  first = words[2]
  if @request.may_move and words[1] == "Move" {
    to = before.crossings().first_where(to => {
      line == "{number}. Move {before.placed(first)} to row {to.row}, column {to.column}"
    }) else panic("not a move: {line}")

    expect before.name_at(to) == "--"
    return before.exchanged(before.place_of(first), to)
  }

  second = words[8]
  expect line == "{number}. Swap {before.placed(first)} with {before.placed(second)}"
  before.exchanged(before.place_of(first), before.place_of(second))
}

// Returns the grid after the step.
fn Reader.check_step(edit self, before: Grid, number: Int) -> Grid {
  after = @follow_step(before, number)
  was_troubled = before.troubled_listings(@weighed)
  troubled = after.troubled_listings(@weighed)
  broken = troubled.filter(listing => not before.is_troubled(listing))
  expect @allows(before, after)
  expect gain(was_troubled, troubled) > (0, 0)
  expect gain(was_troubled, troubled) == @gains(before).max()

  @expect_titles("fixes", was_troubled.filter(listing => not after.is_troubled(listing)))
  @expect_titles("breaks", broken)
  for listing in essentials(troubled) {
    for name in after.new_phantoms(before, listing) {
      @expect_titles("new phantom {name} in", [listing])
    }
  }

  @expect_lines(["  now troubled: {summary(troubled, @weighed)}", ""])
  after
}

fn Grid.placed(self, name: Str) -> Text {
  "{name} (row {@place_of(name).row}, column {@place_of(name).column})"
}

// Either crossing may be empty.
fn Grid.exchanged(self, a: Crossing, b: Crossing) -> Grid {
  var rows = @rows
  rows[a.row][a.column] = @name_at(b)
  rows[b.row][b.column] = @name_at(a)
  Grid { rows }
}

// The same keys are one shortcut, however often they're listed, and in whatever order.
fn essential_shortcuts(listings: [Listing]) -> Set<List<Text>> {
  Set.of(essentials(listings).map(each => each.names.sorted()))
}

fn gain(was_troubled: [Listing], troubled: [Listing]) -> (Int, i128) {
  (
    essential_shortcuts(was_troubled).size - essential_shortcuts(troubled).size,
    weight(was_troubled) - weight(troubled),
  )
}

// The gain of each step that's allowed.
fn Reader.gains(self, before: Grid) -> List<(Int, i128)> {
  was_troubled = before.troubled_listings(@weighed)
  places = if @request.may_move { before.crossings() } else { before.keys() }
  var found = List<(Int, i128)>()
  for at, first in places {
    for second in places[..at] {
      after = before.exchanged(first, second)
      if @allows(before, after) {
        found.push(gain(was_troubled, after.troubled_listings(@weighed)))
      }
    }
  }

  found
}

fn Reader.allows(self, before: Grid, after: Grid) -> Bool {
  after.keeps_pins(@given)
    and after.is_within_reach(@given)
    and after.keeps_essentials(before, @given)
    and @excuses_phantoms(before, after)
}

// A step may add a phantom to any essential listing only if it fixes one that isn't light.
fn Reader.excuses_phantoms(self, before: Grid, after: Grid) -> Bool {
  essentials(@given.listings).all(listing => after.new_phantoms(before, listing).is_empty())
    or essentials(@weighed)
      .any(listing => before.is_troubled(listing) and not after.is_troubled(listing))
}
