// A slow and obvious model of the search, which scores every step from scratch, by scanning. It
// uses the program's types, but none of its logic.
import ./drawn { Description, Listing }
import ./matrix { Crossing }
import ./model
import ./step_rules { Change }

// The keys are numbered in the order of the given grid, and `places` has the crossing of each.
type Board { names: List<Text>, places: List<Crossing> }

fn Board.new(given: Description) -> Board {
  var board = Board { names: [], places: [] }
  for row, names in given.grid {
    for column, name in names {
      if name == "--" { continue }
      board.names.push(name)
      board.places.push(Crossing { row, column })
    }
  }

  board
}

fn Board.place_of(self, name: Str) -> Crossing {
  @places[@names.find_where(each => each == name) else panic("{name} isn't a key")]
}

fn Board.held(self, listing: Listing) -> List<Crossing> {
  listing.names.map(name => @place_of(name))
}

fn Board.is_clean(self, listing: Listing) -> Bool {
  not model.is_ambiguous(@places, @held(listing))
}

// The keys that a scan finds, though they aren't held.
fn Board.phantoms(self, listing: Listing) -> Set<Text> {
  found = model.scan(@places, @held(listing))
  Set.of(@names.filter(name => found.has(@place_of(name)) and not listing.names.has(name)))
}

fn Board.ambiguous_triples(self) -> Int {
  model.subsets(@places, 3).count(held => held.size == 3 and model.is_ambiguous(@places, held))
}

fn Board.after(self, change: Change) -> Board {
  var board = self
  match change {
    :swap(first, second) => board.places.swap(first, second)
    :move(key, to) => board.places[key] = to
  }

  board
}

// What's asked for, and the board that the next step starts from.
type Search { given: Description, may_move: Bool, min_weight: Int, before: Board }

// Every change, in the order that breaks the last ties.
fn Search.all_changes(self) -> List<Change> {
  var moves = List<Change>(), swaps = List<Change>()
  for key in 0..@before.names.size {
    for row, names in @given.grid {
      for column in 0..names.size {
        to = Crossing { row, column }
        if @may_move and not @before.places.has(to) { moves.push(:move(key, to)) }
      }
    }

    for other in 0..@before.names.size { swaps.push(:swap(key, other)) }
  }

  moves + swaps
}

fn Search.weighed(self) -> List<Listing> {
  @given.listings.filter(listing => listing.weight >= @min_weight)
}

// Light ones are protected too.
fn Search.essentials(self) -> List<Listing> {
  @given.listings.filter(listing => listing.kind == "essential")
}

// The number of different essential shortcuts that are clean, and then the weight that's clean.
fn Search.score(self, board: Board) -> (Int, i128) {
  clean = @weighed().filter(listing => board.is_clean(listing))
  essentials = clean.filter(listing => listing.kind == "essential")
  (Set.of(essentials.map(listing => listing.names.sorted())).size, weight(clean))
}

fn weight(listings: [Listing]) -> i128 { listings.sum(listing => i128(listing.weight)) }

fn Search.has_moved(self, after: Board, names: [Text]) -> Bool {
  names.any(name => after.place_of(name) != @before.place_of(name))
}

fn Search.is_within_reach(self, after: Board) -> Bool {
  after.names.all(name => {
    place = after.place_of(name)
    drawn.can_reach(@given.regions, name, place.row, place.column)
  })
}

fn Search.breaks_an_essential(self, after: Board) -> Bool {
  @essentials().any(listing => {
    (@before.is_clean(listing) and not after.is_clean(listing))
      or (@before.phantoms(listing).is_empty() and not after.phantoms(listing).is_empty())
  })
}

fn Search.adds_a_phantom(self, after: Board) -> Bool {
  @essentials().any(listing => not @before.phantoms(listing).has_all(after.phantoms(listing)))
}

fn Search.fixes_an_essential(self, after: Board) -> Bool { @score(after).0 > @score(@before).0 }

fn Search.is_allowed(self, after: Board) -> Bool {
  not @has_moved(after, @given.pins)
    and @is_within_reach(after)
    and not @breaks_an_essential(after)
    and (not @adds_a_phantom(after) or @fixes_an_essential(after))
}

fn Search.helps(self, after: Board) -> Bool { @score(after) > @score(@before) }

// The step with the least is the best.
fn Search.rank(self, after: Board) -> (Int, i128, i128, Int) {
  (essentials, clean_weight) = @score(after)
  disturbed = @weighed().filter(listing => @has_moved(after, listing.names))
  (-essentials, -clean_weight, weight(disturbed), after.ambiguous_triples())
}

fn Search.best_change(self) -> Change? {
  @all_changes()
    .filter(change => @is_allowed(@before.after(change)) and @helps(@before.after(change)))
    .min_by(change => @rank(@before.after(change)))
}

pub fn suggest(given: Description, may_move: Bool, min_weight: Int) -> List<Change> {
  var search = Search { given, may_move, min_weight, before: Board(given) }, plan = List<Change>()
  while search.best_change() is some(change) {
    plan.push(change)
    search.before = search.before.after(change)
  }

  plan
}
