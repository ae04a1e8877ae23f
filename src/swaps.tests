import random
import ./drawn
import ./keyboard { Weight }
import ./parser { parse }
import ./plain_search

fn changes(
  description: Str,
  max_steps: Size?,
  may_move: Bool,
  min_weight: Weight = 1,
) -> List<Change> {
  var keyboard = parse(description)
  keyboard.leave_out_lighter_than(min_weight)
  suggest(keyboard, Layout(keyboard), max_steps, may_move).map(step => step.change)
}

// A swap is written as its two keys, and a move as its key, row and column.
fn suggestions(
  description: Str,
  max_steps: Size? = none,
  may_move: Bool = false,
  min_weight: Weight = 1,
) -> List<Text> {
  names = parse(description).names
  changes(description, max_steps, may_move, min_weight).map(change => match change {
    :swap(first, second) => names[first] + names[second]
    :move(key, to) => "{names[key]}{to.row}{to.column}"
  })
}

fn with_moves(description: Str) -> List<Text> { suggestions(description, may_move: true) }

// The only swap that's allowed fixes A+B+D and troubles A+B+C.
const dilemma = "row A B C\nrow D E F\npin A B E F\n"

test "a lighter shortcut gives way to a heavier one, but not to an equal" {
  expect suggestions(dilemma + "shortcut 2 A B D\nshortcut 1 A B C") == ["CD"]
  expect suggestions(dilemma + "shortcut 2 A B D\nshortcut 2 A B C") == []
}

test "an essential shortcut isn't broken for any weight, or for other essential ones" {
  expect suggestions(dilemma + "shortcut {Int.max_value()} A B D\nessential 1 A B C") == []
  expect suggestions(dilemma + "essential 9 A B D\nessential 9 C E F\nessential 1 A B C") == []
}

test "a troubled essential shortcut is fixed at any cost, and then stays fixed" {
  expect suggestions(dilemma + "essential 1 A B D\nshortcut 1000 A B C") == ["CD"]
}

// A+B+D+E is troubled, since its keys mask one another, but it reads as just those four. After the
// swap, it would read as all six.
test "an essential shortcut that shows no phantom isn't given one" {
  expect suggestions(dilemma + "essential 9 A B D E\n{each("typing", "essential")} 1 A B D") == []
}

test "a pinned key stays, even if an essential shortcut needs it to move" {
  expect suggestions(dilemma + "essential 1 A B D\npin {each("C", "D")}") == []
}

test "reach limits both keys of a swap, and any one of a key's lines may allow it" {
  (home, away) = each(("reach 0 2 C", "reach 1 0 C"), ("reach 1 0 D", "reach 0 2 D"))
  expect suggestions(dilemma + "essential 1 A B D\n{home}") == []
  expect suggestions(dilemma + "essential 1 A B D\n{home}\n{away}") == ["CD"]
}

test "two reach lines don't allow the rows of one with the columns of the other" {
  expect suggestions(dilemma + "essential 1 A B D\nreach 0 * C\nreach 1 1-2 C") == []
}

test "a pinned key stays, even if it has a reach" {
  expect suggestions(dilemma + "essential 1 A B D\npin C\nreach * * C") == []
}

test "of equally good swaps, the one that moves less used keys is taken" {
  description = "row A B C\nrow D E F\npin A B E\nshortcut 2 A B D\n"
  expect suggestions(description) == ["CD"]
  expect suggestions(description + "shortcut 1 C E") == ["DF"]
}

test "nothing is suggested with no combinations, or a limit of 0" {
  expect suggestions(dilemma) == []
  expect suggestions(dilemma + "essential 1 A B D", max_steps: 0) == []
}

const square = "row A B --\nrow C D --\nessential 1 A B C\n"

test "the least used key moves, to the first crossing that it can reach" {
  expect suggestions(square) == []
  expect with_moves(square) == ["D02"]
  expect with_moves(square + "reach 1 * D") == ["D12"]
  expect with_moves(square + each("pin D", "reach * 0-1 D")) == ["A02"]
}

// F's only move completes the rectangle of B, D and E.
test "a move can break a combination that doesn't hold its key, but not an essential one" {
  description = "row A -- B\nrow C D E\nrow F G H\npin A B C D E G H\ntyping 9 C E H\n"
  expect with_moves(description + "typing 8 B D E") == ["F01"]
  expect with_moves(description + each("typing 9 B D E", "essential 1 B D E")) == []
}

// A, B, D and E mask one another, and with C they connect the empty crossing's wires.
test "a move doesn't give an essential shortcut its first phantom" {
  description = "row A B C\nrow D E --\nrow F G H\npin A B C D E G H\ntyping 1 A B G\n"
  expect with_moves(description + "shortcut 9 A B C D E") == ["F12"]
  expect with_moves(description + "essential 9 A B C D E") == []
}

// C's move undoes one rectangle, and makes one with each of the other rows.
test "a move is taken over an equally good swap, unless it leaves more ambiguous triples" {
  description = "row A B --\nrow C D E\npin A B D\nreach 0-1 * C\ntyping 1 A B C\n"
  expect with_moves(description) == ["C02"]
  expect with_moves(description + "row -- F G\npin F G") == ["CE"]
}

// README.md gives this example.
test "moves can end worse than swaps alone" {
  description = "row A B C\nrow -- D E\nrow F G H\nessential 1 A C E H\nessential 1 B C D"
  expect suggestions(description) == ["BF", "GH"]
  expect with_moves(description) == ["B10"]
}

test "no step is made for a light combination, even if it's essential or listed often" {
  listings = "{each("typing", "shortcut", "essential")} 4 A B D\n".repeat(2)
  expect suggestions(dilemma + listings, min_weight: 4) == ["CD"]
  expect suggestions(dilemma + listings, min_weight: 5) == []
}

test "light combinations don't outweigh a step" {
  description = dilemma + "shortcut 5 A B D\ntyping 4 A B C\nshortcut 4 A B C"
  expect suggestions(description) == []
  expect suggestions(description, min_weight: 5) == ["CD"]
}

test "light combinations don't break a tie" {
  description = "row A B C\nrow D E F\npin A B E\nshortcut 2 A B D\n"
  expect suggestions(description + "{each("typing", "essential")} 1 C E", min_weight: 2) == ["CD"]
}

test "a swap doesn't break a light essential shortcut, or give one its first phantom" {
  description = dilemma + "shortcut 9 A B D\n"
  keys = each("A B C", "A B D E")
  expect suggestions(description + "shortcut 1 {keys}", min_weight: 2) == ["CD"]
  expect suggestions(description + "essential 1 {keys}", min_weight: 2) == []
}

test "a move doesn't break a light essential shortcut, or give one its first phantom" {
  (description, keys, step) = each(
    ("row A -- B\nrow C D E\nrow F G H\ntyping 9 C E H\n", "B D E", "F01"),
    ("row A B C\nrow D E --\nrow F G H\ntyping 9 A B G\n", "A B C D E", "F12"),
  )
  pinned = description + "pin A B C D E G H\n"
  expect suggestions(pinned + "shortcut 1 {keys}", may_move: true, min_weight: 2) == [step]
  expect suggestions(pinned + "essential 1 {keys}", may_move: true, min_weight: 2) == []
}

// The first swap fixes D+E+H too, and the second would trouble it again.
test "a light essential shortcut that a step happens to fix stays fixed" {
  description = "row A B C D\nrow E F G H\npin B D E F G\nshortcut 9 C E G\nshortcut 5 D G H\n"
  expect suggestions(description + "shortcut 1 D E H", min_weight: 2) == ["CH", "AH"]
  expect suggestions(description + "essential 1 D E H", min_weight: 2) == ["CH"]
}

// A+B+D keeps its place, but the key on its fourth corner would change from E to F.
test "a swap of two other keys gives a new phantom only if it fixes an essential shortcut" {
  description = "row A B C\nrow D E F\npin A B C D\nessential {each(1, 5)} A B D\n"
  expect suggestions(description + "shortcut 9 A C F", min_weight: 2) == []
  expect suggestions(description + "essential 2 A C F", min_weight: 2) == ["EF"]
}

test "fixing a light essential shortcut doesn't excuse a new phantom" {
  description = "row A B C\nrow D E F\npin A B C D\nessential 5 A B D\n"
  expect suggestions(description + "shortcut 9 A C F\nessential 1 A C F", min_weight: 2) == []
}

// The weights of a crowded description are 1 to 4.
type CutOff = Int where 2 <= it <= 4

test "takes the best allowed step each time, until none helps" (seed: u64, cut_off: CutOff) {
  given = drawn.description(seed, drawn.crowded)
  for min_weight in [1, Int(cut_off)] {
    for may_move in [false, true] {
      expected = plain_search.suggest(given, may_move, min_weight)
      expect changes(given.text, none, may_move, min_weight) == expected
      expect changes(given.text, 1, may_move, min_weight) == expected.first_items(1)
    }
  }
}

test "listing an essential shortcut again adds its weight, and nothing else" (seed: u64) {
  var rng = random.new(seed), as_essential = "", as_typing = ""
  description = drawn.description(seed, drawn.crowded).text.replace("shortcut", "essential") + "\n"
  keyboard = parse(description)
  for listed in keyboard.weighed.filter(listed => listed.kind is :essential) {
    for _ in 0..rng.below(4) {
      names = rng.sample(listed.keys, listed.keys.size).map(key => keyboard.names[key])
      as_essential.add("essential 1 {names.join(" ")}\n")
      as_typing.add("typing 1 {names.join(" ")}\n")
    }
  }

  for may_move in [false, true] {
    expect changes(description + as_essential, none, may_move)
      == changes(description + as_typing, none, may_move)
  }
}
