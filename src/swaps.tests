import random
import ./keyboard { Kind }
import ./matrix { Crossing }
import ./model
import ./parser { parse }

fn suggestions(description: Str, max_swaps: Size? = none) -> List<Text> {
  keyboard = parse(description)
  suggest(keyboard, Layout(keyboard), max_swaps)
    .map(swap => keyboard.names[swap.first] + keyboard.names[swap.second])
}

// The only swap that's allowed fixes A+B+D and troubles A+B+C.
const dilemma = "row A B C\nrow D E F\npin A B E F\n"

test "a lighter shortcut gives way to a heavier one, but not to an equal" {
  expect suggestions(dilemma + "shortcut 2 A B D\nshortcut 1 A B C") == ["CD"]
  expect suggestions(dilemma + "shortcut 2 A B D\nshortcut 2 A B C") == []
}

test "an essential shortcut isn't broken for any weight, or for other essential ones" {
  expect suggestions(dilemma + "shortcut {Int.max_value()} A B D\nessential 1 A B C") == []
  expect suggestions(dilemma + "essential 9 A B D\nessential 9 C E F\nessential 1 A B C") == []
}

test "a troubled essential shortcut is fixed at any cost, and then stays fixed" {
  expect suggestions(dilemma + "essential 1 A B D\nshortcut 1000 A B C") == ["CD"]
}

// A+B+D+E is troubled, since its keys mask one another, but it reads as just those four. After the
// swap, it would read as all six.
test "an essential shortcut that shows no phantom isn't given one" {
  expect suggestions(dilemma + "essential 9 A B D E\n{each("typing", "essential")} 1 A B D") == []
}

test "a pinned key stays, even if an essential shortcut needs it to move" {
  expect suggestions(dilemma + "essential 1 A B D\npin {each("C", "D")}") == []
}

test "reach limits both keys of a swap, and any one of a key's lines may allow it" {
  (home, away) = each(("reach 0 2 C", "reach 1 0 C"), ("reach 1 0 D", "reach 0 2 D"))
  expect suggestions(dilemma + "essential 1 A B D\n{home}") == []
  expect suggestions(dilemma + "essential 1 A B D\n{home}\n{away}") == ["CD"]
}

test "two reach lines don't allow the rows of one with the columns of the other" {
  expect suggestions(dilemma + "essential 1 A B D\nreach 0 * C\nreach 1 1-2 C") == []
}

test "a pinned key stays, even if it has a reach" {
  expect suggestions(dilemma + "essential 1 A B D\npin C\nreach * * C") == []
}

test "of equally good swaps, the one that moves less used keys is taken" {
  description = "row A B C\nrow D E F\npin A B E\nshortcut 2 A B D\n"
  expect suggestions(description) == ["CD"]
  expect suggestions(description + "shortcut 1 C E") == ["DF"]
}

test "nothing is suggested with no combinations, or a limit of 0" {
  expect suggestions(dilemma) == []
  expect suggestions(dilemma + "essential 1 A B D", max_swaps: 0) == []
}

// Small weights make ties common.
fn random_description(seed: u64) -> Text {
  var rng = random.new(seed), text = ""
  names = "A B C D E F G H I J".words().list()
  var cells = names + ["--", "--"]
  rng.shuffle(edit cells)
  for row in cells.chunks(4) { text.add("row {row.join(" ")}\n") }
  for name in rng.sample(names, rng.below(4)) { text.add("pin {name}\n") }
  for _ in 0..rng.below(10) {
    kind = Kind.all[rng.below(Kind.all.size)]
    keys = rng.sample(names, 2 + rng.below(4))
    text.add("{kind.name} {1 + rng.below(4)} {keys.join(" ")}\n")
  }

  text
}

fn clean_in(keyboard: Keyboard, places: [Crossing]) -> List<Combination> {
  keyboard.combinations.filter(
    listed => not model.is_ambiguous(places, listed.keys.map(key => places[key]))
  )
}

fn reads_right(places: [Crossing], listed: Combination) -> Bool {
  model.scan(places, listed.keys.map(key => places[key])).size == listed.keys.size
}

fn score(clean: [Combination], disturbed: [Combination]) -> (Int, Int, Int) {
  essentials = clean.count(listed => listed.kind is :essential)
  (essentials, clean.sum(listed => listed.weight), -disturbed.sum(listed => listed.weight))
}

// Scores every swap from scratch, by scanning.
fn plain_suggestions(keyboard: Keyboard, places: [Crossing]) -> List<Text> {
  clean = clean_in(keyboard, places)
  working = keyboard.combinations.filter(
    listed => listed.kind is :essential and reads_right(places, listed)
  )
  var best_score = score(clean, []), best: (Text, List<Crossing>)? = none
  for first, first_name in keyboard.names {
    for second, second_name in keyboard.names {
      var moved = copy places
      moved.swap(first, second)
      now_clean = clean_in(keyboard, moved)
      if keyboard.pinned.any(key => moved[key] != places[key]) { continue }
      if clean.any(listed => listed.kind is :essential and not now_clean.has(listed)) { continue }
      if working.any(listed => not reads_right(moved, listed)) { continue }
      disturbed =
        keyboard.combinations.filter(listed => listed.keys.any(key => moved[key] != places[key]))
      if score(now_clean, disturbed) > best_score {
        best_score = score(now_clean, disturbed)
        best = (first_name + second_name, moved)
      }
    }
  }

  (names, next) = best else return []
  [names] + plain_suggestions(keyboard, next)
}

test "takes the best allowed swap each time, until none helps" (seed: u64) {
  description = random_description(seed)
  keyboard = parse(description)
  expected = plain_suggestions(keyboard, keyboard.matrix.keys)
  expect suggestions(description) == expected
  expect suggestions(description, max_swaps: 1) == expected.first_items(1)
}
