import ./parser { parse }

test "an empty crossing isn't a phantom" {
  expect troubles_section(parse("row A B\nrow C --\nshortcut 1 A B C"))
    == "Troubled: 0 of 1 listed combination\n"
}

test "explains phantom and masked keys, with essential shortcuts first and then by weight" {
  keyboard =
    parse("row A B\nrow C D\ntyping 2 A B C D\nshortcut 3 A B C\nessential 1 B C D\ntyping 9 A D")
  expect troubles_section(keyboard) == """
    Troubled: 3 of 4 listed combinations (1 essential), weight 6 of 15

    B+C+D (essential, weight 1)
      phantom A: row 0 -[B]- column 1 -[D]- row 1 -[C]- column 0

    A+B+C (shortcut, weight 3)
      phantom D: row 1 -[C]- column 0 -[A]- row 0 -[B]- column 1

    A+B+C+D (typing, weight 2)
      masked A: row 0 -[B]- column 1 -[D]- row 1 -[C]- column 0
      masked B: row 0 -[A]- column 0 -[C]- row 1 -[D]- column 1
      masked C: row 1 -[D]- column 1 -[B]- row 0 -[A]- column 0
      masked D: row 1 -[C]- column 0 -[A]- row 0 -[B]- column 1

    """
}

test "a plus in a key's name can't be taken for the one between keys" {
  report = troubles_section(parse("row X KP+ +1\nrow 1 Y KP\ntyping 1 X KP+ 1\ntyping 1 X KP +1"))
  expect report.contains("\nX + KP+ + 1 (typing, weight 1)\n")
  expect report.contains("\nX + KP + +1 (typing, weight 1)\n")
}

// A combination needs three keys to be troubled, so no smaller one is ever printed.
test "different combinations never have the same title" {
  keyboard = parse("row A B C + ++ A+ +B A+B B+C (typing, 1)")
  var lists: List<List<KeyId>> = [[]], seen = Set<Text>()
  for size in 1..=4 {
    lists = lists.flat_map(keys => {
      List
        .filled_by(keyboard.names.size, key => key)
        .filter(key => not keys.has(key))
        .map(key => keys + [key])
    })

    if size < 3 { continue }
    for keys in lists {
      text = title(keyboard, Combination { kind: :typing, weight: 1, keys })
      expect not seen.has(text)
      seen.add(text)
    }
  }
}

test "the largest weights add up" {
  keyboard = parse("row A B\nrow C D" + "\nshortcut {Int.max_value()} A B C".repeat(2))
  expect troubles_section(keyboard).contains("weight 18,446,744,073,709,551,614 of")
}

const dilemma = "row A B C\nrow D E F\npin A B E F\nshortcut 2 A B D\ntyping 1 A B C"

test "shows what a swap costs as well as what it fixes" {
  expect suggestions_section(parse(dilemma), none, may_move: false) == """
    Make these swaps in order. You can stop after any of them.

    1. Swap C (row 0, column 2) with D (row 1, column 0)
      fixes A+B+D (shortcut, weight 2)
      breaks A+B+C (typing, weight 1)
      now troubled: 1 of 2 listed combinations (0 essential), weight 1 of 3

    The grid after these swaps:

    row  A  B  D
    row  C  E  F

    No single allowed swap improves on that.
      still troubled: A+B+C (typing, weight 1)

    """
}

// The swap puts C between F and I. A+C+D+I keeps its phantoms, and C+D+E+F gets new ones.
test "names the new phantoms of each essential listing that isn't light, in order" {
  var keyboard = parse("""
    row A B C
    row D E F
    row G H I
    pin A B D E F H I
    essential 2 A B E G H
    essential 3 B E G H
    essential 2 A C D I
    essential 2 A C D
    essential 1 C D E F
    shortcut 2 C D E F
    typing 2 A B C
    """)
  keyboard.leave_out_lighter_than(2)
  expect suggestions_section(keyboard, none, may_move: false).contains("""
    1. Swap C (row 0, column 2) with G (row 2, column 0)
      fixes A+C+D (essential, weight 2)
      breaks A+B+C (typing, weight 2)
      new phantom F in B+E+G+H (essential, weight 3)
      new phantom I in B+E+G+H (essential, weight 3)
      new phantom F in A+B+E+G+H (essential, weight 2)
      new phantom C in A+B+E+G+H (essential, weight 2)
      new phantom I in A+B+E+G+H (essential, weight 2)
      now troubled: 5 of 6 listed combinations (3 essential), weight 11 of 13
    """)
}

test "says why there are no swaps" {
  left = "  still troubled: A+B+D (shortcut, weight 2)\n"
  expect suggestions_section(parse("row A"), none, may_move: false) == "No swaps are needed.\n"
  expect suggestions_section(parse(dilemma), 0, may_move: false)
    == "The search stopped at --max-swaps.\n{left}"
  expect suggestions_section(parse("{dilemma}\npin C"), none, may_move: false)
    == "No single allowed swap improves on that.\n{left}"
}

fn can_name_a_key(name: Str) -> Bool {
  keyboard = parse("row {name}") catch _ { return false }
  keyboard.names == [copy name]
}

// The library that lines up the grid drops or replaces some characters, which would rename a key.
test "the new grid keeps each character up to U+FFFF that a name may have" {
  var name = ""
  for code in 0..=0xffff {
    if Char.of(u32(code)) is some(c) and can_name_a_key("{c}") { name.push_char(c) }
  }

  expect name.char_count() > 60_000
  expect suggestions_section(parse(dilemma.replace("F", name)), none, may_move: false)
    .contains("\nrow  C  E  {name}\n")
}

test "the count of light combinations has commas, and an essential one isn't named" {
  var keyboard = parse("row A B\nrow C D\nessential 9 B C D" + "\ntyping 1 A B C".repeat(1203))
  keyboard.leave_out_lighter_than(10)
  expect troubles_section(keyboard)
    == "Troubled: 0 of 0 listed combinations\nLeft out: 1,204 listed combinations lighter than 10\n"
}
