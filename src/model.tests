// A slow and obvious model of the wiring, and small boards to try it on. The model uses the
// program's types, but none of its logic.
import ./matrix { Crossing, Matrix }

pub data Board { matrix: Matrix, held: List<Crossing> }

// Reads a picture such as "Xo X.", which has a word for each row. X is a key that's held, o is a
// key that isn't, and a dot is an empty crossing.
pub fn board(picture: Str) -> Board {
  rows = picture.words().list()
  var matrix = Matrix(rows.size, rows[0].size), held = List<Crossing>()
  for row, cells in rows {
    for column, cell in cells.bytes {
      if cell != '.' { matrix.add_key(Crossing { row, column }) }
      if cell == 'X' { held.push(Crossing { row, column }) }
    }
  }

  Board { matrix, held }
}

pub table Cell | symbol: Str {
  empty        | "."
  idle         | "o"
  held         | "X"
}

pub type Cells = [[Cell; 5]; 4]

pub fn board_of(cells: Cells) -> Board {
  board(cells.map(row => row.map(cell => cell.symbol).join("")).join(" "))
}

// Scans as firmware does: drives each key's row, lets the current spread, and looks at its column.
pub fn scan(keys: [Crossing], held: [Crossing]) -> List<Crossing> {
  keys.filter(key => {
    var rows: List<Size> = [key.row], columns = List<Size>()
    for _ in held {
      for switch in held {
        if rows.has(switch.row) or columns.has(switch.column) {
          rows.push_unique(switch.row)
          columns.push_unique(switch.column)
        }
      }
    }

    columns.has(key.column)
  })
}

// Whether pressing or releasing one key gives a combination that scans the same.
pub fn is_ambiguous(keys: [Crossing], held: [Crossing]) -> Bool {
  reading = scan(keys, held)
  reading.size > held.size
    or held.any(key => scan(keys, held.filter(other => other != key)) == reading)
}

pub fn subsets(keys: [Crossing], max_size: Int) -> List<List<Crossing>> {
  var all: List<List<Crossing>> = [[]]
  for key in keys {
    all += all.filter(subset => subset.size < max_size).map(subset => subset + [key])
  }

  all
}
