// Explains an ambiguous combination by the paths that current takes around its bypassed keys.
import ./ambiguity { is_bypassed }
import ./matrix { Crossing, Matrix, Wire }
import ./nets { Nets }

// Current passes through a held key to its other wire.
pub data Hop { through: Crossing, to: Wire }

// The path leads from the key's row to its column.
pub data Bypass { key: Crossing, path: List<Hop> }

pub spec fn Hop.starts_at(self, wire: Wire) -> Bool {
  (wire == :row(@through.row) and @to == :column(@through.column))
    or (wire == :column(@through.column) and @to == :row(@through.row))
}

pub spec fn is_path(held: [Crossing], from: Wire, path: [Hop], to: Wire) -> Bool {
  wires = [from] + path.map(hop => hop.to)
  wires[path.size] == to
    and every at, hop in path { held.has(hop.through) and hop.starts_at(wires[at]) }
}

// Returns the phantom and masked keys, in the matrix's order.
pub fn find_all(matrix: Matrix, held: [Crossing]) -> List<Bypass> {
  proved require matrix.has_all(held)

  // An empty crossing is never reported.
  claim every found in result { matrix.keys.has(found.key) }
  claim every key in matrix.keys {
    is_bypassed(held, key) == result.any(found => found.key == key)
  }

  claim every found in result { found.is_traceable(held) }

  var bypasses = List<Bypass>()
  for at, key in matrix.keys {
    invariant every found in bypasses {
      matrix.keys.has(found.key) and is_bypassed(held, found.key) and found.is_traceable(held)
    }

    invariant every done in matrix.keys[..at] {
      if is_bypassed(held, done) { bypasses.any(found => found.key == done) }
    }

    others = held.filter(other => other != key)
    if not Nets(matrix, others).reads_pressed(key) { continue }
    path = shortest_path(others, :row(key.row), :column(key.column))
      else panic("two wires of one net have a path between them")
    bypasses.push(Bypass { key, path })
  }

  bypasses
}

pub spec fn Bypass.is_traceable(self, held: [Crossing]) -> Bool {
  is_path(ambiguity.released(held, @key), :row(@key.row), @path, :column(@key.column))
}

fn other_wire(key: Crossing, wire: Wire) -> Wire? {
  match wire {
    :row(row) if row == key.row => :column(key.column)
    :column(column) if column == key.column => :row(key.row)
    else => none
  }
}

fn shortest_path(held: [Crossing], from: Wire, to: Wire) -> List<Hop>? {
  claim if result is some(path) { is_path(held, from, path, to) }

  var queue = Deque<(Wire, List<Hop>)>(), seen = Set.of([from])
  queue.push_back((from, []))
  while queue.pop_front() is some((wire, path)) {
    invariant every (end, hops) in queue { is_path(held, from, hops, end) }

    if wire == to { return path }
    for key in held {
      next = other_wire(key, wire) else continue
      if seen.add(next) {
        queue.push_back((next, path + [Hop { through: key, to: next }]))
      }
    }
  }

  none
}
