// Explains an ambiguous combination by the paths that current takes around its bypassed keys.
part proofs/bypass

import ./ambiguity { is_bypassed }
import ./matrix { Crossing, Matrix, Wire, connects }
import ./nets { Nets }

// Current passes through a held key to its other wire.
pub data Hop { through: Crossing, to: Wire }

// The path leads from the key's row to its column.
pub data Bypass { key: Crossing, path: List<Hop> }

pub spec fn Hop.starts_at(self, wire: Wire) -> Bool {
  (wire == :row(@through.row) and @to == :column(@through.column))
    or (wire == :column(@through.column) and @to == :row(@through.row))
}

pub spec fn is_path(held: [Crossing], from: Wire, path: [Hop], to: Wire) -> Bool {
  wires = [from] + path.map(hop => hop.to)
  wires[path.size] == to
    and every at, hop in path { held.has(hop.through) and hop.starts_at(wires[at]) }
}

// Whether every path between the two wires passes through at least `hop_count` keys.
pub spec fn are_apart(held: [Crossing], from: Wire, to: Wire, hop_count: Int) -> Bool {
  every path: List<Hop> {
    if is_path(held, from, path, to) { path.size >= hop_count }
  }
}

// Returns the phantom and masked keys, in the matrix's order.
pub fn find_all(matrix: Matrix, held: [Crossing]) -> List<Bypass> {
  proved require matrix.has_all(held)

  // An empty crossing is never reported.
  claim every found in result { matrix.keys.has(found.key) }
  claim every key in matrix.keys {
    is_bypassed(held, key) == result.any(found => found.key == key)
  }

  claim every found in result { found.is_traceable(held) and found.is_shortest(held) }
  claim never panics

  var bypasses = List<Bypass>()
  for at, key in matrix.keys {
    invariant every found in bypasses {
      matrix.keys.has(found.key) and is_bypassed(held, found.key) and found.is_traceable(held)
    }

    invariant every done in matrix.keys[..at] {
      if is_bypassed(held, done) { bypasses.any(found => found.key == done) }
    }

    others = held.filter(other => other != key)
    if not Nets(matrix, others).reads_pressed(key) { continue }
    path = shortest_path(others, :row(key.row), :column(key.column)) else never
    bypasses.push(Bypass { key, path })
  }

  bypasses
}

pub spec fn Bypass.is_traceable(self, held: [Crossing]) -> Bool {
  is_path(ambiguity.released(held, @key), :row(@key.row), @path, :column(@key.column))
}

pub spec fn Bypass.is_shortest(self, held: [Crossing]) -> Bool {
  are_apart(ambiguity.released(held, @key), :row(@key.row), :column(@key.column), @path.size)
}

fn other_wire(key: Crossing, wire: Wire) -> Wire? {
  match wire {
    :row(row) if row == key.row => :column(key.column)
    :column(column) if column == key.column => :row(key.row)
    else => none
  }
}

fn shortest_path(held: [Crossing], from: Wire, to: Wire) -> List<Hop>? {
  claim if connects(held, from, to) { result is not none }
  claim if result is some(path) { is_path(held, from, path, to) }
  claim if result is some(path) { are_apart(held, from, to, path.size) }

  var queue = Deque<(Wire, List<Hop>)>(), seen = Set.of([from])
  spec var explored: [Wire] = []
  queue.push_back((from, []))
  while queue.pop_front() is some((wire, path)) {
    invariant has_shortest_paths(queue.items(), held, from), seen.has(from)
    invariant is_explored_or_queued(seen, explored, queue.items()), not explored.has(to)
    invariant every done in explored { has_neighbors(seen, held, done) }

    if wire == to { return path }
    proof unseen_are_farther(held, from, seen, path.size)
    for at, key in held {
      invariant has_shortest_paths(queue.items(), held, from), seen.has(from)
      invariant every (_, hops) in queue { path.size <= hops.size <= path.size + 1 }
      invariant every far: Wire { seen.has(far) or are_apart(held, from, far, path.size + 1) }
      invariant is_explored_or_queued(seen, explored + [wire], queue.items())
      invariant every done in explored { has_neighbors(seen, held, done) }
      invariant has_neighbors(seen, held[..at], wire)

      next = other_wire(key, wire) else continue
      if seen.add(next) {
        queue.push_back((next, path + [Hop { through: key, to: next }]))
      }
    }

    spec explored += [wire]
  }

  proof nothing_leads_out(held, seen)
  none
}
