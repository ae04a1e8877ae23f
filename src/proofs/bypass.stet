part of bypass

// Each wire is queued with a shortest path to it. Shorter paths come first, and none is two hops
// longer than another.
spec fn has_shortest_paths(queue: [(Wire, List<Hop>)], held: [Crossing], from: Wire) -> Bool {
  every at, (wire, path) in queue {
    is_path(held, from, path, wire)
      and are_apart(held, from, wire, path.size)
      and every i in 0..at { queue[i].1.size <= path.size <= queue[i].1.size + 1 }
  }
}

spec fn is_explored_or_queued(
  seen: Set<Wire>,
  explored: [Wire],
  queue: [(Wire, List<Hop>)],
) -> Bool {
  every wire in seen {
    explored.has(wire) or any entry in queue { entry.0 == wire }
  }
}

// Whether `seen` has each wire that's one hop from `wire`.
spec fn has_neighbors(seen: Set<Wire>, held: [Crossing], wire: Wire) -> Bool {
  every key in held {
    (wire != :row(key.row) or seen.has(:column(key.column)))
      and (wire != :column(key.column) or seen.has(:row(key.row)))
  }
}

// Whether a path can only leave `seen` after `hop_count` hops or more.
spec fn encloses(seen: Set<Wire>, held: [Crossing], from: Wire, hop_count: Int) -> Bool {
  seen.has(from) and every wire in seen {
    has_neighbors(seen, held, wire) or are_apart(held, from, wire, hop_count)
  }
}

proof fn unseen_are_farther(held: [Crossing], from: Wire, seen: Set<Wire>, hop_count: Int) {
  require encloses(seen, held, from, hop_count)
  claim every wire: Wire { seen.has(wire) or are_apart(held, from, wire, hop_count + 1) } by {
    prove every path: List<Hop> {
      if is_path(held, from, path, wire) { seen.has(wire) or path.size > hop_count }
    } by {
      short_path_stays_inside(held, from, seen, hop_count, path, wire)
    }
  }
}

proof fn short_path_stays_inside(
  held: [Crossing],
  from: Wire,
  seen: Set<Wire>,
  hop_count: Int,
  path: [Hop],
  to: Wire,
) {
  require encloses(seen, held, from, hop_count), is_path(held, from, path, to), path.size <= 1 << 48
  claim seen.has(to) or path.size > hop_count

  if path.last() is some(last) {
    before = path[..path.size - 1]
    wire = before.last()?.to else from
    short_path_stays_inside(held, from, seen, hop_count, before, wire)
  }
}

proof fn nothing_leads_out(held: [Crossing], seen: Set<Wire>) {
  require every key in held { seen.has(:row(key.row)) == seen.has(:column(key.column)) }
  claim every a: Wire {
    every b: Wire {
      if connects(held, a, b) { seen.has(a) == seen.has(b) }
    }
  }

  if not held.is_empty() { nothing_leads_out(held[..held.size - 1], seen) }
}
