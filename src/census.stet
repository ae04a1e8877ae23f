// Counts the clean and the ambiguous combinations of each size.
import ./lookahead { Lookahead }
import ./matrix { Crossing, Matrix }

pub const max_size = 5

pub type CombinationSize = Int where 0 <= it <= max_size
pub data Tally { clean: Int = 0, ambiguous: Int = 0 }

pub fn count(matrix: Matrix, size: CombinationSize) -> Tally {
  count_extensions(matrix, [], 0, size)
}

// Counts the ways to add `more` keys to a clean combination, out of those from index `start` on.
fn count_extensions(matrix: Matrix, held: [Crossing], start: Size, more: CombinationSize) -> Tally {
  proved require matrix.has_all(held)

  if more == 0 { return Tally { clean: 1 } }

  key_count = matrix.keys.size
  lookahead = Lookahead(matrix, held)
  var tally = Tally {}
  for next in start..key_count {
    found = if not lookahead.can_add(next) {
      // Holding more keys never undoes a bypass.
      Tally { ambiguous: choose(key_count - next - 1, more - 1) }
    } else if more == 2 {
      count_last_keys(lookahead, next, key_count)
    } else {
      count_extensions(matrix, held + [matrix.keys[next]], next + 1, more - 1)
    }

    tally.clean += found.clean
    tally.ambiguous += found.ambiguous
  }

  tally
}

// Most of the time goes here, so the last two keys of a combination share one Lookahead.
fn count_last_keys(lookahead: Lookahead, previous: Size, key_count: Size) -> Tally {
  var clean = 0
  for last in previous + 1..key_count { clean += Int(lookahead.can_add_after(previous, last)) }
  Tally { clean, ambiguous: key_count - previous - 1 - clean }
}

fn choose(n: Size, k: CombinationSize) -> Int {
  var ways = 1
  for chosen in 0..k { ways = ways * (n - chosen) / (chosen + 1) }
  ways
}
