// Counts the clean and the ambiguous combinations of each size.
part proofs/census

import ./ambiguity { is_clean }
import ./compact
import ./lookahead { Lookahead }
import ./matrix { Crossing, Matrix }

pub const max_size = 5

pub type CombinationSize = Int where 0 <= it <= max_size
pub data Tally { clean: Int = 0, ambiguous: Int = 0 }

// The number of ways to pick k of n things, by Pascal's rule.
pub spec fn binomial(n: Int, k: Int) -> Int {
  claim if k == 1 and n >= 0 { result == n }

  if k <= 0 { return 1 }
  if n <= 0 { return 0 }
  binomial(n - 1, k - 1) + binomial(n - 1, k)
}

// Tries every way to add `more` keys to `held`, out of those from index `start` on, and counts the
// clean ones.
pub spec fn clean_count(matrix: Matrix, held: [Crossing], start: Int, more: Int) -> Int {
  decreases matrix.keys.size - start

  if more <= 0 { return Int(is_clean(matrix, held)) }
  key = matrix.keys.get(start) else return 0
  clean_count(matrix, held + [key], start + 1, more - 1)
    + clean_count(matrix, held, start + 1, more)
}

pub fn count(matrix: Matrix, size: CombinationSize) -> Tally {
  claim result.clean + result.ambiguous == binomial(matrix.keys.size, size)
  claim result.clean == clean_count(matrix, [], 0, size)

  count_extensions(compact.without_idle_wires(matrix), [], 0, size)
}

// Counts the ways to add `more` keys to a clean combination, out of those from index `start` on.
fn count_extensions(matrix: Matrix, held: [Crossing], start: Size, more: CombinationSize) -> Tally {
  proved require matrix.is_compact()
  proved require start <= matrix.keys.size, matrix.has_all(held), is_clean(matrix, held)
  proved require every at in start..matrix.keys.size { not held.has(matrix.keys[at]) }
  claim result.clean + result.ambiguous == binomial(matrix.keys.size - start, more)
  claim result.clean == clean_count(matrix, held, start, more)

  if more == 0 { return Tally { clean: 1 } }

  key_count = matrix.keys.size
  lookahead = Lookahead(matrix, held)
  var tally = Tally {}
  for next in start..key_count {
    invariant tally.clean + tally.ambiguous + binomial(key_count - next, more)
      == binomial(key_count - start, more)
    invariant tally.clean + clean_count(matrix, held, next, more)
      == clean_count(matrix, held, start, more)

    found = if not lookahead.can_add(next) {
      // Holding more keys never undoes a bypass.
      proof no_clean_extensions(matrix, held + [matrix.keys[next]], next + 1, more - 1)
      Tally { ambiguous: choose(key_count - next - 1, more - 1) }
    } else if more == 2 {
      proof last_keys_are_predicted(matrix, held, lookahead, next, next + 1)
      count_last_keys(lookahead, next)
    } else {
      count_extensions(matrix, held + [matrix.keys[next]], next + 1, more - 1)
    }

    tally.clean += found.clean
    tally.ambiguous += found.ambiguous
  }

  tally
}

// Most of the time goes here, so the last two keys of a combination share one Lookahead.
fn count_last_keys(lookahead: Lookahead, previous: Size) -> Tally {
  proved require previous < lookahead.key_count()
  claim result.clean + result.ambiguous == lookahead.key_count() - previous - 1
  claim result.clean == safe_count(lookahead, previous, previous + 1)

  start = previous + 1
  var clean = 0
  for last in start..lookahead.key_count() { clean += Int(lookahead.can_add_after(previous, last)) }

  Tally { clean, ambiguous: lookahead.key_count() - start - clean }
}

fn choose(n: Size, k: CombinationSize) -> Int {
  claim result == binomial(n, k)

  var ways = 1
  for chosen in 0..k {
    proof next_binomial(n, chosen)
    ways = ways * (n - chosen) / (chosen + 1)
  }

  ways
}
