part of census

proof fn next_binomial(n: Int, k: Int) {
  require n >= 0, k >= 0
  claim binomial(n, k + 1) * (k + 1) == binomial(n, k) * (n - k)

  if n > 0 {
    next_binomial(n - 1, k)
    if k > 0 { next_binomial(n - 1, k - 1) }
  }
}

proof fn no_clean_extensions(matrix: Matrix, held: [Crossing], start: Int, more: Int) {
  require not is_clean(matrix, held)
  decreases matrix.keys.size - start
  claim clean_count(matrix, held, start, more) == 0

  if more > 0 and matrix.keys.get(start) is some(key) {
    // The key that was bypassed still is.
    ambiguity.ambiguous_after_one_more(matrix, held, key)
    no_clean_extensions(matrix, held + [key], start + 1, more - 1)
    no_clean_extensions(matrix, held, start + 1, more)
  }
}

spec fn safe_count(lookahead: Lookahead, previous: Size, start: Size) -> Int {
  require previous < lookahead.key_count()
  decreases lookahead.key_count() - start

  if start >= lookahead.key_count() { return 0 }
  Int(lookahead.can_add_after(previous, start)) + safe_count(lookahead, previous, start + 1)
}

proof fn last_keys_are_predicted(
  matrix: Matrix,
  held: [Crossing],
  lookahead: Lookahead,
  previous: Size,
  start: Size,
) {
  require previous < start <= matrix.keys.size, lookahead.predicts(matrix, held)
  require every at in previous..matrix.keys.size { not held.has(matrix.keys[at]) }
  require lookahead.can_add(previous)
  decreases matrix.keys.size - start
  claim clean_count(matrix, held + [matrix.keys[previous]], start, 1)
    == safe_count(lookahead, previous, start)

  if start < matrix.keys.size {
    last_keys_are_predicted(matrix, held, lookahead, previous, start + 1)
  }
}
