// Where the wires can reach, and so where each key may be put.
import ./keyboard { KeyId }
import ./matrix { Crossing }

// The wires from `first` to `last`, inclusive.
pub data Span { first: Int, last: Int }

// These keys may be put where these rows cross these columns.
pub data Reach { rows: List<Span>, columns: List<Span>, keys: List<KeyId> }

pub spec fn spans_have(spans: [Span], wire: Int) -> Bool {
  any span in spans { span.first <= wire <= span.last }
}

pub spec fn Reach.covers(self, crossing: Crossing) -> Bool {
  spans_have(@rows, crossing.row) and spans_have(@columns, crossing.column)
}

// A key may go wherever one of its reaches covers, or anywhere if it has none.
pub spec fn is_within(reaches: [Reach], key: Int, crossing: Crossing) -> Bool {
  (every reach in reaches { not reach.keys.has(key) })
    or any reach in reaches { reach.keys.has(key) and reach.covers(crossing) }
}

pub spec fn are_within(reaches: [Reach], crossings: [Crossing]) -> Bool {
  every key, crossing in crossings { is_within(reaches, key, crossing) }
}

pub fn allows(reaches: [Reach], key: KeyId, crossing: Crossing) -> Bool {
  claim result == is_within(reaches, key, crossing)

  reaches.all(reach => not reach.keys.has(key)) or reaches.any(reach => {
    reach.keys.has(key)
      and reach.rows.any(span => span.first <= crossing.row <= span.last)
      and reach.columns.any(span => span.first <= crossing.column <= span.last)
  })
}
