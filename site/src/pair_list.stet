// Every pair of topics with its counts, as the rows of a table.
import fields
import ./agreement { Tally }
import ./piles { Card }

pub data PairRow { a: Card, b: Card, topics: Text, together: Int, placed: Int, percent: Int? }
pub PairRow is fields.Fields

pub fn pair_rows(tally: Tally, topics: [Text]) -> List<PairRow> {
  require tally.pairs.size == topics.size
  claim 2 * result.size == topics.size * (topics.size - 1)
  claim every row in result {
    row.a < row.b < topics.size
      and row.together == tally.pairs[row.a][row.b].part
      and row.placed == tally.pairs[row.a][row.b].whole
      and row.percent == tally.pairs[row.a][row.b].percent()
  }

  // No pair is listed twice, so with that many rows, none is missing.
  claim every later, row in result {
    every earlier in result[..later] { (earlier.a, earlier.b) < (row.a, row.b) }
  }

  var rows = List<PairRow>()
  for a in 0..topics.size {
    invariant 2 * rows.size == a * (2 * topics.size - a - 1)

    for b in a + 1..topics.size {
      share = tally.pairs[a][b]
      rows.push(PairRow {
        a,
        b,
        topics: "{topics[a]} + {topics[b]}",
        together: share.part,
        placed: share.whole,
        percent: share.percent(),
      })
    }
  }

  rows
}
