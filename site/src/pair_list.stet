// Every pair of topics with its counts, as the rows of a table.
import fields
import ./agreement { Tally }
import ./piles { Card }

pub data PairRow { a: Card, b: Card, topics: Text, together: Int, placed: Int, percent: Int? }
pub PairRow is fields.Fields

pub fn pair_rows(tally: Tally, topics: [Text]) -> List<PairRow> {
  var rows = List<PairRow>()
  for a in 0..topics.size {
    for b in a + 1..topics.size {
      share = tally.pairs[a][b]
      rows.push(PairRow {
        a,
        b,
        topics: "{topics[a]} + {topics[b]}",
        together: share.part,
        placed: share.whole,
        percent: share.percent(),
      })
    }
  }

  rows
}
