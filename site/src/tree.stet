// The tree of clusters. Each card starts alone, and the two clusters that people agree on most are
// joined, again and again, until one is left. No step rounds, so a tie is a true tie.
import ./agreement { Share, Tally }
import ./piles { Card, Piles }

// Two clusters, by their indexes. Clusters stay in the order of their earliest topics.
pub data Join { first: Size, second: Size, agreement: Share }

// The clusters as they were just before a join.
pub data Level { clusters: Piles, join: Join }

pub type Tree { pub readonly levels: List<Level>, pub readonly root: Piles }
  claim every level in @levels { level.clusters.card_count == @root.card_count }

pub fn Tree.new(tally: Tally) -> Tree {
  claim result.root.card_count == tally.pairs.size

  var clusters = Piles.spread(tally.pairs.size), levels = List<Level>()
  while strongest(possible_joins(clusters, tally)) is some(join) {
    levels.push(Level { clusters, join })
    clusters.merge(join.first, join.second)
  }

  Tree { levels, root: clusters }
}

fn possible_joins(clusters: Piles, tally: Tally) -> List<Join> {
  var joins = List<Join>()
  for first, cluster in clusters.all {
    for second in first + 1..clusters.all.size {
      agreement = tally.between(cluster.cards, clusters.all[second].cards)
      joins.push(Join { first, second, agreement })
    }
  }

  joins
}

fn strongest(joins: [Join]) -> Join? {
  claim (result is none) == joins.is_empty()
  claim if result is some(best) { wins(best, joins) }

  var best = try joins.first()
  for index, join in joins {
    invariant joins.has(best)
    invariant every other in joins[..index] { other == best or best.goes_before(other) }

    if join.goes_before(best) {
      prove every other in joins[..index] { join.goes_before(other) } by {
        order_is_transitive(join, best, other)
      }

      best = join
    }
  }

  best
}

// The higher agreement goes first. A tie goes to the join that rests on more counts, and then to
// the one whose topics are listed earlier.
fn Join.goes_before(self, other: Join) -> Bool {
  if @agreement.exceeds(other.agreement) { return true }
  if other.agreement.exceeds(@agreement) { return false }
  if @agreement.whole != other.agreement.whole { return @agreement.whole > other.agreement.whole }
  (@first, @second) < (other.first, other.second)
}

spec fn wins(best: Join, joins: [Join]) -> Bool {
  joins.has(best) and every other in joins { other == best or best.goes_before(other) }
}

// There's only ever one winner, whatever order the joins are looked at in.
pub proof fn ties_have_one_winner(a: Join, b: Join, joins: [Join], reordered: [Join]) {
  require is_permutation(joins, reordered) and wins(a, joins) and wins(b, reordered)
  claim a == b
}

proof fn order_is_transitive(a: Join, b: Join, c: Join) {
  claim if a.goes_before(b) and b.goes_before(c) { a.goes_before(c) }
}

// The cards in an order in which every cluster's are side by side.
pub fn Tree.leaves(self) -> List<Card> { @root.all.flat_map(pile => pile.cards) }

// The clusters that are left if joining stops where the agreement falls below `percent`.
pub fn Tree.cut(self, percent: Int) -> Piles {
  claim result.card_count == @root.card_count

  for level in @levels {
    if not level.join.agreement.reaches(percent) { return level.clusters }
  }

  @root
}
