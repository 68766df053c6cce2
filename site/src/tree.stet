// The tree of clusters. Each card starts alone, and the two clusters that people agree on most are
// joined, again and again, until one is left. No step rounds, so a tie is a true tie.
import ./agreement { Share, Tally }
import ./piles { Card, Piles }
import ./sorting { Sort }

// Two clusters, by their indexes. Clusters stay in the order of their earliest topics.
pub data Join { first: Size, second: Size, agreement: Share }

// The clusters as they were just before a join.
pub data Level { clusters: Piles, join: Join }

pub type Tree { pub readonly levels: List<Level>, pub readonly root: Piles }
  claim every level in @levels { level.clusters.card_count == @root.card_count }
  claim every card, cluster in @after(0).all { cluster.cards == [card] }
  claim every index, level in @levels { level.leads_to(@after(index + 1)) }

pub fn Tree.new(tally: Tally) -> Tree {
  claim result.root.card_count == tally.pairs.size
  claim every level in result.levels { level.has_best_join(tally) }
  claim every level in result.levels { is_in_topic_order(level.clusters) }
  claim result.root.all.size <= 1

  var clusters = Piles.spread(tally.pairs.size), levels = List<Level>()
  while strongest(possible_joins(clusters, tally)) is some(join) {
    invariant is_in_topic_order(clusters)

    levels.push(Level { clusters, join })
    clusters.merge(join.first, join.second)
  }

  Tree { levels, root: clusters }
}

// The clusters as they are after this many joins.
pub fn Tree.after(self, join_count: Size) -> Piles {
  if join_count < @levels.size { @levels[join_count].clusters } else { @root }
}

// A level's join wins among all the pairs of its clusters.
pub spec fn Level.has_best_join(self, tally: Tally) -> Bool {
  @join.is_possible(@clusters, tally) and every other: Join {
    if other.is_possible(@clusters, tally) { other == @join or @join.outranks(other) }
  }
}

// Whether this joins two of the clusters, and has their true agreement.
spec fn Join.is_possible(self, clusters: Piles, tally: Tally) -> Bool {
  @first < @second < clusters.all.size
    and tally.is_pooled(@agreement, clusters.all[@first].cards, clusters.all[@second].cards)
}

// The join's two clusters become one, and the rest stay as they were.
pub spec fn Level.leads_to(self, next: Piles) -> Bool {
  (before, first, second) = (@clusters.all, @join.first, @join.second)
  first < second < before.size
    and next.all.size == before.size - 1
    and next.all[first].cards == before[first].cards + before[second].cards
    and next.all[second..] == before[second + 1..]
    and every index in 0..second { index == first or next.all[index] == before[index] }
}

// Each cluster begins with its earliest topic, and they're in the order of those. So when a tie
// goes to the lower indexes, it goes to the topics that are listed earlier.
pub spec fn is_in_topic_order(clusters: Piles) -> Bool {
  (every cluster in clusters.all {
    cluster.cards.size > 0 and every card in cluster.cards { cluster.cards[0] <= card }
  })
    and every later, cluster in clusters.all {
      every earlier in 0..later { clusters.all[earlier].cards[0] < cluster.cards[0] }
    }
}

fn possible_joins(clusters: Piles, tally: Tally) -> List<Join> {
  proved require clusters.card_count == tally.pairs.size
  claim result.is_empty() == (clusters.all.size <= 1)
  claim every join in result { join.is_possible(clusters, tally) }
  claim every join: Join {
    if join.is_possible(clusters, tally) { result.has(join) }
  }

  var joins = List<Join>()
  for first, cluster in clusters.all {
    invariant first == 0 or clusters.all.size <= 1 or joins.size > 0

    for second in first + 1..clusters.all.size {
      invariant every join: Join {
        if join.is_possible(clusters, tally) and (join.first, join.second) < (first, second) {
          joins.has(join)
        }
      }

      agreement = tally.between(cluster.cards, clusters.all[second].cards)
      joins.push(Join { first, second, agreement })
    }
  }

  joins
}

fn strongest(joins: [Join]) -> Join? {
  claim (result is none) == joins.is_empty()
  claim if result is some(best) { wins(best, joins) }

  var best = try joins.first()
  for index, join in joins {
    // Outranking is transitive, so a join that beats the best so far beats all the earlier ones.
    invariant every other in joins[..index] { other == best or best.outranks(other) }

    if join.goes_before(best) { best = join }
  }

  best
}

fn Join.goes_before(self, other: Join) -> Bool {
  claim result == @outranks(other)

  if @agreement.exceeds(other.agreement) { return true }
  if other.agreement.exceeds(@agreement) { return false }
  if @agreement.whole != other.agreement.whole { return @agreement.whole > other.agreement.whole }
  (@first, @second) < (other.first, other.second)
}

// The higher agreement goes first. A tie goes to the join that rests on more counts, and then to
// the one whose topics are listed earlier.
spec fn Join.outranks(self, other: Join) -> Bool {
  (ours, theirs) = (@agreement, other.agreement)
  lead = ours.part * max(theirs.whole, 1) - theirs.part * max(ours.whole, 1)
  if lead != 0 { return lead > 0 }
  if ours.whole != theirs.whole { return ours.whole > theirs.whole }
  if @first != other.first { @first < other.first } else { @second < other.second }
}

spec fn wins(best: Join, joins: [Join]) -> Bool {
  joins.has(best) and every other in joins { other == best or best.outranks(other) }
}

// There's only ever one winner, whatever order the joins are looked at in.
pub proof fn ties_have_one_winner(a: Join, b: Join, joins: [Join], reordered: [Join]) {
  require is_permutation(joins, reordered) and wins(a, joins) and wins(b, reordered)
  claim a == b
}

// The whole tree is the same whoever went first.
pub proof fn turn_order_changes_nothing(sorts: [Sort], reordered: [Sort], card_count: Size) {
  require every sort in sorts { sort.piles.card_count == card_count }
  require is_permutation(sorts, reordered)
  claim if Tally(sorts, card_count) returns tally {
    if Tally(reordered, card_count) returns other { tally == other and Tree(tally) == Tree(other) }
  }
}

// The cards in an order in which every cluster's are side by side.
pub fn Tree.leaves(self) -> List<Card> {
  claim every card in 0..@root.card_count { result.has(card) }
  claim if @root.all.size == 1 { result == @root.all[0].cards }

  @root.all.flat_map(pile => pile.cards)
}

// How many joins are made if joining stops where the agreement falls below `percent`.
pub fn Tree.joins_at_cut(self, percent: Int) -> Size {
  claim result <= @levels.size and @stops_after(result, percent)

  @levels.find_where(level => not level.join.agreement.reaches(percent)) else @levels.size
}

// Each of these joins reaches the percent, and the next, if there is one, doesn't.
pub spec fn Tree.stops_after(self, join_count: Size, percent: Int) -> Bool {
  every index, level in @levels {
    Share { part, whole } = level.join.agreement
    if index <= join_count {
      (100 * part >= percent * max(whole, 1)) == (index < join_count)
    }
  }
}
