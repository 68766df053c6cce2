// How often each pair of cards landed together.
import ./piles { Card }
import ./sorting { Sort, first_sort_column }

// An exact fraction, such as 3 people out of 4. It's never reduced, so the counts can be shown.
pub data Share { part: Size = 0, whole: Size = 0 }

// The nearest whole percent, or none if there was nothing to count.
pub fn Share.percent(self) -> Int? {
  claim (result is none) == (@whole == 0)
  claim if result is some(percent) { 2 * (percent * @whole - 100 * @part).abs() <= @whole }

  if @whole == 0 { return none }
  (200 * @part + @whole) / (2 * @whole)
}

// These two compare exactly, and take a share of nothing to be 0%.
pub fn Share.reaches(self, percent: Int) -> Bool { 100 * @part >= percent * max(@whole, 1) }

pub fn Share.exceeds(self, other: Share) -> Bool {
  @part * max(other.whole, 1) > other.part * max(@whole, 1)
}

pub spec fn placed(sort: Sort, card: Card) -> Bool {
  any column in first_sort_column..sort.piles.all.size { sort.piles.all[column].cards.has(card) }
}

pub spec fn put_together(sort: Sort, a: Card, b: Card) -> Bool {
  any column in first_sort_column..sort.piles.all.size {
    sort.piles.all[column].cards.has(a) and sort.piles.all[column].cards.has(b)
  }
}

// What one person did with a pair. They're `uncounted` if they set either card aside.
pub type Verdict = together | apart | uncounted

pub fn verdict(sort: Sort, a: Card, b: Card) -> Verdict {
  require a < sort.piles.card_count and b < sort.piles.card_count
  claim (result == :together) == put_together(sort, a, b)
  claim (result != :uncounted) == (placed(sort, a) and placed(sort, b))

  compare(sort.column_of(a), sort.column_of(b))
}

pub fn compare(first: Size?, second: Size?) -> Verdict {
  if first is none or second is none { return :uncounted }
  if first == second { :together } else { :apart }
}

// The column of each card, which saves a search for each pair.
pub fn columns_by_card(sort: Sort) -> List<Size?> {
  claim describes(result, sort)

  List.filled_by(sort.piles.card_count, card => sort.column_of(card))
}

pub spec fn describes(columns: [Size?], sort: Sort) -> Bool {
  columns.size == sort.piles.card_count and every a in 0..columns.size {
    every b in 0..columns.size {
      (compare(columns[a], columns[b]) == :together) == put_together(sort, a, b)
        and (compare(columns[a], columns[b]) != :uncounted) == (placed(sort, a) and placed(sort, b))
    }
  }
}

// `pairs[a][b]` is the agreement on two cards.
pub type Tally { pub readonly pairs: List<List<Share>> }
  claim every row in @pairs { row.size == @pairs.size }

pub fn Tally.new(sorts: [Sort], card_count: Size) -> Tally {
  require every sort in sorts { sort.piles.card_count == card_count }
  claim result.pairs.size == card_count
  claim every a in 0..card_count {
    every b in 0..card_count { is_exact(result.pairs[a][b], sorts, a, b) }
  }

  people = sorts.map(columns_by_card)
  prove every a in 0..card_count {
    every b in 0..card_count { have_same_counts(people, sorts, a, b) }
  } by {
    counts_match(people, sorts, a, b)
  }

  Tally {
    pairs: List.filled_by(
      card_count,
      a => List.filled_by(card_count, b => count_pair(people, a, b)),
    ),
  }
}

// A pair's agreement is those who put the two in one column, out of those who placed both.
spec fn is_exact(share: Share, sorts: [Sort], a: Card, b: Card) -> Bool {
  share.part == sorts.count(sort => put_together(sort, a, b))
    and share.whole == sorts.count(sort => placed(sort, a) and placed(sort, b))
}

fn count_pair(people: [List<Size?>], a: Card, b: Card) -> Share {
  Share {
    part: people.count(columns => compare(columns[a], columns[b]) == :together),
    whole: people.count(columns => compare(columns[a], columns[b]) != :uncounted),
  }
}

// The agreement between two sets of cards, which pools the counts of each pair that has a card from
// both. So a pair that few people placed carries little weight. No card is paired with itself.
pub fn Tally.between(self, first: [Card], second: [Card]) -> Share {
  claim if @knows(first) and @knows(second) { @is_pooled(result, first, second) }

  var total = Share {}
  for a in first {
    for b in second {
      if a == b { continue }
      total.part += @pairs[a][b].part
      total.whole += @pairs[a][b].whole
    }
  }

  total
}

pub spec fn Tally.knows(self, cards: [Card]) -> Bool {
  every card in cards { card < @pairs.size }
}

pub spec fn Tally.is_pooled(self, share: Share, first: [Card], second: [Card]) -> Bool {
  @knows(first)
    and @knows(second)
    and share.part == first.sum(a => second.sum(b => if a == b { 0 } else { @pairs[a][b].part }))
    and share.whole == first.sum(a => second.sum(b => if a == b { 0 } else { @pairs[a][b].whole }))
}

// Someone who doesn't know a topic can't lower its agreement with another, or raise it.
pub proof fn setting_aside_changes_nothing(
  share: Share,
  sorts: [Sort],
  sort: Sort,
  a: Card,
  b: Card,
) {
  require is_exact(share, sorts, a, b) and not (placed(sort, a) and placed(sort, b))
  claim is_exact(share, sorts + [sort], a, b)
}

// It makes no difference who went first.
pub proof fn order_changes_nothing(
  share: Share,
  sorts: [Sort],
  reordered: [Sort],
  a: Card,
  b: Card,
) {
  require is_exact(share, sorts, a, b) and is_permutation(sorts, reordered)
  claim is_exact(share, reordered, a, b)
}

// Counting by `columns_by_card` gives the same numbers as counting by the sorts themselves.
proof fn counts_match(people: [List<Size?>], sorts: [Sort], a: Card, b: Card) {
  require people.size == sorts.size
  require every index, sort in sorts { describes(people[index], sort) }
  require every columns in people { a < columns.size and b < columns.size }
  claim have_same_counts(people, sorts, a, b)

  if sorts.size > 0 {
    counts_match(people[..people.size - 1], sorts[..sorts.size - 1], a, b)
  }
}

spec fn have_same_counts(people: [List<Size?>], sorts: [Sort], a: Card, b: Card) -> Bool {
  people.count(columns => compare(columns[a], columns[b]) == :together)
      == sorts.count(sort => put_together(sort, a, b))
    and people.count(columns => compare(columns[a], columns[b]) != :uncounted)
      == sorts.count(sort => placed(sort, a) and placed(sort, b))
}
