// What a fit's numbers mean, counted pair by pair. The code in fit.stet is proved against these, so
// it mustn't share their working.
part of fit

// What becomes of a pair of cards that a participant placed, by where the two are together.
table Fate   | in_sort: Bool | in_menus: Bool {
  kept       | true          | true
  split      | true          | false
  added      | false         | true
  left_apart | false         | false
}

spec fn is_sorted_so(sort: Sort, a: Card, b: Card, fate: Fate) -> Bool {
  placed(sort, a) and placed(sort, b) and put_together(sort, a, b) == fate.in_sort
}

// Whether this is the sort's fit with these menus.
pub spec fn Fit.is_of(self, menus: Piles, sort: Sort) -> Bool {
  @kept == pairs_before(menus, sort, :kept, menus.card_count)
    and @split == pairs_before(menus, sort, :split, menus.card_count)
    and @added == pairs_before(menus, sort, :added, menus.card_count)
}

// Whether a fit has counted each pair of the cards before `card`, and the pairs of `card` itself
// with those before `other`.
spec fn Fit.counts(self, menus: Piles, sort: Sort, card: Card, other: Card) -> Bool {
  @kept == pairs_before(menus, sort, :kept, card) + pairs_with(menus, sort, :kept, card, other)
    and @split
      == pairs_before(menus, sort, :split, card) + pairs_with(menus, sort, :split, card, other)
    and @added
      == pairs_before(menus, sort, :added, card) + pairs_with(menus, sort, :added, card, other)
}

// How many pairs of the cards before `end` have this fate.
spec fn pairs_before(menus: Piles, sort: Sort, fate: Fate, end: Card) -> Int {
  range_list(0, end).sum(card => pairs_with(menus, sort, fate, card, card))
}

spec fn pairs_with(menus: Piles, sort: Sort, fate: Fate, card: Card, end: Card) -> Int {
  range_list(0, end).count(
    other => is_sorted_so(sort, card, other, fate)
      and share_a_menu(menus, card, other) == fate.in_menus
  )
}

spec fn share_a_menu(menus: Piles, a: Card, b: Card) -> Bool {
  any menu in first_menu..menus.all.size {
    menus.all[menu].cards.has(a) and menus.all[menu].cards.has(b)
  }
}

// Menus that copy someone's sort never count against them.
pub proof fn copying_a_sort_matches_it(sort: Sort) {
  claim pairs_before(sort.piles, sort, :split, sort.piles.card_count) == 0
  claim pairs_before(sort.piles, sort, :added, sort.piles.card_count) == 0
}

// Whether this is the sort's fit with any menus that are made of these clusters.
pub spec fn Fit.is_of_clusters(self, clusters: Piles, sort: Sort) -> Bool {
  @kept == clustered_pairs(clusters, sort, :kept)
    and @split == clustered_pairs(clusters, sort, :split)
    and @added == clustered_pairs(clusters, sort, :added)
}

// How many pairs have this fate if the menus are made of these clusters.
spec fn clustered_pairs(clusters: Piles, sort: Sort, fate: Fate) -> Int {
  opaque

  range_list(0, clusters.card_count).sum(a => clustered_with(clusters, sort, fate, a))
}

spec fn clustered_with(clusters: Piles, sort: Sort, fate: Fate, a: Card) -> Int {
  range_list(0, a)
    .count(b => is_sorted_so(sort, a, b, fate) and share_a_cluster(clusters, a, b) == fate.in_menus)
}

spec fn share_a_cluster(clusters: Piles, a: Card, b: Card) -> Bool {
  a < clusters.card_count and b < clusters.card_count and clusters.place(a) == clusters.place(b)
}

// How many of the pairs that have a card from each cluster got this verdict.
spec fn pairs_across(first: [Card], second: [Card], columns: [Size?], verdict: Verdict) -> Int {
  first.sum(a => second.count(b => is_judged(columns, a, b, verdict)))
}

spec fn is_judged(columns: [Size?], a: Int, b: Int, verdict: Verdict) -> Bool {
  0 <= a < columns.size and 0 <= b < columns.size and compare(columns[a], columns[b]) == verdict
}

// The match that's shown for a participant if the menus are made of these clusters.
pub spec fn match_with(clusters: Piles, sort: Sort) -> Int? {
  shown_percent(
    clustered_pairs(clusters, sort, :kept),
    clustered_pairs(clusters, sort, :split) + clustered_pairs(clusters, sort, :added),
  )
}

// The nearest whole percent, where a half rounds up. That's `100 * kept / whole + 1 / 2`, put over
// one divisor so that it's rounded down just once.
pub spec fn shown_percent(kept: Int, missed: Int) -> Int? {
  opaque

  whole = kept + missed
  if whole == 0 { none } else { (2 * 100 * kept + whole) / (2 * whole) }
}
