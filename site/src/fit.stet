// How well a set of menus agrees with one participant's sort.
import ./agreement { Share, Verdict, columns_by_card, compare, describes, placed, put_together }
import ./piles { Card, Piles, index_without }
import ./proposal { first_menu, follow, homeless }
import ./sorting { Sort, aside }
import ./tree { Level, Tree }

part proofs/fit

// These count only the pairs of which the participant placed both cards.
pub data Fit {
  kept: Size = 0,   // Together in both the sort and the menus.
  split: Size = 0,  // Together only in the sort.
  added: Size = 0,  // Together only in the menus.
}

// Topics that have no home aren't together, even with each other.
pub fn Fit.new(menus: Piles, sort: Sort) -> Fit {
  require menus.card_count == sort.piles.card_count
  claim result.is_of(menus, sort)

  places = places_by_card(menus, sort)
  var fit = Fit {}
  for card, (column, menu) in places {
    invariant fit.counts(menus, sort, card, 0)

    if column == aside { continue }
    for other, (other_column, other_menu) in places[..card] {
      invariant fit.counts(menus, sort, card, other)

      if other_column == aside { continue }
      match (column == other_column, menu == other_menu and menu != homeless) {
        (true, true) => fit.kept += 1
        (true, false) => fit.split += 1
        (false, true) => fit.added += 1
        (false, false) => {}
      }
    }
  }

  fit
}

pub spec fn Fit.is_of(self, menus: Piles, sort: Sort) -> Bool {
  @kept == pairs_before(menus, sort, true, true, menus.card_count)
    and @split == pairs_before(menus, sort, true, false, menus.card_count)
    and @added == pairs_before(menus, sort, false, true, menus.card_count)
}

// A sort's fit with the clusters before any join, and after each one. A join only changes the pairs
// that it brings together, so this takes about as long as one `Fit.new`.
pub fn fits_along(tree: Tree, sort: Sort) -> List<Fit> {
  require tree.root.card_count == sort.piles.card_count
  claim result.size == tree.levels.size + 1
  claim every join_count, fit in result { fit.is_of_clusters(tree.after(join_count), sort) }

  columns = columns_by_card(sort)
  no_menus = Piles.stacked(columns.size)
  var fit = Fit(no_menus, sort)
  proof clusters_fit_as_their_menus(fit, no_menus, tree.after(0), sort)

  var fits: List<Fit> = [fit]
  for index, level in tree.levels {
    invariant fits.size == index + 1 and fit == fits[index]

    clusters = level.clusters.all
    proof a_join_adds_its_pairs(level, tree.after(index + 1), sort, columns, true)
    proof a_join_adds_its_pairs(level, tree.after(index + 1), sort, columns, false)
    fit.join(clusters[level.join.first].cards, clusters[level.join.second].cards, columns)
    fits.push(fit)
  }

  fits
}

fn Fit.join(edit self, first: [Card], second: [Card], columns: [Size?]) {
  spec together = pairs_across(first, second, columns, :together)
  claim @kept == old @kept + together and @split == old @split - together
  claim @added == old @added + pairs_across(first, second, columns, :apart)

  for a in first {
    for b in second {
      match compare(columns[a], columns[b]) {
        :together => (@kept, @split) = (@kept + 1, @split - 1)
        :apart => @added += 1
        :uncounted => {}
      }
    }
  }
}

spec fn pairs_across(first: [Card], second: [Card], columns: [Size?], verdict: Verdict) -> Int {
  first.sum(a => second.count(b => is_judged(columns, a, b, verdict)))
}

spec fn is_judged(columns: [Size?], a: Int, b: Int, verdict: Verdict) -> Bool {
  0 <= a < columns.size and 0 <= b < columns.size and compare(columns[a], columns[b]) == verdict
}

// Whether this is the sort's fit with any menus that are made of these clusters.
pub spec fn Fit.is_of_clusters(self, clusters: Piles, sort: Sort) -> Bool {
  @kept == clustered_pairs(clusters, sort, true, true)
    and @split == clustered_pairs(clusters, sort, true, false)
    and @added == clustered_pairs(clusters, sort, false, true)
}

spec fn clustered_pairs(clusters: Piles, sort: Sort, in_sort: Bool, in_cluster: Bool) -> Int {
  opaque

  range_list(0, clusters.card_count)
    .sum(a => clustered_with(clusters, sort, in_sort, in_cluster, a))
}

spec fn clustered_with(
  clusters: Piles,
  sort: Sort,
  in_sort: Bool,
  in_cluster: Bool,
  a: Card,
) -> Int {
  range_list(0, a)
    .count(b => is_sorted_so(sort, a, b, in_sort) and share_a_cluster(clusters, a, b) == in_cluster)
}

spec fn is_sorted_so(sort: Sort, a: Card, b: Card, in_sort: Bool) -> Bool {
  placed(sort, a) and placed(sort, b) and put_together(sort, a, b) == in_sort
}

spec fn share_a_cluster(clusters: Piles, a: Card, b: Card) -> Bool {
  a < clusters.card_count and b < clusters.card_count and clusters.place(a) == clusters.place(b)
}

// Each card's column and menu, which saves a search for each pair.
fn places_by_card(menus: Piles, sort: Sort) -> List<(Size, Size)> {
  require menus.card_count == sort.piles.card_count
  claim result.size == menus.card_count
  claim every card, place in result { (place.0 != aside) == placed(sort, card) }
  claim every a, first in result {
    every b, second in result {
      (first.0 == second.0 and first.0 != aside) == put_together(sort, a, b)
        and (first.1 == second.1 and first.1 != homeless) == share_a_menu(menus, a, b)
    }
  }

  List.filled_by(menus.card_count, card => (sort.piles.pile_of(card), menus.pile_of(card)))
}

// Whether a fit has counted each pair of the cards before `card`, and the pairs of `card` itself
// with those before `other`.
spec fn Fit.counts(self, menus: Piles, sort: Sort, card: Card, other: Card) -> Bool {
  @kept
      == pairs_before(menus, sort, true, true, card)
        + pairs_with(menus, sort, true, true, card, other)
    and @split
      == pairs_before(menus, sort, true, false, card)
        + pairs_with(menus, sort, true, false, card, other)
    and @added
      == pairs_before(menus, sort, false, true, card)
        + pairs_with(menus, sort, false, true, card, other)
}

spec fn pairs_before(menus: Piles, sort: Sort, in_sort: Bool, in_menus: Bool, end: Card) -> Int {
  range_list(0, end).sum(card => pairs_with(menus, sort, in_sort, in_menus, card, card))
}

// The pairs that the participant placed, and that are together or apart as the two Bools say.
spec fn pairs_with(
  menus: Piles,
  sort: Sort,
  in_sort: Bool,
  in_menus: Bool,
  card: Card,
  end: Card,
) -> Int {
  range_list(0, end).count(
    other => placed(sort, card)
      and placed(sort, other)
      and put_together(sort, card, other) == in_sort
      and share_a_menu(menus, card, other) == in_menus
  )
}

spec fn share_a_menu(menus: Piles, a: Card, b: Card) -> Bool {
  any menu in first_menu..menus.all.size {
    menus.all[menu].cards.has(a) and menus.all[menu].cards.has(b)
  }
}

// Menus that copy someone's sort never count against them.
pub proof fn copying_a_sort_matches_it(sort: Sort) {
  claim pairs_before(sort.piles, sort, true, false, sort.piles.card_count) == 0
  claim pairs_before(sort.piles, sort, false, true, sort.piles.card_count) == 0
}

// Of the pairs that either side puts together, the share that both do. Pairs that both keep apart
// are left out, since there are so many that any menus at all would score well.
pub fn Fit.share(self) -> Share {
  claim result.part == @kept and result.whole - result.part == @split + @added

  Share { part: @kept, whole: @kept + @split + @added }
}

// The mean of the percents that are shown for the participants, so that each has the same say.
pub fn mean_match(fits: [Fit]) -> Share {
  spec shown = fits.filter_map(fit => fit.share().percent())
  claim result.part == shown.sum() and result.whole == 100 * shown.size
  claim result.part == fits.sum(fit => shown_percent(fit.kept, fit.split + fit.added) else 0)
  claim result.whole
    == 100 * fits.count(fit => shown_percent(fit.kept, fit.split + fit.added) is not none)

  percents = fits.filter_map(fit => fit.share().percent())
  Share { part: percents.sum(), whole: 100 * percents.size }
}

pub spec fn shown_percent(kept: Int, missed: Int) -> Int? {
  opaque

  if kept + missed == 0 { none } else { (201 * kept + missed) / (2 * (kept + missed)) }
}

// The match that's shown for a participant if the menus are made of these clusters.
pub spec fn match_with(clusters: Piles, sort: Sort) -> Int? {
  shown_percent(
    clustered_pairs(clusters, sort, true, true),
    clustered_pairs(clusters, sort, true, false) + clustered_pairs(clusters, sort, false, true),
  )
}

pub fn average_percent(fits: [Fit]) -> Int? {
  spec shown = fits.filter_map(fit => fit.share().percent())
  claim (result is none) == every fit in fits { fit == Fit {} }
  claim if result is some(mean) { 2 * (mean * shown.size - shown.sum()).abs() <= shown.size }

  mean_match(fits).percent()
}
