// How well a set of menus agrees with one participant's sort.
import ./agreement { Share, columns_by_card, compare, placed, put_together }
import ./piles { Card, Piles }
import ./proposal { first_menu, homeless }
import ./sorting { Sort, aside }
import ./tree { Tree }

// These count only the pairs of which the participant placed both cards.
pub data Fit {
  kept: Size = 0,   // Together in both the sort and the menus.
  split: Size = 0,  // Together only in the sort.
  added: Size = 0,  // Together only in the menus.
}

// Topics that have no home aren't together, even with each other.
pub fn Fit.new(menus: Piles, sort: Sort) -> Fit {
  require menus.card_count == sort.piles.card_count
  claim result.kept == pairs_before(menus, sort, true, true, menus.card_count)
  claim result.split == pairs_before(menus, sort, true, false, menus.card_count)
  claim result.added == pairs_before(menus, sort, false, true, menus.card_count)

  places = places_by_card(menus, sort)
  var fit = Fit {}
  for card, (column, menu) in places {
    invariant fit.counts(menus, sort, card, 0)

    if column == aside { continue }
    for other, (other_column, other_menu) in places[..card] {
      invariant fit.counts(menus, sort, card, other)

      if other_column == aside { continue }
      match (column == other_column, menu == other_menu and menu != homeless) {
        (true, true) => fit.kept += 1
        (true, false) => fit.split += 1
        (false, true) => fit.added += 1
        (false, false) => {}
      }
    }
  }

  fit
}

// A sort's fit with the clusters before any join, and after each one. A join only changes the pairs
// that it brings together, so this takes about as long as one `Fit.new`.
pub fn fits_along(tree: Tree, sort: Sort) -> List<Fit> {
  require tree.root.card_count == sort.piles.card_count
  claim result.size == tree.levels.size + 1

  columns = columns_by_card(sort)
  var fit = Fit(Piles.stacked(columns.size), sort)
  var fits: List<Fit> = [fit]
  for level in tree.levels {
    clusters = level.clusters.all
    fit.join(clusters[level.join.first].cards, clusters[level.join.second].cards, columns)
    fits.push(fit)
  }

  fits
}

fn Fit.join(edit self, first: [Card], second: [Card], columns: [Size?]) {
  for a in first {
    for b in second {
      match compare(columns[a], columns[b]) {
        :together => (@kept, @split) = (@kept + 1, @split - 1)
        :apart => @added += 1
        :uncounted => {}
      }
    }
  }
}

// Each card's column and menu, which saves a search for each pair.
fn places_by_card(menus: Piles, sort: Sort) -> List<(Size, Size)> {
  require menus.card_count == sort.piles.card_count
  claim result.size == menus.card_count
  claim every card, place in result { (place.0 != aside) == placed(sort, card) }
  claim every a, first in result {
    every b, second in result {
      (first.0 == second.0 and first.0 != aside) == put_together(sort, a, b)
        and (first.1 == second.1 and first.1 != homeless) == share_a_menu(menus, a, b)
    }
  }

  List.filled_by(menus.card_count, card => (sort.piles.pile_of(card), menus.pile_of(card)))
}

// Whether a fit has counted each pair of the cards before `card`, and the pairs of `card` itself
// with those before `other`.
spec fn Fit.counts(self, menus: Piles, sort: Sort, card: Card, other: Card) -> Bool {
  @kept
      == pairs_before(menus, sort, true, true, card)
        + pairs_with(menus, sort, true, true, card, other)
    and @split
      == pairs_before(menus, sort, true, false, card)
        + pairs_with(menus, sort, true, false, card, other)
    and @added
      == pairs_before(menus, sort, false, true, card)
        + pairs_with(menus, sort, false, true, card, other)
}

spec fn pairs_before(menus: Piles, sort: Sort, in_sort: Bool, in_menus: Bool, end: Card) -> Int {
  range_list(0, end).sum(card => pairs_with(menus, sort, in_sort, in_menus, card, card))
}

// The pairs that the participant placed, and that are together or apart as the two Bools say.
spec fn pairs_with(
  menus: Piles,
  sort: Sort,
  in_sort: Bool,
  in_menus: Bool,
  card: Card,
  end: Card,
) -> Int {
  range_list(0, end).count(
    other => placed(sort, card)
      and placed(sort, other)
      and put_together(sort, card, other) == in_sort
      and share_a_menu(menus, card, other) == in_menus
  )
}

spec fn share_a_menu(menus: Piles, a: Card, b: Card) -> Bool {
  any menu in first_menu..menus.all.size {
    menus.all[menu].cards.has(a) and menus.all[menu].cards.has(b)
  }
}

// Menus that copy someone's sort never count against them.
pub proof fn copying_a_sort_matches_it(sort: Sort) {
  claim pairs_before(sort.piles, sort, true, false, sort.piles.card_count) == 0
  claim pairs_before(sort.piles, sort, false, true, sort.piles.card_count) == 0
}

// Of the pairs that either side puts together, the share that both do. Pairs that both keep apart
// are left out, since there are so many that any menus at all would score well.
pub fn Fit.share(self) -> Share {
  claim result.part == @kept and result.whole - result.part == @split + @added

  Share { part: @kept, whole: @kept + @split + @added }
}

// The mean of the percents that are shown for the participants, so that each has the same say.
pub fn mean_match(fits: [Fit]) -> Share {
  spec shown = fits.filter_map(fit => fit.share().percent())
  claim result.part == shown.sum() and result.whole == 100 * shown.size

  percents = fits.filter_map(fit => fit.share().percent())
  Share { part: percents.sum(), whole: 100 * percents.size }
}

pub fn average_percent(fits: [Fit]) -> Int? {
  spec shown = fits.filter_map(fit => fit.share().percent())
  claim (result is none) == every fit in fits { fit == Fit {} }
  claim if result is some(mean) { 2 * (mean * shown.size - shown.sum()).abs() <= shown.size }

  mean_match(fits).percent()
}
