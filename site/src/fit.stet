// How well a set of menus agrees with one participant's sort. The spec functions that the claims
// use are in specs/fit.stet.
import ./agreement { Share, Verdict, columns_by_card, compare, describes, placed, put_together }
import ./piles { Card, Piles, index_without }
import ./proposal { first_menu, follow, homeless }
import ./sorting { Sort }
import ./tree { Level, Tree }

part specs/fit, proofs/fit

// These count only the pairs of which the participant placed both cards.
pub data Fit {
  kept: Size = 0,   // Together in both the sort and the menus.
  split: Size = 0,  // Together only in the sort.
  added: Size = 0,  // Together only in the menus.
}

// Topics that have no home aren't together, even with each other.
pub fn Fit.new(menus: Piles, sort: Sort) -> Fit {
  require menus.card_count == sort.piles.card_count
  claim result.is_of(menus, sort)

  (columns, homes) = (columns_by_card(sort), menus_by_card(menus))
  var fit = Fit {}
  for card, column in columns {
    invariant fit.counts(menus, sort, card, 0)

    if column is none { continue }
    home = homes[card]
    for other, other_column in columns[..card] {
      invariant fit.counts(menus, sort, card, other)

      if other_column is none { continue }
      match (column == other_column, home == homes[other] and home != homeless) {
        (true, true) => fit.kept += 1
        (true, false) => fit.split += 1
        (false, true) => fit.added += 1
        (false, false) => {}
      }
    }
  }

  fit
}

// The menu of each card, which saves a search for each pair.
fn menus_by_card(menus: Piles) -> List<Size> {
  claim result.size == menus.card_count
  claim every a, first in result {
    every b, second in result {
      (first == second and first != homeless) == share_a_menu(menus, a, b)
    }
  }

  List.filled_by(menus.card_count, card => menus.pile_of(card))
}

// A sort's fit with the clusters before any join, and after each one. A join only changes the pairs
// that it brings together, so this takes about as long as one `Fit.new`.
pub fn fits_along(tree: Tree, sort: Sort) -> List<Fit> {
  require tree.root.card_count == sort.piles.card_count
  claim result.size == tree.levels.size + 1
  claim every join_count, fit in result { fit.is_of_clusters(tree.after(join_count), sort) }

  columns = columns_by_card(sort)
  no_menus = Piles.stacked(columns.size)
  var fit = Fit(no_menus, sort)
  proof clusters_fit_as_their_menus(fit, no_menus, tree.after(0), sort)

  var fits: List<Fit> = [fit]
  for index, level in tree.levels {
    invariant fits.size == index + 1 and fit == fits[index]

    clusters = level.clusters.all
    proof a_join_turns_its_pairs(level, tree.after(index + 1), sort, columns, :split, :kept)
    proof a_join_turns_its_pairs(level, tree.after(index + 1), sort, columns, :left_apart, :added)
    fit.join(clusters[level.join.first].cards, clusters[level.join.second].cards, columns)
    fits.push(fit)
  }

  fits
}

fn Fit.join(edit self, first: [Card], second: [Card], columns: [Size?]) {
  spec together = pairs_across(first, second, columns, :together)
  claim @kept == old @kept + together and @split == old @split - together
  claim @added == old @added + pairs_across(first, second, columns, :apart)

  for a in first {
    for b in second {
      match compare(columns[a], columns[b]) {
        :together => (@kept, @split) = (@kept + 1, @split - 1)
        :apart => @added += 1
        :uncounted => {}
      }
    }
  }
}

// Of the pairs that either side puts together, the share that both do. Pairs that both keep apart
// are left out, since there are so many that any menus at all would score well.
pub fn Fit.share(self) -> Share {
  claim result.part == @kept and result.whole - result.part == @split + @added

  Share { part: @kept, whole: @kept + @split + @added }
}

// The mean of the percents that are shown for the participants, so that each has the same say.
pub fn mean_match(fits: [Fit]) -> Share {
  // First, it's the mean of what the page's code shows, which `average_percent` relies on.
  spec shown = fits.filter_map(fit => fit.share().percent())
  claim result.part == shown.sum() and result.whole == 100 * shown.size

  // Second, those percents are the spec's, which the claims about a stage's score rely on.
  claim result.part == fits.sum(fit => shown_percent(fit.kept, fit.split + fit.added) else 0)
  claim result.whole
    == 100 * fits.count(fit => shown_percent(fit.kept, fit.split + fit.added) is not none)

  percents = fits.filter_map(fit => fit.share().percent())
  Share { part: percents.sum(), whole: 100 * percents.size }
}

pub fn average_percent(fits: [Fit]) -> Int? {
  spec shown = fits.filter_map(fit => fit.share().percent())
  claim (result is none) == every fit in fits { fit == Fit {} }
  claim if result is some(mean) { 2 * (mean * shown.size - shown.sum()).abs() <= shown.size }

  mean_match(fits).percent()
}
