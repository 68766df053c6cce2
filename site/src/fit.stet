// How well a set of menus agrees with one participant's sort.
import ./agreement { Share }
import ./piles { Piles }
import ./proposal { homeless }
import ./sorting { Sort }

// These count only the pairs of which the participant placed both cards.
pub data Fit {
  kept: Size = 0,   // Together in both the sort and the menus.
  split: Size = 0,  // Together only in the sort.
  added: Size = 0,  // Together only in the menus.
}

// Topics that have no home aren't together, even with each other.
pub fn Fit.new(menus: Piles, sort: Sort) -> Fit {
  var placed = List<(Size, Size)>()
  for column, pile in sort.columns() {
    for card in pile.cards { placed.push((column, menus.pile_of(card))) }
  }

  var fit = Fit {}
  for index, (column, menu) in placed {
    for (other_column, other_menu) in placed[..index] {
      match (column == other_column, menu == other_menu and menu != homeless) {
        (true, true) => fit.kept += 1
        (true, false) => fit.split += 1
        (false, true) => fit.added += 1
        (false, false) => {}
      }
    }
  }

  fit
}

// Of the pairs that either side puts together, the share that both do. Pairs that both keep apart
// are left out, since there are so many that any menus at all would score well.
pub fn Fit.share(self) -> Share { Share { part: @kept, whole: @kept + @split + @added } }

// The mean of the percents that are shown for the participants, so that each has the same say.
pub fn average_percent(fits: [Fit]) -> Int? {
  percents = fits.filter_map(fit => fit.share().percent())
  Share { part: percents.sum(), whole: 100 * percents.size }.percent()
}
