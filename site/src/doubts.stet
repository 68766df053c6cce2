// Finds the topics that a designer should think about: those that have no home, and those whose
// home is in doubt.
import ./agreement { Share, Tally }
import ./piles { Card, Piles }
import ./proposal { first_menu, homeless }

pub table Kind | label: Str {
  no_home      | "No home"
  torn         | "Torn"
  unfamiliar   | "Unfamiliar"
}

// How strongly people tie a topic to one menu.
pub data Pull { key menu: Size, agreement: Share }

// `pulls` has the two menus that draw the topic most, if any do.
pub data Doubt { key card: Card, kind: Kind, pulls: List<Pull>, set_aside: Share }

const torn_percent = 33
const unfamiliar_percent = 50

pub fn find_doubts(menus: Piles, tally: Tally, people: Size) -> List<Doubt> {
  var doubts = List<Doubt>()
  for card in 0..menus.card_count {
    pulls = strongest_pulls(card, menus, tally)
    set_aside = Share { part: people - tally.pairs[card][card].whole, whole: people }
    kind = kind_of(menus.pile_of(card), pulls, set_aside) else continue
    doubts.push(Doubt { card, kind, pulls, set_aside })
  }

  doubts.sorted_by(doubt => Int(doubt.kind))
}

fn kind_of(home: Size, pulls: [Pull], set_aside: Share) -> Kind? {
  if home == homeless { return :no_home }
  if set_aside.reaches(unfamiliar_percent) { return :unfamiliar }
  if pulls.any(pull => pull.menu != home and pull.agreement.reaches(torn_percent)) { return :torn }
  none
}

fn strongest_pulls(card: Card, menus: Piles, tally: Tally) -> List<Pull> {
  var pulls = List<Pull>()
  for menu in first_menu..menus.all.size {
    agreement = tally.between([card], menus.all[menu].cards)
    if agreement.part > 0 { pulls.push(Pull { menu, agreement }) }
  }

  pulls.sort_with((a, b) => a.agreement.exceeds(b.agreement))
  pulls.truncate(2)
  pulls
}
