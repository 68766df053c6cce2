// Turns the tree of clusters into a set of menus.
import unicode
import ./brief { Topics, wording }
import ./naming
import ./piles { Card, Piles, appearances }
import ./sorting { Sort }
import ./tree { Tree }

// In a set of menus, the first pile has the topics that have no home, and the rest are named menus.
pub const homeless = 0
pub const first_menu = 1

// Each cluster that reaches `percent` becomes a menu, in the tree's order. A topic that's left
// alone has no home.
pub fn propose(tree: Tree, percent: Int, sorts: [Sort]) -> Piles {
  claim result.card_count == tree.root.card_count and result.all.size >= first_menu
  claim every card in 0..tree.root.card_count { appearances(result.all, card) == 1 }

  clusters = tree.cut(percent)
  var menus = Piles.stacked(clusters.card_count)
  for card in tree.leaves() {
    cards = clusters.all[clusters.pile_of(card)].cards
    if cards.size > 1 and card == cards[0] { add_menu(edit menus, cards, sorts) }
  }

  menus
}

// A topic's words appear once too, in these menus or any others, since no other card reads the
// same.
pub proof fn no_topic_reads_twice(topics: Topics, menus: Piles, card: Card) {
  require menus.card_count == topics.size and card < topics.size
  claim appearances(menus.all, card) == 1 and wording(topics[card]) != ""
  claim every menu in menus.all {
    every other in menu.cards {
      other == card or wording(topics[other]) != wording(topics[card])
    }
  }
}

fn add_menu(edit menus: Piles, cards: [Card], sorts: [Sort]) {
  claim menus.card_count == old menus.card_count and menus.all.size == old menus.all.size + 1

  menu = menus.all.size
  taken = menus.all.map(pile => unicode.name_key(pile.name))
  name = naming.names_for(cards, sorts).first_where(it => not taken.has(unicode.name_key(it)))
  menus.add_pile()
  menus.rename(menu, name else "Menu {menu}")
  for position, card in cards { menus.move(card, menu, position) }
}

// What to call a menu, even if the designer hasn't named it.
pub fn menu_name(menus: Piles, menu: Size) -> Text {
  if menu == homeless { return "No home" }
  name = unicode.trim(menus.all[menu].name)
  if name.is_empty() { "Menu {menu}" } else { name }
}
