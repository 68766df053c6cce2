// Turns the tree of clusters into a set of menus.
import unicode
import ./brief { Topics, looks_blank, wording }
import ./naming
import ./piles { Card, Piles, appearances }
import ./sorting { Sort }
import ./tree { Tree }

// In a set of menus, the first pile has the topics that have no home, and the rest are named menus.
pub const homeless = 0
pub const first_menu = 1
const homeless_name = "No home"

// Each cluster that these joins make becomes a menu, in the tree's order. A topic that's left alone
// has no home.
pub fn propose(tree: Tree, join_count: Size, sorts: [Sort]) -> Piles {
  claim result.card_count == tree.root.card_count and result.all.size >= first_menu
  claim every card in 0..tree.root.card_count { appearances(result.all, card) == 1 }
  claim follow(result, tree.after(join_count))

  clusters = tree.after(join_count)
  var menus = Piles.stacked(clusters.card_count)
  leaves = tree.leaves()
  for index, card in leaves {
    invariant are_whole_clusters(menus, clusters)
    invariant every other in 0..clusters.card_count {
      cluster = clusters.all[clusters.place(other)].cards
      (menus.place(other) != homeless) == (cluster.size > 1 and leaves[..index].has(cluster[0]))
    }

    cards = clusters.all[clusters.pile_of(card)].cards
    if cards.size > 1 and card == cards[0] { add_menu(edit menus, cards) }
  }

  name_menus(edit menus, sorts)
  menus
}

// A topic has no home just if it's alone in its cluster.
pub spec fn follow(menus: Piles, clusters: Piles) -> Bool {
  are_whole_clusters(menus, clusters) and every card in 0..clusters.card_count {
    (menus.place(card) == homeless) == (clusters.all[clusters.place(card)].cards.size == 1)
  }
}

// A topic that has a home shares it with the rest of its cluster, and with nothing else.
spec fn are_whole_clusters(menus: Piles, clusters: Piles) -> Bool {
  menus.card_count == clusters.card_count and every a in 0..menus.card_count {
    menus.place(a) == homeless or every b in 0..menus.card_count {
      (menus.place(a) == menus.place(b)) == (clusters.place(a) == clusters.place(b))
    }
  }
}

// A topic's words appear once too, in these menus or any others, since no other card reads the
// same.
pub proof fn no_topic_reads_twice(topics: Topics, menus: Piles, card: Card) {
  require menus.card_count == topics.size and card < topics.size
  claim appearances(menus.all, card) == 1 and wording(topics[card]) != ""
  claim every menu in menus.all {
    every other in menu.cards {
      other == card or wording(topics[other]) != wording(topics[card])
    }
  }
}

fn add_menu(edit menus: Piles, cards: [Card]) {
  claim menus.card_count == old menus.card_count and menus.all.size == old menus.all.size + 1
  claim every card in 0..menus.card_count {
    menus.place(card) == if cards.has(card) { old menus.all.size } else { (old menus).place(card) }
  }

  menu = menus.all.size
  menus.add_pile()
  for position, card in cards {
    invariant every other in 0..menus.card_count {
      menus.place(other)
        == if cards[..position].has(other) { menu } else { (old menus).place(other) }
    }

    menus.move(card, menu, position)
  }
}

// The stand-ins come last, so that none takes a name that people voted for.
fn name_menus(edit menus: Piles, sorts: [Sort]) {
  require menus.all.size >= first_menu
  claim menus.card_count == old menus.card_count and menus.all.size == old menus.all.size
  claim every card in 0..menus.card_count { menus.place(card) == (old menus).place(card) }

  names = naming.names_for(menus.all[first_menu..], sorts, homeless_name)
  for index, name in names { menus.rename(first_menu + index, name else "") }
  for menu in first_menu..menus.all.size { menus.rename(menu, menu_name(menus, menu)) }
}

// What to call a menu, even if the designer hasn't named it.
pub fn menu_name(menus: Piles, menu: Size) -> Text {
  if menu == homeless { return homeless_name }
  name = unicode.trim(menus.all[menu].name)
  if looks_blank(name) { stand_in_name(menus, menu) } else { name }
}

// Finding a name is too slow to do again for each card that shows it.
pub fn menu_names(menus: Piles) -> List<Text> {
  List.filled_by(menus.all.size, menu => menu_name(menus, menu))
}

fn stand_in_name(menus: Piles, menu: Size) -> Text {
  var name = "Menu {menu}", tries = 1
  while is_taken(name, menus) {
    tries += 1
    name = "Menu {menu} ({tries})"
  }

  name
}

fn is_taken(name: Str, menus: Piles) -> Bool {
  words = wording(name)
  words == wording(homeless_name) or menus.all.any(pile => wording(pile.name) == words)
}
