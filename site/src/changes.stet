// What someone can do on a board of cards, whether it's a participant's table or the menus. A board
// begins with some fixed piles, and the rest are columns that can be made, named and removed.
import ./piles { Card, Pile, Piles, is_same_but_for }

pub type Change =
  | move(card: Card, pile: Size, position: Size)
  | start_column(card: Card)
  | add_column
  | rename(pile: Size, name: Text)
  | remove_column(pile: Size)

// A removed column's cards go to the last fixed pile. A change to a card or a pile that isn't there
// is ignored, since another tab may have just removed it.
pub fn Change.apply(self, edit piles: Piles, first_column: Size) {
  require 1 <= first_column <= piles.all.size
  claim piles.card_count == old piles.card_count and piles.all.size >= first_column
  claim @turns(old piles, piles, first_column)

  pile_count = piles.all.size
  match self {
    :move(card, pile, position) if card < piles.card_count and pile < pile_count =>
      piles.move(card, pile, position)
    :start_column(card) if card < piles.card_count => {
      piles.add_pile()
      piles.move(card, pile_count, 0)
    }
    :add_column => piles.add_pile()
    :rename(pile, name) if first_column <= pile < pile_count => piles.rename(pile, name)
    :remove_column(pile) if first_column <= pile < pile_count => piles.merge(first_column - 1, pile)
    else => {}
  }
}

// A change does what was asked, and leaves every other card and name as it was.
pub spec fn Change.turns(self, piles: Piles, changed: Piles, first_column: Size) -> Bool {
  (before, after) = (piles.all, changed.all)
  match self {
    :move(card, pile, position) if card < piles.card_count and pile < before.size => after.size
        == before.size
      and after[pile].cards.has(card)
      and after[pile].cards[min(position, after[pile].cards.size - 1)] == card
      and every index, was in before { is_same_but_for(card, was, after[index]) }
    :start_column(card) if card < piles.card_count => after.size == before.size + 1
      and after[before.size].cards.has(card)
      and every index, was in before { is_same_but_for(card, was, after[index]) }
    :add_column => after == before + [Pile {}]
    :rename(pile, name) if first_column <= pile < before.size => after.size == before.size
      and every index, was in before {
        after[index].cards == was.cards
          and after[index].name == if index == pile { name } else { was.name }
      }
    :remove_column(pile) if first_column <= pile < before.size => after.size == before.size - 1
      and after[pile..] == before[pile + 1..]
      and every index in 0..pile {
        if index == first_column - 1 {
          after[index].cards == before[index].cards + before[pile].cards
        } else {
          after[index] == before[index]
        }
      }
    else => after == before
  }
}
