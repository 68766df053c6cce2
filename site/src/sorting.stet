// One participant's work: the Turn that they're taking, and the Sort that it ends in.
import json { Json }
import random
import ./brief { looks_blank }
import ./changes { Change }
import ./piles { Card, Pile, Piles }

// A turn's piles are the cards that are set aside, the deck of those still to sort, and then the
// columns. A sort's are the same, without the deck.
pub const aside = 0
pub const deck = 1
pub const first_turn_column = 2
pub const first_sort_column = 1

pub type Turn { pub readonly participant: Text, pub readonly piles: Piles }
  claim @piles.all.size >= first_turn_column

pub Turn is Json

pub type Sort { pub readonly participant: Text, pub readonly piles: Piles }
  claim @piles.all.size >= first_sort_column

pub Sort is Json

// Why a turn can't be finished yet.
pub type Obstacle = nothing_placed | unnamed(pile: Size)

// A turn begins with no columns, and with every card in the deck, in an order that `seed` decides.
pub fn Turn.new(participant: Str, card_count: Size, seed: Int) -> Turn {
  claim result.piles.card_count == card_count and result.is_untouched()
  claim result.participant == participant

  var order = List.filled_by(card_count, card => card), rng = random.new(seed)
  rng.shuffle(edit order)

  var piles = Piles.stacked(card_count)
  piles.add_pile()
  for position, card in order { piles.move(card, deck, position) }

  Turn { participant, piles }
}

pub spec fn Turn.is_untouched(self) -> Bool {
  @piles.all.size == first_turn_column
    and every card in 0..@piles.card_count { @piles.all[deck].cards.has(card) }
}

pub fn Turn.change(edit self, change: Change) {
  claim @piles.card_count == old @piles.card_count and @participant == old @participant
  claim change.turns(old @piles, @piles, first_turn_column)

  change.apply(edit @piles, first_turn_column)
}

pub fn Turn.cards_left(self) -> Size { @piles.all[deck].cards.size }

pub fn Turn.obstacle(self) -> Obstacle? {
  claim (result is none)
    == ((any column in @piles.all[first_turn_column..] { column.cards.size > 0 })
      and every column in @piles.all[first_turn_column..] {
        column.cards.size == 0 or not looks_blank(column.name)
      })

  columns = @piles.all[first_turn_column..]
  if columns.all(column => column.cards.is_empty()) { return :nothing_placed }
  unnamed = try columns.find_where(needs_name)
  :unnamed(first_turn_column + unnamed)
}

fn needs_name(column: Pile) -> Bool { not column.cards.is_empty() and looks_blank(column.name) }

// Any cards that are still in the deck count as set aside.
pub fn Turn.to_sort(self) -> Sort {
  claim result.piles.card_count == @piles.card_count and result.participant == @participant
  claim result.piles.all[first_sort_column..] == @piles.all[first_turn_column..]

  var piles = copy @piles
  piles.merge(aside, deck)
  Sort { participant: @participant, piles }
}

// Lays a sort out again as it was left, with nothing in the deck.
pub fn Sort.to_turn(self) -> Turn {
  claim result.piles.card_count == @piles.card_count and result.participant == @participant
  claim result.piles.all[aside] == @piles.all[aside] and result.cards_left() == 0
  claim result.piles.all[first_turn_column..] == @piles.all[first_sort_column..]

  var piles = copy @piles
  piles.insert_pile(deck)
  Turn { participant: @participant, piles }
}

// A sort that's reopened and left alone ends just as it was.
pub proof fn reopening_alone_changes_nothing(sort: Sort) { claim sort.to_turn().to_sort() == sort }

// The index of the pile that a card was placed in, or none if it was set aside.
pub fn Sort.column_of(self, card: Card) -> Size? {
  require card < @piles.card_count

  pile = @piles.pile_of(card)
  if pile == aside { none } else { pile }
}

// The columns that have cards in them.
pub fn Sort.columns(self) -> List<Pile> {
  @piles.all[first_sort_column..].filter(column => not column.cards.is_empty())
}

pub fn Sort.set_aside(self) -> List<Card> { @piles.all[aside].cards }
