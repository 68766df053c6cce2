// A study's cards, dealt into piles. A participant's table, each level of the cluster tree and the
// menus are all Piles, so none of them can lose a topic or show one twice.
import json { Json }

// A card is known by its topic's place in the study's list.
pub type Card = Size

pub data Pile is Json { name: Text = "", cards: List<Card> = [] }

pub type Piles { pub readonly card_count: Size, pub readonly all: List<Pile> }
  // Every card appears exactly once, and nothing else does.
  claim every card in 0..@card_count { appearances(@all, card) == 1 }
  claim every pile in @all {
    every card in pile.cards { card < @card_count }
  }

pub Piles is Json

pub spec fn appearances(piles: [Pile], card: Int) -> Int {
  piles.sum(pile => pile.cards.count(other => other == card))
}

// One pile of all the cards, in order.
pub fn Piles.stacked(card_count: Size) -> Piles {
  claim result.card_count == card_count
  claim result.all.size == 1 and result.all[0].name == ""

  Piles { card_count, all: [Pile { cards: List.filled_by(card_count, card => card) }] }
}

// A pile for each card.
pub fn Piles.spread(card_count: Size) -> Piles {
  claim result.card_count == card_count and result.all.size == card_count
  claim every card, pile in result.all { pile.cards == [card] }

  var piles = Piles { card_count: 0, all: [] }
  for card in 0..card_count {
    piles = Piles { card_count: card + 1, all: piles.all + [Pile { cards: [card] }] }
  }

  piles
}

// The index of the one pile that has this card.
pub fn Piles.pile_of(self, card: Card) -> Size {
  require card < @card_count
  claim result < @all.size and result == @place(card)
  claim every index, pile in @all { pile.cards.has(card) == (index == result) }

  @all.find_where(pile => pile.cards.has(card)) else panic("every card is in a pile")
}

// The same, for claims.
pub spec fn Piles.place(self, card: Card) -> Size {
  opaque

  require card < @card_count
  claim result < @all.size
  claim every index, pile in @all { pile.cards.has(card) == (index == result) }

  proof sum_le(
    @all,
    pile => pile.cards.count(other => other == card),
    pile => if pile.cards.has(card) { pile.cards.size } else { 0 },
  )
  prove appearances(@all, card) == 1

  found = @all.find_where(pile => pile.cards.has(card)) else 0
  prove every later in found + 1..@all.size { not @all[later].cards.has(card) } by {
    in_two_piles_counts_twice(@all, card, found, later)
  }

  found
}

pub fn Piles.add_pile(edit self) {
  claim @card_count == old @card_count and @all == old @all + [Pile {}]

  @all.push(Pile {})
}

// Puts an empty pile before the one at this index.
pub fn Piles.insert_pile(edit self, pile: Size) {
  require pile <= @all.size
  claim @card_count == old @card_count
  claim @all == old @all[..pile] + [Pile {}] + old @all[pile..]

  @all.insert(pile, Pile {})
}

pub fn Piles.rename(edit self, pile: Size, name: Str) {
  require pile < @all.size
  claim @card_count == old @card_count and @all.size == old @all.size
  claim every index, before in old @all {
    @all[index].cards == before.cards
      and @all[index].name == if index == pile { name } else { before.name }
  }

  @all[pile].name = name
}

pub fn Piles.unnamed(self) -> Piles {
  claim result.card_count == @card_count and result.all.size == @all.size
  claim every index, pile in result.all { pile == Pile { cards: @all[index].cards } }

  Piles { card_count: @card_count, all: @all.map(pile => Pile { cards: pile.cards }) }
}

// Moves a card to a pile, where `position` other cards come before it, or all of them if there are
// fewer.
pub fn Piles.move(edit self, card: Card, pile: Size, position: Size) {
  require card < @card_count and pile < @all.size
  claim @card_count == old @card_count and @all.size == old @all.size
  claim @all[pile].cards.has(card)
  claim every other in 0..@card_count {
    @place(other) == if other == card { pile } else { (old self).place(other) }
  }

  claim every index, before in old @all {
    every other in before.cards { other == card or @all[index].cards.has(other) }
  }

  claim @all[pile].cards[min(position, @all[pile].cards.size - 1)] == card
  claim every index, before in old @all { is_same_but_for(card, before, @all[index]) }

  from = @pile_of(card)
  found = @all[from].cards.find(card) else panic("the card is in its pile")
  proof others_stay(@all[from].cards, found, card)
  _ = @all[from].cards.remove(found)

  place = min(position, @all[pile].cards.size)
  proof others_stay(@all[pile].cards, place, card)
  @all[pile].cards.insert(place, card)
}

// Whether two piles have the same name, and the same other cards in the same order.
pub spec fn is_same_but_for(card: Card, before: Pile, after: Pile) -> Bool {
  after.name == before.name and others(after.cards, card) == others(before.cards, card)
}

pub spec fn others(cards: [Card], card: Card) -> [Card] { cards.filter(other => other != card) }

// Removes a pile, and puts its cards at the end of another.
pub fn Piles.merge(edit self, kept: Size, removed: Size) {
  require kept < @all.size and removed < @all.size and kept != removed
  spec merged = index_without(kept, removed)
  claim @card_count == old @card_count and @all.size == old @all.size - 1
  claim @all[merged].cards == old @all[kept].cards + old @all[removed].cards
  claim @all[merged].name == old @all[kept].name
  claim every index in 0..removed { index == kept or @all[index] == old @all[index] }
  claim every index in removed + 1..old @all.size {
    index == kept or @all[index - 1] == old @all[index]
  }

  claim if kept < removed { @all[removed..] == old @all[removed + 1..] }

  pile = @all.remove(removed)
  @all[index_without(kept, removed)].cards.extend(pile.cards)
}

// Where a pile is once another has been removed.
pub fn index_without(pile: Size, removed: Size) -> Size {
  if pile > removed { pile - 1 } else { pile }
}

proof fn in_two_piles_counts_twice(piles: [Pile], card: Card, first: Int, second: Int) {
  require 0 <= first < second < piles.size
  claim if piles[first].cards.has(card) and piles[second].cards.has(card) {
    appearances(piles, card) >= 2
  }
}

// Putting a card in at `place`, or taking it out from there, leaves the others in their order.
proof fn others_stay(cards: [Card], place: Size, card: Card) {
  require place <= cards.size
  claim others(cards[..place] + [card] + cards[place..], card) == others(cards, card)
  claim if place < cards.size and cards[place] == card {
    others(cards.without(place), card) == others(cards, card)
  }
}
