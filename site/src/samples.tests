// Ways for tests to write down sorts, or to generate them.
import ./piles { Card }
import ./sorting { Sort, Turn }

// Reads a sort such as "Fruit:ab cd", whose cards are letters. Any that aren't there are set aside.
pub fn sort_of(card_count: Size, columns: Str, participant: Str = "Ada") -> Sort {
  var turn = Turn(participant, card_count, 0)
  for column in columns.words() {
    (name, letters) = column.cut(':')
    pile = turn.piles.all.size
    turn.change(:add_column)
    turn.change(:rename(pile, name))
    for letter in (letters else name).bytes { turn.change(:move(letter - 'a', pile, card_count)) }
  }

  turn.to_sort()
}

pub fn sorts_of(card_count: Size, sorts: [Str]) -> List<Sort> {
  sorts.map(columns => sort_of(card_count, columns))
}

// Apples, Beans, Cod, Duck, Nails, Saws and Stamps are the cards a to g.
pub fn market_sorts() -> List<Sort> {
  [
    sort_of(7, "Food:abcd Tools:ef Post:g", participant: "P1"),
    sort_of(7, "Food:abcd Hardware:efg", participant: "P2"),
    sort_of(7, "Greens:ab Meat:cd Tools:ef", participant: "P3"),
    sort_of(7, "Groceries:abc Farm:dg Tools:ef", participant: "P4"),
    sort_of(7, "Greens:ab Meat:cdg Tools:ef", participant: "P5"),
  ]
}

// The column of each of six cards, where 0 is aside.
pub type Column = Int where 0 <= it <= 3
pub type Choices = [Column; 6]

pub fn sort_from(choices: Choices) -> Sort { named_sort_from(choices, ["", "", ""]) }

pub fn named_sort_from(choices: Choices, names: [Text]) -> Sort {
  var turn = Turn("Ada", choices.size, 0)
  for index, name in names {
    turn.change(:add_column)
    turn.change(:rename(sorting.first_turn_column + index, name))
  }

  for card, column in choices {
    if column > 0 { turn.change(:move(card, sorting.deck + column, 0)) }
  }

  turn.to_sort()
}

pub fn letters(cards: [Card]) -> Text { cards.map(card => "{Char(u8('a' + card))}").join("") }
