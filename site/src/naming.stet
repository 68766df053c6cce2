// Finds what the participants would call a menu, from the names of their own columns.
import unicode
import ./brief { looks_blank, wording }
import ./piles { Card, Pile }
import ./sorting { Sort }

data Suggestion { name: Text, votes: Int = 0 }

const full_vote = 1000

// The names of the columns that are like these cards, best first, with ties in alphabetical order.
// Names that read the same count as one.
pub fn names_for(cards: [Card], sorts: [Sort]) -> List<Text> {
  var suggestions = Map<Text, Suggestion>()
  for column in sorts.flat_map(sort => sort.columns()) {
    votes = vote(column, cards)
    name = unicode.trim(column.name)
    if votes < full_vote / 3 or looks_blank(name) { continue }

    edit suggestion = suggestions.get_or_insert(wording(name), Suggestion { name })
    suggestion.votes += votes

    // The spelling mustn't depend on who went first.
    if name < suggestion.name { suggestion.name = name }
  }

  suggestions.values().sorted_by(it => (-it.votes, wording(it.name))).map(it => it.name)
}

// A column gets a full vote if it has just these cards, and less for each card that differs.
fn vote(column: Pile, cards: [Card]) -> Int {
  shared = column.cards.count(card => cards.has(card))
  full_vote * shared / (column.cards.size + cards.size - shared)
}
