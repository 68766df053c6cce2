// Finds what the participants would call a menu, from the names of their own columns.
import big { Integer }
import unicode
import ./agreement { Share }
import ./brief { looks_blank, wording }
import ./piles { Card, Pile }
import ./sorting { Sort }

// A sum of fractions. It isn't rounded, so a tie is a true tie.
data Votes { part: Integer = Integer.from_int(0), whole: Integer = Integer.from_int(1) }

fn Votes.add(edit self, share: Share) {
  @part = @part.mul_int(share.whole).add(@whole.mul_int(share.part))
  @whole = @whole.mul_int(share.whole)
}

fn Votes.exceeds(self, other: Votes) -> Bool {
  @part.mul(other.whole).compare(other.part.mul(@whole)) > 0
}

// `people` has the index of each sort that used the name.
data Suggestion { name: Text, votes: Votes = Votes {}, people: Set<Size> = Set() }

const least_vote = Share { part: 1, whole: 3 }

// The names of the columns that are like these cards, best first, with ties in alphabetical order.
pub fn names_for(cards: [Card], sorts: [Sort]) -> List<Text> {
  var ranked = suggestions_for(cards, sorts)
  ranked.sort_with((a, b) => a.votes.exceeds(b.votes))
  ranked.map(it => it.name)
}

pub data UsedName { key name: Text, people: Size }

// The same names, with those that most people used first.
pub fn used_names(cards: [Card], sorts: [Sort]) -> List<UsedName> {
  suggestions_for(cards, sorts)
    .map(it => UsedName { name: it.name, people: it.people.size })
    .sorted_by(it => -it.people)
}

// These are in alphabetical order, and names that read the same count as one.
fn suggestions_for(cards: [Card], sorts: [Sort]) -> List<Suggestion> {
  var suggestions = Map<Text, Suggestion>()
  for person, sort in sorts {
    for column in sort.columns() {
      share = vote(column, cards)
      name = unicode.trim(column.name)
      if least_vote.exceeds(share) or looks_blank(name) { continue }

      edit suggestion = suggestions.get_or_insert(wording(name), Suggestion { name })
      suggestion.votes.add(share)
      _ = suggestion.people.add(person)

      // The spelling mustn't depend on who went first.
      if name < suggestion.name { suggestion.name = name }
    }
  }

  suggestions.values().sorted_by(it => wording(it.name))
}

// A column gets a full vote if it has just these cards, and less for each card that differs.
fn vote(column: Pile, cards: [Card]) -> Share {
  shared = column.cards.count(card => cards.has(card))
  Share { part: shared, whole: column.cards.size + cards.size - shared }
}
