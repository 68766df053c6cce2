// Finds what the participants would call a menu, from the names of their own columns.
import big { Integer }
import unicode
import ./agreement { Share }
import ./brief { looks_blank, wording }
import ./piles { Card, Pile }
import ./sorting { Sort }

// A sum of fractions. It isn't rounded, so a tie is a true tie.
type Votes { part: Integer = Integer.from_int(0), whole: Integer = Integer.from_int(1) }
  claim @whole.value() > 0

fn Votes.add(edit self, share: Share) {
  require share.whole > 0

  @part = @part.mul_int(share.whole).add(@whole.mul_int(share.part))
  @whole = @whole.mul_int(share.whole)
}

fn Votes.exceeds(self, other: Votes) -> Bool {
  claim result == @is_over(other)

  @part.mul(other.whole).compare(other.part.mul(@whole)) > 0
}

spec fn Votes.is_over(self, other: Votes) -> Bool {
  @part.value() * other.whole.value() > other.part.value() * @whole.value()
}

// `people` has the index of each sort that used the name.
data Suggestion { name: Text, votes: Votes = Votes {}, people: Set<Size> = Set() }

const least_vote = Share { part: 1, whole: 3 }

// One menu's votes for one name. `words` is the name's wording.
data Bid { menu: Size, name: Text, words: Text, votes: Votes }

fn Bid.clashes_with(self, other: Bid) -> Bool { @menu == other.menu or @words == other.words }

// Each menu's name, or none if no name is left for it. None of them reads as `reserved`.
pub fn names_for(menus: [Pile], sorts: [Sort], reserved: Str) -> List<Text?> {
  claim result.size == menus.size

  var bids = List<Bid>()
  for menu, pile in menus {
    for it in suggestions_for(pile.cards, sorts) {
      bids.push(Bid { menu, name: it.name, words: wording(it.name), votes: it.votes })
    }
  }

  reserved_words = wording(reserved)
  winners = settle(bids.filter(bid => bid.words != reserved_words))
  List.filled_by(menus.size, menu => winners.first_where(bid => bid.menu == menu)?.name)
}

// The bid with the most votes wins first, and then the most among the menus and names that are
// left. A tie goes to the earlier bid.
fn settle(bids: [Bid]) -> List<Bid> {
  claim every winner in result { bids.has(winner) }

  // No menu gets two names, and no name goes to two menus.
  claim every later, winner in result {
    every earlier in result[..later] { not earlier.clashes_with(winner) }
  }

  // A menu only goes without a name if it got another with at least as many votes, or that name
  // went to a menu with at least as many.
  claim if can_compare(bids) { are_fairly_settled(bids, result) }

  var ranked = bids.list(), winners = List<Bid>()

  prove if can_compare(bids) {
    is_strict_weak_order(ranked, (a, b) => a.votes.exceeds(b.votes))
  }

  ranked.sort_with((a, b) => a.votes.exceeds(b.votes))
  prove if can_compare(bids) {
    every later, bid in ranked {
      every earlier in ranked[..later] { not bid.votes.is_over(earlier.votes) }
    }
  }

  for index, bid in ranked {
    invariant every winner in winners { ranked[..index].has(winner) }
    invariant if can_compare(bids) { are_fairly_settled(ranked[..index], winners) }

    if not winners.any(winner => winner.clashes_with(bid)) { winners.push(bid) }
  }

  winners
}

// Each bid won, or lost to one that has at least as many votes.
spec fn are_fairly_settled(bids: [Bid], winners: [Bid]) -> Bool {
  every bid in bids {
    any winner in winners {
      winner.clashes_with(bid) and not bid.votes.is_over(winner.votes)
    }
  }
}

// Comparing votes takes memory, so a proof has to suppose that it doesn't run out.
spec fn can_compare(bids: [Bid]) -> Bool {
  every a in bids {
    every b in bids { a.votes.exceeds(b.votes) returns _ }
  }
}

pub data UsedName { key name: Text, people: Size }

// The names of the columns that are like these cards, with those that most people used first.
pub fn used_names(cards: [Card], sorts: [Sort]) -> List<UsedName> {
  suggestions_for(cards, sorts)
    .map(it => UsedName { name: it.name, people: it.people.size })
    .sorted_by(it => -it.people)
}

// These are in alphabetical order, and names that read the same count as one.
fn suggestions_for(cards: [Card], sorts: [Sort]) -> List<Suggestion> {
  var suggestions = Map<Text, Suggestion>()
  for person, sort in sorts {
    for column in sort.columns() {
      share = vote(column, cards)
      name = unicode.trim(column.name)
      if least_vote.exceeds(share) or looks_blank(name) { continue }

      edit suggestion = suggestions.get_or_insert(wording(name), Suggestion { name })
      suggestion.votes.add(share)
      _ = suggestion.people.add(person)

      // The spelling mustn't depend on who went first.
      if name < suggestion.name { suggestion.name = name }
    }
  }

  suggestions.values().sorted_by(it => wording(it.name))
}

// A column gets a full vote if it has just these cards, and less for each card that differs.
fn vote(column: Pile, cards: [Card]) -> Share {
  shared = column.cards.count(card => cards.has(card))
  Share { part: shared, whole: column.cards.size + cards.size - shared }
}
