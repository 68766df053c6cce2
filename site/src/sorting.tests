import ./samples

fn turn_after(changes: [Change]) -> Turn {
  var turn = Turn("Ada", 4, 1)
  for change in changes { turn.change(change) }
  turn
}

test "each seed deals the whole deck in its own order" {
  decks = [1, 2, 3].map(seed => Turn("Ada", 20, seed).piles.all[deck].cards)
  in_order = List.filled_by(20, card => card)
  expect decks.all(cards => cards.sorted() == in_order and cards != in_order)
  expect Set.of(decks).size == 3
}

test "a turn can end once a card is placed and its column is named" {
  expect turn_after([]).obstacle() == :nothing_placed
  expect turn_after([:add_column, :move(0, aside, 0)]).obstacle() == :nothing_placed
  expect turn_after([:add_column, :start_column(0), :rename(3, each(" ", "\u{200b}"))]).obstacle()
    == :unnamed(3)
  expect turn_after([:add_column, :start_column(0), :rename(3, "Fruit")]).obstacle() is none
}

test "a removed column's cards go back to the deck" {
  turn = turn_after([:start_column(0), :move(1, 2, 0), :move(2, aside, 0), :remove_column(2)])
  expect turn.piles.all.map(pile => pile.cards.sorted()) == [[2], [0, 1, 3]]
}

test "the fixed piles can't be removed or renamed, and a stale change does nothing" {
  change: Change = each(
    :remove_column(aside),
    :remove_column(deck),
    :rename(deck, "Mine"),
    :remove_column(2),
    :rename(2, "Gone"),
    :move(0, 2, 0),
    :move(4, aside, 0),
    :start_column(4),
  )
  expect turn_after([change]) == turn_after([])
}

test "a sort sets aside what was left in the deck, and has no empty columns" {
  sort =
    turn_after([:add_column, :start_column(3), :rename(3, "Fruit"), :move(1, aside, 0)]).to_sort()
  expect sort.columns() == [Pile { name: "Fruit", cards: [3] }]
  expect sort.set_aside().sorted() == [0, 1, 2]
  expect sort.column_of(3) is not none and sort.column_of(0) is none
}

test "a sort is laid out again as it was left, but with the deck's cards set aside" {
  turn = turn_after([
    :add_column,
    :rename(2, "Empty"),
    :start_column(0),
    :move(3, 3, 0),
    :rename(3, "Fruit"),
    :move(2, aside, 0),
  ])
  expect turn.to_sort().to_turn().piles.all == [
    Pile { cards: [2, 1] },
    Pile {},
    Pile { name: "Empty" },
    Pile { name: "Fruit", cards: [3, 0] },
  ]
}

test "a sort that's laid out again and left alone ends just the same" (choices: samples.Choices) {
  sort = samples.named_sort_from(choices, ["C", "A", "B"])
  expect sort.to_turn().to_sort() == sort
}
