fn cards_in(piles: Piles) -> List<List<Card>> { piles.all.map(pile => pile.cards) }

test "a card lands where it's put, in its own pile or another" {
  var piles = Piles.stacked(4)
  piles.add_pile()
  piles.move(0, 0, 2)
  expect cards_in(piles) == [[1, 2, 0, 3], []]
  piles.move(2, 1, 0)
  piles.move(1, 1, 99)
  piles.move(3, 1, 1)
  expect cards_in(piles) == [[0], [2, 3, 1]]
}

test "a merged pile's cards join the end of the pile that's kept" {
  var piles = Piles.stacked(3)
  piles.add_pile()
  piles.add_pile()
  piles.rename(2, "Last")
  piles.move(0, 1, 0)
  piles.merge(0, 1)
  expect piles.all == [Pile { cards: [1, 2, 0] }, Pile { name: "Last" }]
}

test "a pile can be merged into a later one, which moves up" {
  var piles = Piles.spread(4)
  piles.rename(2, "Kept")
  piles.merge(2, 0)
  expect cards_in(piles) == [[1], [2, 0], [3]] and piles.all[1].name == "Kept"
}

test "saved piles are refused if they lose, repeat or invent a card" {
  expect json.try_decode<Piles>(`{"card_count":2,"all":[{"cards":[1]},{"cards":[0]}]}`) is not none
  cards = each("[0]", "[0,1,1]", "[0,1,2]", "[0,1,-1]")
  expect json.try_decode<Piles>(`{"card_count":2,"all":[{"cards":` + cards + "}]}") is none
}
