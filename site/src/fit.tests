import ./samples { Choices, sort_from, sort_of }

fn fit_of(menus: Str, sort: Str) -> Fit { Fit(sort_of(5, menus).piles, sort_of(5, sort)) }

test "each pair is kept, split or added" {
  expect fit_of("ab cde", "abcd e") == Fit { kept: 2, split: 4, added: 2 }
  expect fit_of("ab cde", "abcd e").share().percent() == 25
}

test "a card that the participant set aside counts neither way" {
  expect fit_of("abe cd", "ab cd") == Fit { kept: 2 }
}

test "topics that have no home aren't together" {
  expect fit_of("ab", "ab cde") == Fit { kept: 1, split: 3 }
}

test "menus that copy a sort disagree with it nowhere" (choices: Choices) {
  sort = sort_from(choices)
  fit = Fit(sort.piles, sort)
  expect fit.split == 0 and fit.added == 0
}

test "the average gives each person the same say, and leaves out one with nothing to compare" {
  expect average_percent([Fit { kept: 90 }, Fit { kept: 1, split: 3 }, Fit {}]) == 63
  expect average_percent([Fit {}]) is none
}
