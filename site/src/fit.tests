import ./samples { Choices, sort_from, sort_of }

fn fit_of(menus: Str, sort: Str) -> Fit { Fit(sort_of(5, menus).piles, sort_of(5, sort)) }

test "each pair is kept, split or added" {
  expect fit_of("ab cde", "abcd e") == Fit { kept: 2, split: 4, added: 2 }
  expect fit_of("ab cde", "abcd e").share().percent() == 25
}

test "a card that the participant set aside counts neither way" {
  expect fit_of("abe cd", "ab cd") == Fit { kept: 2 }
}

test "topics that have no home aren't together" {
  expect fit_of("ab", "ab cde") == Fit { kept: 1, split: 3 }
}

test "menus that copy a sort disagree with it nowhere" (choices: Choices) {
  sort = sort_from(choices)
  fit = Fit(sort.piles, sort)
  expect fit.split == 0 and fit.added == 0
}

test "a fit matches a count of the choices that were made" (menus: Choices, choices: Choices) {
  var pairs = List<(Bool, Bool)>()
  for a in 0..6 {
    for b in 0..a {
      if choices[a] == 0 or choices[b] == 0 { continue }
      pairs.push((choices[a] == choices[b], menus[a] != 0 and menus[a] == menus[b]))
    }
  }

  expect Fit(sort_from(menus).piles, sort_from(choices)) == Fit {
    kept: pairs.count(pair => pair == (true, true)),
    split: pairs.count(pair => pair == (true, false)),
    added: pairs.count(pair => pair == (false, true)),
  }
}

test "the average gives each person the same say, and leaves out one with nothing to compare" {
  expect average_percent([Fit { kept: 90 }, Fit { kept: 1, split: 3 }, Fit {}]) == 63
  expect average_percent([Fit {}]) is none
}
