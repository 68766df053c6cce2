import ./samples { letters, sort_of, sorts_of }

fn doubts_in(menus: Str, sorts: [Str]) -> List<Doubt> {
  find_doubts(sort_of(5, menus).piles, Tally(sorts_of(5, sorts), 5), sorts.size)
}

fn kinds(doubts: [Doubt]) -> List<Text> { doubts.map(it => "{letters([it.card])} {it.kind.name}") }

test "nothing is in doubt when everyone agrees" {
  expect doubts_in("abe cd", ["abe cd", "abe cd"]).is_empty()
}

test "a topic with no home lists the menus that draw it, strongest first" {
  [doubt] = doubts_in("ab cd", ["abe cd", "ab cde", "ab cde", "ab cd"]) else panic("there's one")
  expect doubt.kind == :no_home and doubt.set_aside == Share { part: 1, whole: 4 }
  expect doubt.pulls.map(pull => (pull.menu, pull.agreement.percent())) == [(2, 67), (1, 33)]
}

test "a topic is torn once a third of people put it in another menu" {
  expect kinds(doubts_in("abe cd", ["abe cd", "abe cd", "ab cde"])) == ["e torn"]
  expect doubts_in("abe cd", ["abe cd", "abe cd", "abe cd", "ab cde"]).is_empty()
}

test "a topic is unfamiliar once half of the people set it aside" {
  expect kinds(doubts_in("abe cd", ["abe cd", "ab cd"])) == ["e unfamiliar"]
  expect doubts_in("abe cd", ["abe cd", "abe cd", "ab cd"]).is_empty()
}
