import ./samples { Choices, sort_from, sorts_of }

test "a pair counts only the people who placed both cards" {
  tally = Tally(sorts_of(4, ["ab c", "abc", "a bc", "ac", "c"]), 4)
  expect tally.pairs[0][1] == Share { part: 2, whole: 3 }
  expect tally.pairs[0][2] == Share { part: 2, whole: 4 }
}

test "two cards that were both set aside didn't land together" {
  expect Tally(sorts_of(3, ["a"]), 3).pairs[1][2] == Share { part: 0, whole: 0 }
}

test "the tally matches a count of the choices that people made" (people: List<Choices>) {
  tally = Tally(people.map(sort_from), 6)
  for a in 0..6 {
    for b in 0..6 {
      counted = people.filter(choices => choices[a] != 0 and choices[b] != 0)
      part = counted.count(choices => choices[a] == choices[b])
      expect tally.pairs[a][b] == Share { part, whole: counted.size }
    }
  }
}

test "a share is rounded to be shown, but not to be compared" {
  two_thirds = Share { part: 2, whole: 3 }
  expect two_thirds.percent() == 67
  expect two_thirds.reaches(66) and not two_thirds.reaches(67)
  expect Share { part: 67, whole: 100 }.exceeds(two_thirds)
  expect Share {}.percent() is none and not Share {}.reaches(1)
}
