import ./samples { Choices, named_sort_from, sorts_of }

// With six cards, every vote is a whole number of sixtieths.
fn sixtieths(choices: Choices, column: Int, menu_size: Size) -> Int {
  shared = choices[..menu_size].count(chosen => chosen == column)
  either = menu_size + choices[menu_size..].count(chosen => chosen == column)
  if 3 * shared < either { 0 } else { 60 * shared / either }
}

// Menus that have the same cards take those cards' names in order.
fn ranked_names(cards: List<Card>, sorts: [Sort]) -> List<Text> {
  names_for(List.filled(4, Pile { cards }), sorts, "No home").filter_map(name => name)
}

test "names are in the order of their exact votes, and then of the alphabet" (
  people: List<Choices>,
) {
  names: List<Text> = ["C", "A", "B"]
  sorts = people.map(choices => named_sort_from(choices, names))
  for menu_size in 2..=6 {
    scores = List.filled_by(
      3,
      index => (-people.sum(choices => sixtieths(choices, index + 1, menu_size)), names[index]),
    )
    expect ranked_names(List.filled_by(menu_size, card => card), sorts)
      == scores.sorted().filter(score => score.0 != 0).map(score => score.1)
  }
}

test "three thirds of a vote tie with a whole one" {
  third = "Apples:abcdef"
  expect ranked_names([0, 1], sorts_of(6, [third, third, third, "Pears:ab"])) == ["Apples", "Pears"]
}

test "a person counts once for a name, however they spelled it" {
  sorts =
    sorts_of(6, ["fruit:ab FRUIT:cd", "Fruit:abc", "Basket:abcd Pears:ef", "apples:ab", "Zest:a"])
  expect used_names([0, 1, 2, 3], sorts).map(it => "{it.name} {it.people}")
    == ["FRUIT 2", "apples 1", "Basket 1"]
}

test "the names that people used are in the order of a plain count, and then of the alphabet" (
  people: List<Choices>,
) {
  sorts = people.map(choices => named_sort_from(choices, ["B", "A", "B"]))
  for menu_size in 0..=6 {
    a = people.count(choices => menu_size > 0 and sixtieths(choices, 2, menu_size) > 0)
    b = people.count(
      choices => menu_size > 0 and [1, 3].any(column => sixtieths(choices, column, menu_size) > 0)
    )
    counted = [UsedName { name: "A", people: a }, UsedName { name: "B", people: b }].filter(
      it => it.people > 0
    )
    expect used_names(List.filled_by(menu_size, card => card), sorts)
      == if b > a { counted.reversed() } else { counted }
  }
}
