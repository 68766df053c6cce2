import ./samples { Choices, named_sort_from }

// With six cards, every vote is a whole number of sixtieths.
fn sixtieths(choices: Choices, column: Int, menu_size: Size) -> Int {
  shared = choices[..menu_size].count(chosen => chosen == column)
  either = menu_size + choices[menu_size..].count(chosen => chosen == column)
  if 3 * shared < either { 0 } else { 60 * shared / either }
}

test "names are in the order of their exact votes, and then of the alphabet" (
  people: List<Choices>,
) {
  names: List<Text> = ["C", "A", "B"]
  sorts = people.map(choices => named_sort_from(choices, names))
  for menu_size in 2..=6 {
    scores = List.filled_by(
      3,
      index => (-people.sum(choices => sixtieths(choices, index + 1, menu_size)), names[index]),
    )
    expect names_for(List.filled_by(menu_size, card => card), sorts)
      == scores.sorted().filter(score => score.0 != 0).map(score => score.1)
  }
}
