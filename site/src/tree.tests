import ./samples { Choices, letters, sort_from, sorts_of }

fn tree_of(card_count: Size, sorts: [Str]) -> Tree {
  Tree(Tally(sorts_of(card_count, sorts), card_count))
}

fn cut(tree: Tree, percent: Int) -> Piles { tree.after(tree.joins_at_cut(percent)) }

// Each join, as in "ab+c 1/4".
fn joins_in(tree: Tree) -> List<Text> {
  tree.levels.map(level => {
    Join { first, second, agreement } = level.join
    sides = [first, second].map(index => letters(level.clusters.all[index].cards))
    "{sides.join("+")} {agreement.part}/{agreement.whole}"
  })
}

test "clusters join in order of their pooled agreement" {
  tree = tree_of(4, ["ac bd", "acb d", "ac bd", "a b"])
  expect joins_in(tree) == ["a+c 3/3", "b+d 2/3", "ac+bd 2/13"]
  expect letters(tree.leaves()) == "acbd"
}

test "a tie goes to the join with more counts, and then to the earlier topics" {
  expect joins_in(tree_of(4, ["ab cd", "cd"]))[..2] == ["c+d 2/2", "a+b 1/1"]
  expect joins_in(tree_of(3, ["cb a", "ba c"])) == ["a+b 1/2", "ab+c 1/4"]
  expect joins_in(tree_of(3, ["ca b", "ba c"])) == ["a+b 1/2", "ab+c 1/4"]
}

test "a cut keeps the joins that just reach it" {
  tree = tree_of(3, ["ab c", "a b c"])
  expect cut(tree, 50).all.map(pile => letters(pile.cards)) == ["ab", "c"]
  expect cut(tree, 51).all.size == 3
}

test "with no sorts, nothing is grouped" { expect cut(tree_of(3, []), 1).all.size == 3 }

test "the tree doesn't depend on who went first" (people: List<Choices>) {
  sorts = people.map(sort_from)
  expect Tree(Tally(sorts, 6)) == Tree(Tally(sorts.reversed(), 6))
}

test "agreement never rises toward the root" (people: List<Choices>) {
  levels = Tree(Tally(people.map(sort_from), 6)).levels
  expect levels.size == 5
  for index in 1..levels.size {
    expect not levels[index].join.agreement.exceeds(levels[index - 1].join.agreement)
  }
}

test "one person's columns come back as they were" (choices: Choices) {
  clusters = cut(Tree(Tally([sort_from(choices)], 6)), 50)
  for a in 0..6 {
    for b in 0..a {
      were_together = choices[a] != 0 and choices[a] == choices[b]
      expect (clusters.pile_of(a) == clusters.pile_of(b)) == were_together
    }
  }
}

// Clusters the people's choices as README.md says to, with none of the real code. The counts are so
// small that equal fractions give equal floats, and no others do.
fn plain_cut(people: [Choices], percent: Int) -> List<List<Int>> {
  var groups: List<List<Int>> = [[0], [1], [2], [3], [4], [5]]
  loop {
    var options = List<(F64, Int, List<Int>, List<Int>)>()
    for first in groups {
      for second in groups.filter(group => group[0] > first[0]) {
        votes = people
          .flat_map(choices => first.flat_map(a => second.map(b => (choices[a], choices[b]))))
          .filter(((a, b)) => a != 0 and b != 0)
        together = votes.count(((a, b)) => a == b)
        if together > 0 and 100 * together >= percent * votes.size {
          options.push((-F64(together) / F64(votes.size), -votes.size, first, second))
        }
      }
    }

    (_, _, first, second) = options.min() else return groups.sorted()
    groups.retain(group => group != first and group != second)
    groups.push((first + second).sorted())
  }
}

test "a cut has the groups that a plain version finds" (people: List<Choices>, notch: u8) {
  percent = 5 + Int(notch) % 20 * 5
  clusters = cut(Tree(Tally(people.map(sort_from), 6)), percent).all
  expect clusters.map(pile => pile.cards.map(card => Int(card)).sorted())
    == plain_cut(people, percent)
}
