import random
import ./agreement { Tally }
import ./fit { Fit }
import ./piles { Piles }
import ./proposal { first_menu, homeless, propose }
import ./samples { Choices, market_sorts, named_sort_from, sort_from, sorts_of }

fn stages_of(sorts: [Sort], card_count: Size) -> Stages {
  Stages(Tree(Tally(sorts, card_count)), sorts)
}

// A stage's menus, its average match, and its topics with no home.
fn figures(stage: Stage) -> (Size, Int?, Size) {
  (stage.menu_count, stage.score.percent(), stage.homeless_count)
}

test "each number of menus is offered with its best stage" {
  stages = stages_of(market_sorts(), 7)
  expect stages.offers().map(figures) == [(1, 29, 0), (2, 61, 1), (3, 54, 1)]
  expect stages.best_fit().score == Share { part: 100 + 78 + 43 + 50 + 33, whole: 500 }
}

test "the stages end where nobody put a pair together, and a tie goes to the earlier one" {
  stages = stages_of(market_sorts()[..3], 7)
  expect stages.all[4..].map(figures) == [(2, 74, 1), (2, 74, 0)]
  expect stages.all[4].score == stages.all[5].score and stages.best_fit().join_count == 4
  expect stages.offers().map(offer => offer.join_count) == [4, 3]
}

test "with no pair together there's one stage, and no number is offered" {
  stages = stages_of(each(sorts_of(3, ["a b c"]), []), 3)
  expect stages.all.map(figures) == [(0, none, 3)] and stages.offers().is_empty()
}

test "fewer menus than the last stage has aren't offered" {
  expect stages_of(sorts_of(6, ["ab cd ef"]), 6).offers().map(figures) == [(3, 100, 0)]
}

// Builds each stage's menus, and matches them with everyone as the Menus tab does. The sums are so
// small that equal means give equal floats, and no others do.
data PlainStage { join_count: Int, menu_count: Int, homeless_count: Int, mean: F64 }

fn plain_stages(sorts: [Sort]) -> List<PlainStage> {
  tree = Tree(Tally(sorts, 6))
  var stages = List<PlainStage>()
  for join_count in 0..6 {
    if join_count > 0 and tree.levels[join_count - 1].join.agreement.part == 0 { break }
    menus = propose(tree, join_count, sorts)
    shown = sorts.filter_map(sort => Fit(menus, sort).share().percent())
    stages.push(PlainStage {
      join_count,
      menu_count: menus.all.size - first_menu,
      homeless_count: menus.all[homeless].cards.size,
      mean: if shown.is_empty() { 0.0 } else { F64(shown.sum()) / F64(shown.size) },
    })
  }

  stages
}

fn plain_best(stages: [PlainStage]) -> Int? {
  stages.map(stage => (-stage.mean, stage.join_count)).min().map(best => best.1)
}

test "the stages, Best fit and the offers are those that a plain version finds" (
  people: List<Choices>,
) {
  sorts = people.map(sort_from)
  (stages, plain) = (stages_of(sorts, 6), plain_stages(sorts))
  expect plain == stages.all.map(stage => PlainStage {
    join_count: stage.join_count,
    menu_count: stage.menu_count,
    homeless_count: stage.homeless_count,
    mean: F64(100 * stage.score.part) / F64(max(stage.score.whole, 1)),
  })

  expect stages.best_fit().join_count == plain_best(plain)
  expect stages.offers().map(offer => Int(offer.join_count))
    == [1, 2, 3]
      .filter(count => count >= plain[plain.size - 1].menu_count)
      .filter_map(count => plain_best(plain.filter(stage => stage.menu_count == count)))
}

test "no cut or number gives menus with a higher average match than Best fit" (
  people: List<Choices>,
) {
  sorts = people.map(sort_from)
  (best, others) = (
    average_of(:best_fit, 60, sorts),
    List.filled_by(20, notch => average_of(:cut, 5 + 5 * notch, sorts)),
  )
  expect others.all(average => average <= best)
  for count in 1..=4 { expect average_of(:menu_count(count), 60, sorts) <= best }
}

fn proposal_for(choice: Choice, cut: Cut, sorts: [Sort]) -> Piles {
  tree = Tree(Tally(sorts, 6))
  propose(tree, Stages(tree, sorts).chosen(choice, tree, cut).join_count, sorts)
}

fn average_of(choice: Choice, cut: Cut, sorts: [Sort]) -> Int {
  menus = proposal_for(choice, cut, sorts)
  fit.average_percent(sorts.map(sort => Fit(menus, sort))) else 0
}

test "however it's chosen, the proposal and its names don't depend on who went first" (
  people: List<(Choices, Bool)>,
  seed: u8,
) {
  sorts = people.map(
    ((choices, is_loud)) => named_sort_from(
      choices,
      if is_loud { ["B", "C", "A"] } else { ["a", "b", "c"] },
    )
  )
  var reordered = copy sorts, rng = random.new(seed)
  rng.shuffle(edit reordered)
  for choice in [Choice.best_fit, :menu_count(1), :menu_count(2), :menu_count(3), :cut] {
    expect proposal_for(choice, 40, reordered) == proposal_for(choice, 40, sorts)
  }
}

test "a number that isn't offered gives way to the nearest" {
  sorts = market_sorts()[..3]
  tree = Tree(Tally(sorts, 7))
  stages = Stages(tree, sorts)
  expect [1, 2, 3, 4, 999].map(count => stages.chosen(:menu_count(count), tree, 60).menu_count)
    == [2, 2, 3, 3, 3]
}
