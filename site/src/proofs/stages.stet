// What holds of the proposal however it's chosen.
part of stages

// No cut or number of menus gives a higher average match than Best fit.
pub fn nothing_beats_best_fit(tree: Tree, sorts: [Sort], choice: Choice, cut: Cut) -> Bool {
  require every sort in sorts { sort.piles.card_count == tree.root.card_count }
  claim result

  stages = Stages(tree, sorts)
  (best, other) = (stages.chosen(:best_fit, tree, cut), stages.chosen(choice, tree, cut))
  (best_average, average) =
    (average_on_menus(best, tree, sorts) else 0, average_on_menus(other, tree, sorts) else 0)
  proof rounding_keeps_order(other.score, best.score)
  average <= best_average
}

// The Menus tab's average, which it works out afresh from the proposal, is the stage's score.
fn average_on_menus(stage: Stage, tree: Tree, sorts: [Sort]) -> Int? {
  proved require stage.describes(tree.after(stage.join_count), sorts)
  claim result == rounded(stage.score)

  menus = propose(tree, stage.join_count, sorts)
  fits = sorts.map(sort => Fit(menus, sort))
  prove every index, one in fits {
    one.is_of_clusters(tree.after(stage.join_count), sorts[index])
  } by {
    fit.clusters_fit_as_their_menus(one, menus, tree.after(stage.join_count), sorts[index])
  }

  score = mean_match(fits)
  proof fits_give_the_score(score, fits, tree.after(stage.join_count), sorts)
  prove score == stage.score
  average_percent(fits)
}

spec fn rounded(score: Share) -> Int? {
  if score.whole == 0 { none } else { (200 * score.part + score.whole) / (2 * score.whole) }
}

proof fn rounding_keeps_order(low: Share, high: Share) {
  require low.part * max(high.whole, 1) <= high.part * max(low.whole, 1)
  require high.whole > 0 or high.part == 0
  claim (rounded(low) else 0) <= (rounded(high) else 0)

  if rounded(low) is some(percent) and high.whole > 0 {
    prove (2 * percent - 1) * high.whole * low.whole <= 200 * high.part * low.whole
  }
}

// The stages, and so the one that's chosen, are the same whoever went first.
pub proof fn turn_order_changes_no_stage(tree: Tree, sorts: [Sort], reordered: [Sort]) {
  require every sort in sorts { sort.piles.card_count == tree.root.card_count }
  require is_permutation(sorts, reordered)
  claim if Stages(tree, sorts) returns stages {
    if Stages(tree, reordered) returns other { stages == other }
  }
}

proof fn fits_give_the_score(score: Share, fits: [Fit], clusters: Piles, sorts: [Sort]) {
  require fits.size == sorts.size
  require every index, one in fits { one.is_of_clusters(clusters, sorts[index]) }
  require score.part == fits.sum(one => shown_percent(one.kept, one.split + one.added) else 0)
  require score.whole
    == 100 * fits.count(one => shown_percent(one.kept, one.split + one.added) is not none)
  claim is_score(score, clusters, sorts)

  prove fits.map(one => shown_percent(one.kept, one.split + one.added))
    == sorts.map(sort => match_with(clusters, sort))
}
