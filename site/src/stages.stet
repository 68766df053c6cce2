// The places where joining the tree could stop, and which of them fit the participants best.
import ./agreement { Share }
import ./fit { Fit, average_percent, fits_along, match_with, mean_match, shown_percent }
import ./piles { Piles }
import ./proposal { propose }
import ./sorting { Sort }
import ./study { Choice, Cut }
import ./tree { Tree }

part proofs/stages

// The tree after some of its joins. `score` is the participants' mean match with its menus.
pub data Stage { key join_count: Size, menu_count: Size, homeless_count: Size, score: Share }

pub type Stages { pub readonly all: List<Stage> }
  claim @all.size > 0
  claim every index, stage in @all { stage.join_count == index }

// The stages end before the first join at which nobody put a pair together.
pub fn Stages.new(tree: Tree, sorts: [Sort]) -> Stages {
  require every sort in sorts { sort.piles.card_count == tree.root.card_count }
  claim result.all.size <= tree.levels.size + 1
  claim every index, level in tree.levels {
    if index < result.all.size {
      (level.join.agreement.part == 0) == (index == result.all.size - 1)
    }
  }

  claim every stage in result.all { stage.describes(tree.after(stage.join_count), sorts) }

  last = tree.levels.find_where(level => level.join.agreement.part == 0) else tree.levels.size
  people = sorts.map(sort => fits_along(tree, sort))
  var all = List<Stage>()
  for join_count in 0..last + 1 {
    clusters = tree.after(join_count)
    fits = people.map(along => along[join_count])
    score = mean_match(fits)
    proof fits_give_the_score(score, fits, clusters, sorts)
    all.push(Stage {
      join_count,
      menu_count: clusters.all.count(cluster => cluster.cards.size > 1),
      homeless_count: clusters.all.count(cluster => cluster.cards.size == 1),
      score,
    })
  }

  Stages { all }
}

spec fn Stage.describes(self, clusters: Piles, sorts: [Sort]) -> Bool {
  @menu_count == clusters.all.count(cluster => cluster.cards.size > 1)
    and @homeless_count == clusters.all.count(cluster => cluster.cards.size == 1)
    and is_score(@score, clusters, sorts)
}

spec fn is_score(score: Share, clusters: Piles, sorts: [Sort]) -> Bool {
  score.part == sorts.sum(sort => match_with(clusters, sort) else 0)
    and score.whole == 100 * sorts.count(sort => match_with(clusters, sort) is not none)
}

// The stage to propose. A number that isn't offered gives way to the nearest that is.
pub fn Stages.chosen(self, choice: Choice, tree: Tree, cut: Cut) -> Stage {
  claim @all.has(result)
  claim match choice {
    :best_fit => is_best_of(result, @all)
    :menu_count(count) => if @offers().is_empty() {
      result.menu_count == 0
    } else {
      @offers().has(result) and every other in @offers() {
        (result.menu_count - count).abs() <= (other.menu_count - count).abs()
      }
    }
    :cut => tree.stops_after(result.join_count, cut)
  }

  match choice {
    :best_fit => @best_fit()
    :menu_count(count) => @offers().min_by(offer => (offer.menu_count - count).abs()) else @all[0]
    :cut => @all[tree.joins_at_cut(cut)]
  }
}

pub fn Stages.best_fit(self) -> Stage {
  claim is_best_of(result, @all)

  best_of(@all)
}

// The best stage for each number of menus that's offered, from the fewest to the most.
pub fn Stages.offers(self) -> List<Stage> {
  spec first_number = max(1, @all[@all.size - 1].menu_count)
  claim every index, offer in result {
    offer.menu_count == first_number + index and @is_best_for_its_number(offer)
  }

  claim every offer in result { @all.has(offer) }
  claim every stage in @all { stage.menu_count < first_number + result.size }

  fewest = max(1, @all[@all.size - 1].menu_count)
  most = @all.map(stage => stage.menu_count).max() else panic("there's always a stage")

  // A join adds or removes at most one menu, so every number in between has a stage.
  var offers = List<Stage>()
  for count in fewest..=most {
    offers.push(best_of(@all.filter(stage => stage.menu_count == count)))
  }

  offers
}

spec fn Stages.is_best_for_its_number(self, offer: Stage) -> Bool {
  every other in @all {
    other.menu_count != offer.menu_count or offer.holds_off(other)
  }
}

fn best_of(stages: [Stage]) -> Stage {
  claim is_best_of(result, stages)

  var best = stages[0]
  for stage in stages {
    if stage.beats(best) { best = stage }
  }

  best
}

fn Stage.beats(self, other: Stage) -> Bool {
  claim result == not other.holds_off(self)

  if other.score.exceeds(@score) { return false }
  @score.exceeds(other.score) or @join_count < other.join_count
}

spec fn is_best_of(best: Stage, stages: [Stage]) -> Bool {
  stages.has(best) and every other in stages { best.holds_off(other) }
}

// The higher score wins, where a mean of nothing is 0, and a tie goes to the earlier stage.
spec fn Stage.holds_off(self, other: Stage) -> Bool {
  lead = @score.part * max(other.score.whole, 1) - other.score.part * max(@score.whole, 1)
  lead > 0 or (lead == 0 and @join_count <= other.join_count)
}
