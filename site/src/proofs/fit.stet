// Why counting only the pairs across each join gives the same fit as counting them all.
part of fit

pub proof fn clusters_fit_as_their_menus(fit: Fit, menus: Piles, clusters: Piles, sort: Sort) {
  require follow(menus, clusters)
  claim fit.is_of(menus, sort) == fit.is_of_clusters(clusters, sort)

  same_pairs(menus, clusters, sort, :kept)
  same_pairs(menus, clusters, sort, :split)
  same_pairs(menus, clusters, sort, :added)
}

proof fn same_pairs(menus: Piles, clusters: Piles, sort: Sort, fate: Fate) {
  require follow(menus, clusters)
  claim pairs_before(menus, sort, fate, menus.card_count) == clustered_pairs(clusters, sort, fate)

  prove every a in 0..menus.card_count {
    every b in 0..a { share_a_menu(menus, a, b) == share_a_cluster(clusters, a, b) }
  }

  prove every a in 0..menus.card_count {
    pairs_with(menus, sort, fate, a, a) == clustered_with(clusters, sort, fate, a)
  }
}

// Across a join, each pair whose fate was `was` has `now` instead. No other pair changes.
proof fn a_join_turns_its_pairs(
  level: Level,
  next: Piles,
  sort: Sort,
  columns: [Size?],
  was: Fate,
  now: Fate,
) {
  require was.in_sort == now.in_sort and not was.in_menus and now.in_menus
  require level.leads_to(next) and describes(columns, sort) and columns.size <= Size.max_items()
  require level.clusters.card_count == columns.size and next.card_count == columns.size

  spec first = level.clusters.all[level.join.first].cards
  spec second = level.clusters.all[level.join.second].cards
  spec verdict = if now.in_sort { Verdict.together } else { Verdict.apart }
  spec across = pairs_across(first, second, columns, verdict)
  claim clustered_pairs(next, sort, now) == clustered_pairs(level.clusters, sort, now) + across
  claim clustered_pairs(next, sort, was) == clustered_pairs(level.clusters, sort, was) - across

  a_join_moves_no_other_card(level, next)
  across_as_rows(first, second, columns, verdict)
  prove every a in 0..columns.size {
    every b in 0..a {
      is_sorted_so(sort, a, b, now) == is_judged(columns, a, b, verdict)
    }
  }

  prove every a in 0..columns.size {
    clustered_with(next, sort, now, a)
      == clustered_with(level.clusters, sort, now, a)
        + across_with(first, second, columns, verdict, a)
  }

  prove every a in 0..columns.size {
    clustered_with(next, sort, was, a)
      == clustered_with(level.clusters, sort, was, a)
        - across_with(first, second, columns, verdict, a)
  }
}

spec fn crosses(first: [Card], second: [Card], a: Card, b: Card) -> Bool {
  (first.has(a) and second.has(b)) or (first.has(b) and second.has(a))
}

// The pairs across a join that a card makes with earlier cards.
spec fn across_with(
  first: [Card],
  second: [Card],
  columns: [Size?],
  verdict: Verdict,
  a: Card,
) -> Int {
  range_list(0, a).count(b => crosses(first, second, a, b) and is_judged(columns, a, b, verdict))
}

spec fn is_set(cards: [Card], card_count: Size) -> Bool {
  (every card in cards { card < card_count })
    and every card in 0..card_count { cards.count_of(card) <= 1 }
}

proof fn a_join_moves_no_other_card(level: Level, next: Piles) {
  require level.leads_to(next) and level.clusters.card_count == next.card_count

  spec first = level.clusters.all[level.join.first].cards
  spec second = level.clusters.all[level.join.second].cards
  claim is_set(first, next.card_count) and is_set(second, next.card_count)
  claim every card in 0..next.card_count { not (first.has(card) and second.has(card)) }
  claim every a in 0..next.card_count {
    every b in 0..a {
      if crosses(first, second, a, b) {
        share_a_cluster(next, a, b) and not share_a_cluster(level.clusters, a, b)
      } else {
        share_a_cluster(next, a, b) == share_a_cluster(level.clusters, a, b)
      }
    }
  }

  prove every card in 0..next.card_count {
    was = level.clusters.place(card)
    next.place(card)
      == if was == level.join.second {
        level.join.first
      } else {
        index_without(was, level.join.second)
      }
  }
}

// The code counts pairs in the order of two clusters, and the spec in the order of the cards.
proof fn across_as_rows(first: [Card], second: [Card], columns: [Size?], verdict: Verdict) {
  require columns.size <= Size.max_items()
    and is_set(first, columns.size)
    and is_set(second, columns.size)
  require every card in 0..columns.size { not (first.has(card) and second.has(card)) }

  spec size = columns.size
  claim pairs_across(first, second, columns, verdict)
    == range_list(0, size).sum(a => across_with(first, second, columns, verdict, a))

  prove every a in 0..size {
    range_list(0, size).sum(b => cell(first, second, columns, verdict, a, b))
      == if first.has(a) { second.count(b => is_judged(columns, a, b, verdict)) } else { 0 }
  } by {
    set_as_range(second, size, b => Int(is_judged(columns, a, b, verdict)))
  }

  set_as_range(first, size, a => second.count(b => is_judged(columns, a, b, verdict)))
  prove pairs_across(first, second, columns, verdict) == range_list(0, size)
    .sum(a => range_list(0, size).sum(b => cell(first, second, columns, verdict, a, b)))
  fold_square(size, (a, b) => cell(first, second, columns, verdict, a, b))
  prove every a in 0..size {
    across_with(first, second, columns, verdict, a) == range_list(0, a).sum(
      b => cell(first, second, columns, verdict, a, b) + cell(first, second, columns, verdict, b, a)
    )
  }

  sum_same(
    range_list(0, size),
    a => across_with(first, second, columns, verdict, a),
    a => range_list(0, a).sum(
      b => cell(first, second, columns, verdict, a, b) + cell(first, second, columns, verdict, b, a)
    ),
  )
}

// One cell in the square of all the pairs, which is 1 if the code counts that pair.
spec fn cell(
  first: [Card],
  second: [Card],
  columns: [Size?],
  verdict: Verdict,
  a: Int,
  b: Int,
) -> Int {
  Int(is_judged(columns, a, b, verdict) and first.has(a) and second.has(b))
}

proof fn set_as_range(cards: [Card], card_count: Size, term: fn(Int) -> Int) {
  require is_set(cards, card_count)
  claim cards.sum(card => term(card))
    == range_list(0, card_count).sum(card => if cards.has(card) { term(card) } else { 0 })

  if cards.size > 0 {
    (rest, last) = (cards[..cards.size - 1], cards[cards.size - 1])
    count_of_positive(rest, last)
    set_as_range(rest, card_count, term)
    sum_differs_at(
      range_list(0, card_count),
      last,
      card => if cards.has(card) { term(card) } else { 0 },
      card => if rest.has(card) { term(card) } else { 0 },
    )
  }
}

// A square with nothing on its diagonal can be folded along that.
proof fn fold_square(side: Size, term: fn(Int, Int) -> Int) {
  require every a in 0..side { term(a, a) == 0 }
  claim range_list(0, side).sum(a => range_list(0, side).sum(b => term(a, b)))
    == range_list(0, side).sum(a => range_list(0, a).sum(b => term(a, b) + term(b, a)))

  if side > 0 {
    last = side - 1
    fold_square(last, term)
    prove range_list(0, side) == range_list(0, last) + [last]
    prove range_list(0, last).sum(a => range_list(0, side).sum(b => term(a, b)))
      == range_list(0, last).sum(a => range_list(0, last).sum(b => term(a, b)))
        + range_list(0, last).sum(a => term(a, last))
    prove range_list(0, side).sum(b => term(last, b)) == range_list(0, last).sum(b => term(last, b))
    prove range_list(0, last).sum(b => term(last, b) + term(b, last))
      == range_list(0, last).sum(b => term(last, b)) + range_list(0, last).sum(a => term(a, last))
    prove range_list(0, side).sum(a => range_list(0, side).sum(b => term(a, b)))
      == range_list(0, last).sum(a => range_list(0, side).sum(b => term(a, b)))
        + range_list(0, side).sum(b => term(last, b))
    prove range_list(0, side).sum(a => range_list(0, a).sum(b => term(a, b) + term(b, a)))
      == range_list(0, last).sum(a => range_list(0, a).sum(b => term(a, b) + term(b, a)))
        + range_list(0, last).sum(b => term(last, b) + term(b, last))
  }
}
