import ./agreement { Tally }
import ./piles { Pile }
import ./samples { Choices, letters, sort_from, sorts_of }

fn propose_at_cut(sorts: [Sort], card_count: Size, percent: Int) -> Piles {
  tree = Tree(Tally(sorts, card_count))
  propose(tree, tree.joins_at_cut(percent), sorts)
}

fn proposed(card_count: Size, written: [Str], percent: Int = 60) -> List<Text> {
  menus = propose_at_cut(sorts_of(card_count, written), card_count, percent)
  List.filled_by(
    menus.all.size,
    menu => "{menu_name(menus, menu)}:{letters(menus.all[menu].cards)}",
  )
}

test "agreed groups become menus, and a topic that wanders has no home" {
  sorts = ["Fruit:abe Tools:cd", "Fruit:ab Shed:cde", "Food:ab Tools:cd Other:e"]
  expect proposed(5, sorts) == ["No home:e", "Fruit:ab", "Tools:cd"]
  expect proposed(5, sorts, percent: 30) == ["No home:", "Fruit:abe", "Tools:cd"]
}

test "with no sorts, every topic is there and has no home" {
  expect proposed(3, []) == ["No home:abc"]
}

test "a name's spellings vote together, and a tie is settled by the alphabet" {
  expect proposed(2, ["Apples:ab", "fruit:ab", "Fruit:ab"])[1] == "Fruit:ab"
  expect proposed(2, ["Pears:ab", "apples:ab"])[1] == "apples:ab"
}

test "a column that's just like the menu outvotes one that only overlaps it" {
  expect proposed(4, ["All:abcd", "Fruit:ab Tools:cd"]) == ["No home:", "Fruit:ab", "Tools:cd"]
}

test "a name goes to the menu with more votes for it, whichever comes first" {
  (strong, weak) = each(("ab", "cd"), ("cd", "ab"))
  sorts = ["Greens", "Produce", "Veg"].map(name => "Food:{strong} {name}:{weak}")
  expect proposed(4, ["Food:abcd", "Food:abcd", sorts[0], sorts[1], sorts[2]]).sorted()
    == ["Food:{strong}", "Greens:{weak}", "No home:"]
}

test "if their votes tie, it goes to the earlier menu" {
  expect proposed(4, ["Food:ab Food:cd", "Food:ab Food:cd"]) == ["No home:", "Food:ab", "Menu 2:cd"]
}

test "two menus don't get the same name" {
  expect proposed(4, ["Stuff:ab stuff:cd"]) == ["No home:", "Stuff:ab", "Menu 2:cd"]
}

test "nor does a participant's name for one clash with the page's own" {
  expect proposed(4, ["Menu\u{a0}2:ab Menu\u{a0}2:cd"])[2] == "Menu 2 (2):cd"
  expect proposed(3, ["No\u{a0}home:ab"]) == ["No home:c", "Menu 1:ab"]
}

test "a stand-in doesn't take a name that people gave to a later menu" {
  expect proposed(4, [":ab Menu\u{a0}1:cd"]) == ["No home:", "Menu 1 (2):ab", "Menu\u{a0}1:cd"]
}

const awkward_names: List<Text> = [
  "", "No home", "no  home", "Menu 1", "Menu 2", "menu 3", "Menu 2 (2)", "Odd jobs", "Odd  jobs",
]

test "whatever columns are called, each menu's name reads differently" (
  people: List<(Choices, [u8; 3])>,
  blanked: u8,
) {
  sorts = people.map(
    ((choices, picks)) => samples.named_sort_from(
      choices,
      picks.map(pick => awkward_names[Int(pick) % awkward_names.size]),
    )
  )
  var menus = propose_at_cut(sorts, 6, 50)
  if each(false, true) { menus.rename(Int(blanked) % menus.all.size, "") }
  expect brief.are_distinct(List.filled_by(menus.all.size, menu => menu_name(menus, menu)))
}

test "menus are the clusters of two or more" (people: List<Choices>, percent: u8) {
  sorts = people.map(sort_from)
  tree = Tree(Tally(sorts, 6))
  clusters = tree.after(tree.joins_at_cut(percent)).all.map(pile => pile.cards)
  menus = propose_at_cut(sorts, 6, percent).all.map(pile => pile.cards)
  expect menus[first_menu..].sorted() == clusters.filter(cards => cards.size > 1).sorted()
}

test "ties come out the same, whatever the order of the people, their columns and their cards" {
  first = each("Fruit:ab Tools:cd", "Tools:dc Fruit:ba")
  second = each("Red:ac Green:bd", "Green:db Red:ca")
  expect proposed(4, each([first, second], [second, first]), percent: 50)
    == ["No home:", "Fruit:ab", "Tools:cd"]
}

// There are few names, so that menus often want the same one. These are in alphabetical order.
const few_names: List<Text> = ["Food", "Greens", "Tools"]
type NameIndex = Int where 0 <= it <= 2
type Person = (Choices, [NameIndex; 3])

// With six cards, every vote is a whole number of sixtieths.
fn votes_for(name: Str, cards: [Card], people: [Person]) -> Int {
  var votes = 0
  for (choices, picks) in people {
    for index, pick in picks {
      shared = cards.count(card => choices[card] == index + 1)
      either = cards.size + choices.count(column => column == index + 1) - shared
      if few_names[pick] == name and 3 * shared >= either { votes += 60 * shared / either }
    }
  }

  votes
}

// The menus at each stage of the tree.
fn proposals(people: [Person]) -> List<List<Pile>> {
  sorts = people.map(
    ((choices, picks)) => samples.named_sort_from(choices, picks.map(pick => few_names[pick]))
  )
  tree = Tree(Tally(sorts, 6))
  List.filled_by(6, join_count => propose(tree, join_count, sorts).all[first_menu..].list())
}

test "no menu loses a name to one with fewer votes for it, unless it got one with as many" (
  people: List<Person>,
) {
  for menus in proposals(people) {
    for taker in menus {
      for other in menus {
        wanted = votes_for(taker.name, other.cards, people)
        if wanted > votes_for(taker.name, taker.cards, people) {
          expect votes_for(other.name, other.cards, people) >= wanted
        }
      }
    }
  }
}

test "the names are those of a model that pairs off the most votes each time" (
  people: List<Person>,
) {
  for menus in proposals(people) {
    var names = List.filled_by(menus.size, index => "Menu {index + 1}")
    for _ in menus {
      var best = (0, 0, "")
      for index, menu in menus {
        for name in few_names {
          votes = votes_for(name, menu.cards, people)
          is_free = not few_names.has(names[index]) and not names.has(name)
          if is_free and votes > best.0 { best = (votes, index, name) }
        }
      }

      if best.0 > 0 { names[best.1] = best.2 }
    }

    expect menus.map(menu => menu.name) == names
  }
}
