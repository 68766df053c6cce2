import test_tabs { BrowserTab, css, role, wait }
import ../example { example_study }
import ../samples { sort_of }
import ../study { Study }
import ./visits { largest_study, market, open_study, shop }

with test_tabs

test "the heat map has every pair's percent, in the tree's order" {
  tab = open_study(shop())
  tab.click(role(:tab, "Pairs"))
  expect tab.texts(css(".step .name")) == ["Apples", "Beans", "Eggcups", "Chisels", "Drills"]
  expect tab.texts(css(".square")).join(" ") == "75 33 33 25 0 33 0 0 33 100"
}

test "the table has every pair's exact counts, with the most agreed first" {
  tab = open_study(shop())
  tab.click(role(:tab, "Pairs"))
  expect tab.texts(css("tbody tr")) == [
    "Chisels + Drills 3 3 100%",
    "Apples + Beans 3 4 75%",
    "Apples + Eggcups 1 3 33%",
    "Beans + Eggcups 1 3 33%",
    "Chisels + Eggcups 1 3 33%",
    "Drills + Eggcups 1 3 33%",
    "Apples + Chisels 1 4 25%",
    "Beans + Chisels 0 4 0%",
    "Apples + Drills 0 3 0%",
    "Beans + Drills 0 3 0%",
  ]
  tab.click("Apples + Chisels")
  expect tab.texts(css(".square.picked")) == ["25"]
}

test "searching the table leaves the pairs that have that topic" {
  tab = open_study(market())
  tab.click(role(:tab, "Pairs"))
  tab.type(css("input[type=search]"), "stamps")
  wait(1s)
  rows = tab.texts(css("tbody tr"))
  expect rows.size == 6 and rows[0] == "Duck + Stamps 2 4 50%"
}

test "picking a square shows what each person did with the pair" {
  tab = open_study(shop())
  tab.click(role(:tab, "Pairs"))
  tab.click(css(`[data-tip="Apples + Eggcups: 1 of 3"]`))
  expect tab.texts(css(".figure > *")) == ["33%", "1 of the 3 who placed both put them together."]
  expect tab.texts(css(".pair .badge")) == ["Together", "Apart", "Apart", "Not counted"]
  expect tab.texts(css(".deed small")) == [
    "Both in “Food”",
    "In “Food” and “Hardware”",
    "In “Greens” and “Kitchen”",
    "Set aside Eggcups",
  ]
}

test "a pair that nobody placed has no percent" {
  var study = Study(shop().brief)
  study.add_sort(sort_of(5, "Food:ab"))
  tab = open_study(study)
  tab.click(role(:tab, "Pairs"))
  tab.click("Chisels + Drills")
  expect tab.texts(css(".figure > *")) == ["–", "Nobody placed both cards."]
  expect tab.texts(css(".square.picked")) == ["–"]
}

test "a square is shaded by its percent" {
  tab = open_study(shop())
  tab.click(role(:tab, "Pairs"))
  expect tab.texts(css(`.square[style*="25%"]`)) == ["25"]
  expect tab.texts(css(".square.strong")) == ["75", "100"]
}

test "someone who isn't counted is shown with the card that they set aside" {
  tab = open_study(shop())
  tab.click(role(:tab, "Pairs"))
  tab.click(css(`[data-tip="Eggcups + Chisels: 1 of 3"]`))
  expect tab.texts(css(".deed small"))[3] == "Set aside Eggcups"
  tab.click("Drills + Eggcups")
  expect tab.texts(css(".deed small"))[3] == "Set both aside"
}

fn open_pairs(study: Study, width: Int, height: Int) -> BrowserTab {
  tab = open_study(study)
  tab.resize(width, height)
  tab.click(role(:tab, "Pairs"))
  tab
}

// Scrolls the page until the target's top is at `y`, or as near as it goes.
fn scroll_to(tab: BrowserTab, target: Str, y: F64) {
  tab.hover(target)
  tab.scroll_by(target, 0.0, tab.bounding_box(target).y - y)
  wait(1s)
}

fn is_in_view(tab: BrowserTab, target: Str, height: Int) -> Bool {
  tab.bounding_boxes(target).all(box => box.y >= 0.0 and box.y + box.height <= F64(height))
}

fn shows_details(tab: BrowserTab, height: Int) -> Bool {
  is_in_view(tab, css("#pair, .pair .figure"), height)
}

// Picks a square, and says whether it stayed where it was.
fn stays_when_picked(tab: BrowserTab, square: Str) -> Bool {
  before = tab.bounding_box(square)
  tab.click(square)
  wait(1s)
  tab.bounding_box(square) == before and tab.bounding_box(css(".square.picked")) == before
}

// One turn of the wheel scrolls the list, and the next scrolls the page.
fn reaches_last_person(tab: BrowserTab, height: Int) -> Bool {
  for _ in 0..2 {
    tab.scroll_by(css(".pair .list"), 0.0, 10_000.0)
    wait(1s)
  }

  (list, last) = (tab.bounding_box(css(".pair")), tab.bounding_box(css(".pair li:last-child")))
  last.y + last.height <= list.y + list.height
    and is_in_view(tab, css(".pair li:last-child"), height)
}

const first_row: Str = ".step:nth-child(2) .square"
const last_row: Str = ".step:last-child .square:nth-child(2)"

test "a square in the last row stays where it is when it's picked, with its details in view" {
  set_time_limit(120s)
  tab = open_pairs(each(example_study(), largest_study(people: 30)), 1366, 650)
  scroll_to(tab, css(last_row), 325.0)
  expect tab.bounding_box(css(last_row)).y.round() == 325.0
  expect stays_when_picked(tab, css(last_row))
  expect shows_details(tab, 650) and reaches_last_person(tab, 650)
}

// The windows are the narrowest that has the details beside the map, and a wide one.
test "so does any square, wherever it is in the window and however long the list is" {
  set_time_limit(120s)
  (width, height) = each((960, 500), (1920, 1080))
  var study = each(example_study(), Study(shop().brief))
  for person in 0..30 {
    study.add_sort(sort_of(study.brief.topics.size, "Food:ab Tools:cd", participant: "P{person}"))
  }

  tab = open_pairs(study, width, height)
  for y in [2.0, F64(height) - 30.0] {
    for square in [css(first_row), css(last_row)] {
      scroll_to(tab, square, y)
      expect stays_when_picked(tab, square) and shows_details(tab, height)
    }
  }

  expect reaches_last_person(tab, height)
}

test "picking from the table brings the details into view, in any window" {
  set_time_limit(120s)
  (width, height) = each((390, 800), (1366, 650))
  tab = open_pairs(example_study(), width, height)
  pair = css("tbody tr:last-child button")
  scroll_to(tab, pair, 0.0)
  tab.click(pair)
  wait(1s)
  expect tab.texts(css("#pair")) == tab.texts(pair) and shows_details(tab, height)
}

test "on a phone, picking a square brings its details into view" {
  set_time_limit(120s)
  tab = open_pairs(example_study(), 390, 800)
  square = css(first_row)
  scroll_to(tab, square, 400.0)
  expect not shows_details(tab, 800)
  tab.click(square)
  wait(1s)
  expect shows_details(tab, 800)
}
