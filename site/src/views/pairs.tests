import test_tabs { css, role }
import ../samples { sort_of }
import ../study { Study }
import ./visits { open_study, shop }

with test_tabs

test "the heat map has every pair's percent, in the tree's order" {
  tab = open_study(shop())
  tab.click(role(:tab, "Pairs"))
  expect tab.texts(css(".step .name")) == ["Apples", "Beans", "Eggcups", "Chisels", "Drills"]
  expect tab.texts(css(".square")).join(" ") == "75 33 33 25 0 33 0 0 33 100"
}

test "the table has every pair's exact counts, with the most agreed first" {
  tab = open_study(shop())
  tab.click(role(:tab, "Pairs"))
  expect tab.texts(css("tbody tr")) == [
    "Chisels + Drills 3 3 100%",
    "Apples + Beans 3 4 75%",
    "Apples + Eggcups 1 3 33%",
    "Beans + Eggcups 1 3 33%",
    "Chisels + Eggcups 1 3 33%",
    "Drills + Eggcups 1 3 33%",
    "Apples + Chisels 1 4 25%",
    "Beans + Chisels 0 4 0%",
    "Apples + Drills 0 3 0%",
    "Beans + Drills 0 3 0%",
  ]
  tab.click("Apples + Chisels")
  expect tab.texts(css(".square.picked")) == ["25"]
}

test "picking a square shows what each person did with the pair" {
  tab = open_study(shop())
  tab.click(role(:tab, "Pairs"))
  tab.click(css(`[data-tip="Apples + Eggcups: 1 of 3"]`))
  expect tab.texts(css(".figure > *")) == ["33%", "1 of the 3 who placed both put them together."]
  expect tab.texts(css(".pair .badge")) == ["Together", "Apart", "Apart", "Not counted"]
  expect tab.texts(css(".deed small")) == [
    "Both in “Food”",
    "In “Food” and “Hardware”",
    "In “Greens” and “Kitchen”",
    "Set aside Eggcups",
  ]
}

test "a pair that nobody placed has no percent" {
  var study = Study(shop().brief)
  study.add_sort(sort_of(5, "Food:ab"))
  tab = open_study(study)
  tab.click(role(:tab, "Pairs"))
  tab.click("Chisels + Drills")
  expect tab.texts(css(".figure > *")) == ["–", "Nobody placed both cards."]
  expect tab.texts(css(".square.picked")) == ["–"]
}

test "a square is shaded by its percent" {
  tab = open_study(shop())
  tab.click(role(:tab, "Pairs"))
  expect tab.texts(css(`.square[style*="25%"]`)) == ["25"]
  expect tab.texts(css(".square.strong")) == ["75", "100"]
}

test "someone who isn't counted is shown with the card that they set aside" {
  tab = open_study(shop())
  tab.click(role(:tab, "Pairs"))
  tab.click(css(`[data-tip="Eggcups + Chisels: 1 of 3"]`))
  expect tab.texts(css(".deed small"))[3] == "Set aside Eggcups"
  tab.click("Drills + Eggcups")
  expect tab.texts(css(".deed small"))[3] == "Set both aside"
}
