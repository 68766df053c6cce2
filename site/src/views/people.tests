import test_tabs { css, role }
import ../samples { sort_of }
import ./visits { findings, in_twos, market, open_study, shop }

with test_tabs

test "a person's sort is shown in the colors of the designer's menus" {
  tab = open_study(shop())
  tab.click(role(:tab, "People"))
  expect tab.texts(css("article:last-child :is(dt, .tile)")).join(" ")
    == "Orchard 1 Apples 2 Chisels Tins 1 Beans Set aside 2 Drills Eggcups"
  expect tab.texts(css("article:last-child .tone-1")) == ["1 Apples", "1 Beans"]
  expect tab.texts(css(".legend .tone-1")) == ["1 Food"]

  tab.click(role(:tab, "Menus"))
  tab.click("Remove menu 1")
  tab.click(role(:tab, "People"))
  expect tab.texts(css("article:first-child .tone-0")) == ["Apples", "Beans", "Eggcups"]
  expect tab.texts(css("article:first-child :is(h3, small)"))
    == ["Ada · 25% match", "The menus keep 1 of their pairs, split 3 and add 0."]
}

test "cards of two menus that have one color are told apart by their numbers" {
  tab = open_study(in_twos(26))
  tab.click(role(:tab, "People"))
  expect tab.texts(css("article .tone-1")) == ["1 Topic 1", "1 Topic 2", "9 Topic 17", "9 Topic 18"]
  expect tab.texts(css(".legend .tone-1")) == ["1 A", "9 I"]
}

test "a removed sort no longer counts" {
  tab = open_study(shop())
  tab.click(role(:tab, "People"))
  tab.click("Remove Ada's sort")
  tab.press("escape")
  tab.click("Remove Di's sort")
  tab.click("Remove")
  expect tab.texts(css("article h3")) == ["Ada · 50% match", "Bo · 50% match", "Cy · 100% match"]
  tab.click(role(:tab, "Groups"))
  expect tab.texts(css(".group .agreement")) == ["100% agreement", "100% agreement"]
}

test "someone who placed no pair has no match, and doesn't count toward the average" {
  var study = market()
  study.add_sort(sort_of(7, "Post:g", participant: "P6"))
  tab = open_study(study)
  expect findings(tab) == ["Food: Apples · Beans · Cod · Duck", "Tools: Nails · Saws", "61%"]
  expect tab.texts(css(".doubt h3")) == ["Stamps"]
    and tab.texts(css(".doubt .topics"))[0].ends_with("Set aside by 1 of 6.")
  tab.click(role(:tab, "Menus"))
  expect tab.texts(css(".figure strong, .fit:last-child")) == ["61%", "P6 0 of 0 pairs –"]
  tab.click(role(:tab, "People"))
  expect tab.texts(css("article:last-child h3")) == ["P6 · – match"]
}
