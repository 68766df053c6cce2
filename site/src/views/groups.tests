import test_tabs { css, open_tab }
import ./visits { open_study, shop }

with test_tabs

test "the groups and the homeless topic are listed with their figures" {
  tab = open_study(shop())
  expect tab.texts(css(".summary")) == ["5 topics, sorted by 4 people"]
  expect tab.texts(css(".findings h2"))
    == ["2 groups that people agree on", "1 topic to think about"]
  expect tab.texts(css(".group"))
    == ["Food 75% agreement Apples · Beans", "Tools 100% agreement Chisels · Drills"]
  expect tab.texts(css(".doubt"))
    == ["Eggcups No home Drawn to Food (33%) and Tools (33%). Set aside by 1 of 4."]
}

test "each branch is drawn between its clusters, at their agreement" {
  tab = open_study(shop())
  expect tab.texts(css(".leaves li")) == ["Apples", "Beans", "Eggcups", "Chisels", "Drills"]

  // Eggcups joins Food at 2/6, and those join Tools at 3/20.
  third = 100.0 - 200.0 / 6.0
  expect [1, 2, 3, 4].map(n => tab.attribute(css("path.branch:nth-of-type({n})"), "d") else "") == [
    "M0 3.5 H0 V4.5 H0",
    "M0 0.5 H25 V1.5 H0",
    "M25 1 H{third} V2.5 H0",
    "M{third} 1.75 H85 V4 H0",
  ]
  expect tab.count(css(".branch.tone-0")) == 2
}

test "the axis has its percents where the branches do" {
  set_time_limit(120s)
  tab = open_study(shop())
  expect tab.texts(css(".ticks span")) == ["100%", "75%", "50%", "25%", "0%"]

  // Apples and Beans meet at 75%.
  tick = tab.bounding_box(css(".ticks span", text: "75%"))
  branch = tab.bounding_box(css(".branch.tone-1"))
  expect (tick.x + tick.width / 2.0 - (branch.x + branch.width)).abs() < 2.0
}

test "sliding the cut regroups the topics, and is remembered" {
  tab = open_study(shop())
  tab.type("Cut", "30")
  expect tab.texts(css(".group .topics")) == ["Apples · Beans · Eggcups", "Chisels · Drills"]
  expect tab.texts(css(".doubt .badge")) == ["Torn"]
  tab.type("Cut", "80")
  tab.reload()
  expect tab.attribute(css("line.cut"), "x1") == "20"
  expect tab.texts(css(".doubt h3")) == ["Apples", "Beans", "Eggcups"]
}

test "a first visit shows the example, on Best fit" {
  tab = open_tab("/")
  expect tab.texts(css(".group h3")).sorted()
    == ["About us", "Animals", "Learning", "Plan your visit", "Support us", "Tickets"]
  for cut in ["65", "60"] { tab.type("Cut", cut) }
  expect tab.texts(css(".group h3")).sorted()
    == ["Animals", "Learning", "Plan your visit", "Support us", "Tickets"]
}

test "a group's topics and branches have its color, and a branch gives its counts" {
  tab = open_study(shop())
  expect tab.texts(css(".group.tone-2 h3")) == ["Tools"]
  expect tab.texts(css(".leaves .tone-2")) == ["Chisels", "Drills"]
  expect tab.name_of(css(".branch.tone-1")) == "75%: together 3 times out of 4"
}

test "the keys can find out each join's counts" {
  tab = open_study(shop())
  tab.press_in("Every join's counts", "enter")
  expect tab.texts(css("details li")) == [
    "Chisels + Drills · 100%: together 3 times out of 3",
    "Apples + Beans · 75%: together 3 times out of 4",
    "Apples and 1 more + Eggcups · 33%: together 2 times out of 6",
    "Apples and 2 more + Chisels and 1 more · 15%: together 3 times out of 20",
  ]
}

test "whatever the tree tells a mouse is also written out" {
  tab = open_tab("/")
  tab.press_in(css("summary"), "enter")
  written = tab.texts(css("li"))
  expect tab.count(css(".dendrogram title")) == 22
  for number in 1..=22 {
    tip = tab.name_of(css(".branch:nth-of-type({number})"))
    expect written.any(line => line.ends_with(tip))
  }
}
