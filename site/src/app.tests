import test_tabs { css, open_blank_tab, open_tab, role, wait }
import ./brief { most_topics }
import ./room { Room }
import ./sorting { first_turn_column }
import ./views/visits {
  cards_in, draft_study, hand_over, largest_study, make_columns, open_room, open_study, press_all,
  reopen, shop, start, store_room, unlock,
}

with test_tabs

const tab_names = ["Pairs", "Menus", "People", "Groups"]

test "the picnic in README.md goes as it's told there" {
  set_time_limit(120s)
  tab = open_tab("/")
  draft_study(tab, "Picnic", "Bread\nCheese\nForks\nPlates\nKite")
  tab.click("Create the study")
  hand_over(tab)

  start(tab, "Ann")
  make_columns(tab, ["Food: Bread Cheese", "Tableware: Forks Plates", "Games: Kite"])
  tab.click("Finish")
  start(tab, "Raj")
  make_columns(tab, ["Food: Bread Cheese", "Tableware: Forks Plates"])
  press_all(tab, ["Finish", "Set aside and finish"])
  start(tab, "Mei")
  make_columns(tab, ["Lunch: Bread Cheese Plates", "Kit: Forks Kite"])
  tab.click("Finish")

  unlock(tab)
  expect tab.texts(css(".group"))
    == ["Food 100% agreement Bread · Cheese", "Tableware 67% agreement Forks · Plates"]
  expect tab.texts(css(".figure strong")) == ["73%"]
  expect tab.texts(css(".doubt")) == [
    "Kite No home Drawn to Tableware (25%). Set aside by 1 of 3.",
    "Plates Torn Drawn to Tableware (67%) and Food (33%).",
  ]
  tab.click(role(:tab, "Menus"))
  expect tab.texts(css(".fit"))
    == ["Ann 2 of 2 pairs 100%", "Raj 2 of 2 pairs 100%", "Mei 1 of 5 pairs 20%"]
}

test "every screen fits a phone, where a card can be placed with two taps" {
  set_time_limit(120s)
  tab = open_blank_tab()
  tab.add_touch_screen()
  tab.resize(360, 740)
  tab.visit("/")
  for name in tab_names {
    tab.click(role(:tab, name))
    expect not tab.overflows_horizontally(css("html"))
  }

  hand_over(tab)
  expect not tab.overflows_horizontally(css("html"))
  tab.type("Your name or initials", "Ines")
  tab.click("Start sorting")
  topic = tab.texts(css(".topic"))[0]
  tab.tap("Move {topic}")
  tab.tap(css(".pile-2"))
  wait(500ms)
  expect cards_in(tab, 2) == [topic] and not tab.overflows_horizontally(css("html"))
}

test "each tab follows a smaller study that's opened in another window" {
  tab = open_tab("/")
  tab.click(role(:tab, tab_names[each(0..4)]))
  expect tab.screen().contains("Zoo map")
  store_room(tab, Room(shop()))
  expect tab.screen().contains("Eggcups") and not tab.screen().contains("Zoo map")
}

test "the largest study is drawn in full" {
  set_time_limit(120s)
  tab = open_study(largest_study())
  expect tab.count(css(".group")) == 10 and tab.count(css(".branch")) == 119
  tab.click(role(:tab, "Pairs"))
  expect tab.count(css(".square")) == 120 * 119 / 2
  tab.click(role(:tab, "Menus"))
  tab.type("Name of menu 1", "Renamed it")
  expect tab.count(css(".topic")) == 120 and tab.count(css(".fit")) == 50
}

test "the largest study's last sort can be reopened and changed" {
  set_time_limit(120s)
  var room = Room(largest_study())
  room.lock("otter")
  expect room.begin_turn("Ines", 1)
  for column in 0..10 {
    room.change_turn(:add_column)
    room.change_turn(:rename(first_turn_column + column, "Column {column}"))
  }

  for card in 0..most_topics {
    room.change_turn(:move(card, first_turn_column + card % 10, 0))
  }

  expect room.finish_turn()

  tab = open_room(room)
  reopen(tab)
  expect tab.count(css(".column .topic")) == 120
  tab.type("Name of column 1", "Renamed it")
  tab.click("Finish")
  unlock(tab)
  tab.click(role(:tab, "People"))
  expect tab.count(css("article")) == 51
    and tab.texts(css("article:last-child dt"))[0] == "Renamed it"
}

test "random use breaks nothing, for the designer or a participant" {
  set_time_limit(120s)
  tab = open_study(shop())
  if each(false, true) {
    hand_over(tab)
    tab.type("Your name or initials", "Ines")
    tab.click("Start sorting")
  }

  tab.run_random_steps(60)
}
