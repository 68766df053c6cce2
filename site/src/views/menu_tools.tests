import json
import test_tabs { BrowserTab, css, open_blank_tab, role }
import ../room { Room }
import ../study { Choice, Study }
import ./visits { carry_on, choose_number, market, open_room, open_study, secret_turn }

with test_tabs

fn market_on(choice: Choice) -> Study {
  var study = market()
  study.choose(choice)
  study
}

fn open_menus(choice: Choice) -> BrowserTab {
  tab = open_study(market_on(choice))
  tab.click(role(:tab, "Menus"))
  tab
}

fn open_menus_on_a_phone(choice: Choice) -> BrowserTab {
  tab = open_blank_tab()
  tab.add_touch_screen()
  tab.resize(360, 740)
  tab.visit("/")
  tab.store(:unsent, "room", json.encode(Room(market_on(choice))))
  tab.tap(role(:tab, "Menus"))
  tab
}

// Each menu's name, and its topics in order.
fn board(tab: BrowserTab) -> List<Text> {
  List.filled_by(tab.count(css(".column")), index => {
    topics = tab.texts(css(".pile-{index + 1} .topic")).join(" ")
    "{tab.value("Name of menu {index + 1}")}: {topics}"
  })
}

const merged: List<Text> = ["Meat: Cod Duck Apples Beans", "Tools: Nails Saws"]

test "a merged menu's topics go to the end of the other, as one step to undo" {
  tab = open_menus(:menu_count(3))
  tab.click("Merge menu 1")
  expect tab.texts(role(:menuitem)) == ["Into Meat", "Into Tools"]
  tab.click("Into Meat")
  expect board(tab) == merged and tab.is_visible("Your menus")
  expect tab.texts(css(".figure > *")) == ["61%", "average match +7"]

  choose_number(tab, 1)
  expect board(tab) == merged
  tab.click("Undo")
  expect board(tab) == ["Food: Apples Beans Cod Duck Nails Saws Stamps"]
  expect tab.is_visible("Proposed menus") and tab.is_disabled("Undo")
  tab.click("Merge menu 1")
  expect tab.texts(role(:menuitem)) == ["There's no other menu."]
}

test "a menu can be merged with the keys, and the focus goes to the one that's kept" {
  tab = open_menus(:menu_count(3))
  (menu, after) = each(
    (1, "Meat: Cod Duck, Tools: Nails Saws Apples Beans"),
    (3, "Greens: Apples Beans, Meat: Cod Duck Nails Saws"),
  )
  tab.press_in("Merge menu {menu}", "enter")
  for key in ["down", "enter"] { tab.press(key) }
  expect board(tab).join(", ") == after and tab.is_focused("Merge menu 2")
}

test "a menu can be merged by touch" {
  set_time_limit(120s)
  tab = open_menus_on_a_phone(:menu_count(3))
  for label in ["Merge menu 1", "Into Meat"] { tab.tap(label) }
  expect board(tab) == merged
}

test "a participant's columns have no tools" {
  expect open_menus(:best_fit).count(css(".tools")) == 2
  tab = open_room(secret_turn())
  carry_on(tab)
  expect tab.count(css(".column")) == 1 and tab.count(css(".tools")) == 0
}
