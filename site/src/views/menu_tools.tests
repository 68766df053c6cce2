import test_tabs { BrowserTab, css, role }
import ../brief { Brief }
import ../room { Room }
import ../samples { sorts_of }
import ../study { Choice, Study }
import ./visits {
  carry_on, choose_number, findings, market, menus_of, open_menus, open_room, open_room_on_a_phone,
  open_study, press_all, secret_turn,
}

with test_tabs

fn market_on(choice: Choice) -> Study {
  var study = market()
  study.choose(choice)
  study
}

fn open_menus_on_a_phone(study: Study) -> BrowserTab {
  tab = open_room_on_a_phone(Room(study))
  tab.tap(role(:tab, "Menus"))
  tab
}

const merged: List<Text> = ["Meat: Cod Duck Apples Beans", "Tools: Nails Saws"]

test "a merged menu's topics go to the end of the other, as one step to undo" {
  tab = open_menus(market_on(:menu_count(3)))
  tab.click("Merge menu 1")
  expect tab.texts(role(:menuitem)) == ["Into Meat", "Into Tools"]
  tab.click("Into Meat")
  expect menus_of(tab) == merged and tab.is_visible("Your menus")
  expect tab.texts(css(".figure > *")) == ["61%", "average match +7"]

  choose_number(tab, 1)
  expect menus_of(tab) == merged
  tab.click("Undo")
  expect menus_of(tab) == ["Food: Apples Beans Cod Duck Nails Saws Stamps"]
  expect tab.is_visible("Proposed menus") and tab.is_disabled("Undo")
  tab.click("Merge menu 1")
  expect tab.texts(role(:menuitem)) == ["There's no other menu."]
}

test "a menu can be merged with the keys, and the focus goes to the one that's kept" {
  tab = open_menus(market_on(:menu_count(3)))
  (menu, after) = each(
    (1, "Meat: Cod Duck, Tools: Nails Saws Apples Beans"),
    (3, "Greens: Apples Beans, Meat: Cod Duck Nails Saws"),
  )
  tab.press_in("Merge menu {menu}", "enter")
  for key in ["down", "enter"] { tab.press(key) }
  expect menus_of(tab).join(", ") == after and tab.is_focused("Merge menu 2")
}

test "a menu can be merged by touch" {
  set_time_limit(120s)
  tab = open_menus_on_a_phone(market_on(:menu_count(3)))
  for label in ["Merge menu 1", "Into Meat"] { tab.tap(label) }
  expect menus_of(tab) == merged
}

fn names(tab: BrowserTab, menu: Int) -> List<Text> {
  tab.click("What people called menu {menu}")
  listed = tab.texts(role(:menuitem))
  tab.press("escape")
  listed
}

test "each menu lists what people called it, and picking a name is one step to undo" {
  tab = open_menus(market_on(:best_fit))
  expect names(tab, 1)
    == ["Food 2 people", "Greens 2 people", "Meat 2 people", "Groceries 1 person"]
  expect names(tab, 2) == ["Tools 4 people", "Hardware 1 person"]
  press_all(tab, ["What people called menu 2", "Hardware 1 person"])
  expect tab.is_visible("Your menus") and menus_of(tab)[1] == "Hardware: Nails Saws"
  tab.click("Undo")
  expect tab.is_visible("Proposed menus") and menus_of(tab)[1] == "Tools: Nails Saws"
}

test "the names follow the board, and an empty menu says that it has none" {
  tab = open_menus(market_on(:menu_count(3)))
  expect names(tab, 1) == ["Food 2 people", "Greens 2 people", "Groceries 1 person"]
  press_all(tab, ["Merge menu 3", "Into Greens", "New menu"])
  expect names(tab, 1) == [
    "Tools 4 people", "Food 2 people", "Greens 2 people", "Groceries 1 person", "Hardware 1 person",
  ]
  expect names(tab, 3) == ["Nobody named a column like this menu."]
}

test "a name that's picked with the keys isn't undone along with the typing around it" {
  tab = open_menus(market_on(:best_fit))
  tab.type("Name of menu 2", "Shed")
  tab.press_in("What people called menu 2", "enter")
  for key in ["down", "enter"] { tab.press(key) }
  tab.type("Name of menu 2", "Garage")
  for name in ["Hardware", "Shed", "Tools"] {
    tab.click("Undo")
    expect tab.value("Name of menu 2") == name
  }
}

test "a name can be picked by touch" {
  set_time_limit(120s)
  tab = open_menus_on_a_phone(market_on(:best_fit))
  for label in ["What people called menu 2", "Hardware 1 person"] { tab.tap(label) }
  expect menus_of(tab)[1] == "Hardware: Nails Saws"
}

test "a participant's columns have no tools, and their cards no marks" {
  help = css(".tools, .doubt-note")
  expect open_menus(market_on(:best_fit)).count(help) == 3
  tab = open_room(secret_turn())
  carry_on(tab)
  expect tab.count(css(".column")) == 1 and tab.count(help) == 0
}

// All five put Cod and Duck under Food, and only two put Apples and Beans there.
test "a name goes to the menu that it fits best, on every screen" {
  topics: List<Text> = ["Apples", "Beans", "Cod", "Duck"]
  var study = Study(Brief { title: "Food", topics })
  written = ["Food:abcd", "Food:abcd", "Food:cd Greens:ab", "Food:cd Produce:ab", "Food:cd Veg:ab"]
  for sort in sorts_of(4, written) { study.add_sort(sort) }

  tab = open_study(study)
  expect findings(tab) == ["Greens: Apples · Beans", "Food: Cod · Duck", "73%"]
  tab.click(role(:tab, "People"))
  expect tab.texts(css(".legend .tile")) == ["No home", "1 Greens", "2 Food"]
  tab.click(role(:tab, "Menus"))
  expect menus_of(tab) == ["Greens: Apples Beans", "Food: Cod Duck"]
  tab.click("Copy as text")
  expect tab.copied() == "Greens\n- Apples\n- Beans\n\nFood\n- Cod\n- Duck\n"
  tab.click("What people called menu 1")
  expect tab.texts(role(:menuitem))
    == ["Food 2 people", "Greens 1 person", "Produce 1 person", "Veg 1 person"]
}
