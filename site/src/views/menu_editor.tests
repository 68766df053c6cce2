import test_tabs { BrowserTab, css, open_tab, role }
import ../proposal { homeless }
import ./visits {
  cards_in, choose_number, drag_card, edit_field, hand_over, market, menus_of, move_card,
  open_menus, press_all, shop, title_field, unlock,
}

with test_tabs

test "the proposal has each topic once, and is matched against each person" {
  tab = open_menus(shop())
  expect [homeless, 1, 2].map(menu => cards_in(tab, menu).join(" "))
    == ["Eggcups", "Apples Beans", "Chisels Drills"]
  expect tab.texts(css(".fit"))
    == ["Ada 2 of 4 pairs 50%", "Bo 2 of 4 pairs 50%", "Cy 2 of 2 pairs 100%", "Di 0 of 2 pairs 0%"]
  expect tab.texts(css(".figure > *")) == ["50%", "average match"]
}

test "moving a topic shows who gains and who loses" {
  set_time_limit(120s)
  tab = open_menus(shop())
  drag_card(tab, "Eggcups", 1)
  expect tab.texts(css(".fit")) == [
    "Ada 4 of 4 pairs +50 100%",
    "Bo 2 of 6 pairs −17 33%",
    "Cy 2 of 4 pairs −50 50%",
    "Di 0 of 2 pairs 0%",
  ]
  expect tab.texts(css(".figure > *")) == ["46%", "average match −4"]
  expect tab.count(css(`.fit:nth-child(2) .bar[style*="33%"] + .tick[style*="50%"]`)) == 1
}

test "a topic can be moved with the keys" {
  set_time_limit(120s)
  tab = open_menus(shop())
  move_card(tab, "Eggcups", "right right")
  expect cards_in(tab, 2) == ["Chisels", "Drills", "Eggcups"]
}

test "a typed name is one step to undo, and so is going back to the proposal" {
  tab = open_menus(shop())
  tab.type("Name of menu 1", "Larder")
  press_all(tab, ["Back to the proposal", "Discard them"])
  expect tab.value("Name of menu 1") == "Food"
  tab.click("Undo")
  expect tab.value("Name of menu 1") == "Larder"
  tab.click("Undo")
  expect tab.is_visible("Proposed menus") and tab.is_disabled("Undo")
  tab.click("Redo")
  expect tab.value("Name of menu 1") == "Larder"
}

// The first menu's name, the topics with no home and the average match.
fn at_a_glance(tab: BrowserTab) -> List<Text> {
  [tab.value("Name of menu 1"), cards_in(tab, homeless).join(" ")]
    + tab.texts(css(".figure strong"))
}

test "going back to the proposal discards the designer's menus only after a yes" {
  set_time_limit(120s)
  tab = open_menus(market())
  tab.type("Name of menu 1", "Larder")
  drag_card(tab, "Stamps", 2)
  expect at_a_glance(tab) == ["Larder", "", "58%"]

  tab.click("Back to the proposal")
  expect tab.is_visible("Discard your own menus?")
  tab.click("Keep them")
  tab.reload()
  tab.click(role(:tab, "Menus"))
  expect at_a_glance(tab) == ["Larder", "", "58%"]

  press_all(tab, ["Back to the proposal", "Discard them"])
  expect at_a_glance(tab) == ["Food", "Stamps", "61%"] and tab.value("Name of menu 2") == "Tools"
  tab.click("Undo")
  expect at_a_glance(tab) == ["Larder", "", "58%"] and tab.is_disabled("Undo")
}

test "a no to going back leaves Undo and Redo as they were" {
  tab = open_menus(shop())
  tab.type("Name of menu 1", "Larder")
  tab.type("Name of menu 2", "Shed")
  press_all(tab, ["Undo", "Back to the proposal", "Keep them", "Redo"])
  expect tab.value("Name of menu 2") == "Shed" and tab.is_disabled("Redo")
  press_all(tab, ["Undo", "Undo"])
  expect tab.is_visible("Proposed menus") and tab.is_disabled("Undo")
}

test "the designer's menus outlast a new cut and a reload" {
  tab = open_menus(shop())
  tab.click("Remove menu 1")
  tab.click(role(:tab, "Groups"))
  tab.type("Cut", "30")
  tab.reload()
  tab.click(role(:tab, "Menus"))
  expect tab.is_visible("Your menus") and cards_in(tab, homeless) == ["Apples", "Beans", "Eggcups"]
}

test "Undo can't erase another tab's work" {
  tab = open_menus(shop())
  tab.type("Name of menu 1", "Larder")
  other = open_tab("/")
  other.click(role(:tab, "Menus"))
  other.type("Name of menu 2", "Shed")
  expect tab.value("Name of menu 2") == "Shed" and other.value("Name of menu 1") == "Larder"
  expect tab.is_disabled("Undo")
}

test "a menu's topics can be put in order" {
  set_time_limit(120s)
  tab = open_menus(shop())
  move_card(tab, "Apples", "down")
  expect tab.texts(css(".pile-1 .topic")) == ["Beans", "Apples"]
}

test "Undo and Redo are there again after a handover" {
  tab = open_menus(shop())
  tab.type("Name of menu 1", "Larder")
  tab.click("Remove menu 2")
  tab.click("Undo")
  hand_over(tab)
  unlock(tab)
  tab.click(role(:tab, "Menus"))
  expect tab.is_enabled("Redo")
  tab.click("Undo")
  expect tab.value("Name of menu 1") == "Food"
}

// Each marked topic, with its mark.
fn marks(tab: BrowserTab) -> List<Text> {
  tab.texts(css("li:has(.doubt-note) :is(.topic, .doubt-note)"))
    .chunks(2)
    .list()
    .map(pair => pair.join(": "))
}

test "the topics to think about are marked against the menus on the board" {
  tab = open_menus(market())
  choose_number(tab, 3)
  expect marks(tab) == [
    "Stamps: No home Drawn to Meat (38%) and Tools (25%). Set aside by 1 of 5.",
    "Apples: Torn Drawn to Greens (100%) and Meat (50%).",
    "Beans: Torn Drawn to Greens (100%) and Meat (50%).",
    "Cod: Torn Drawn to Meat (80%) and Greens (60%).",
    "Duck: Torn Drawn to Meat (80%) and Greens (40%).",
  ]

  press_all(tab, ["Merge menu 1", "Into Meat"])
  expect marks(tab) == ["Stamps: No home Drawn to Tools (25%) and Meat (19%). Set aside by 1 of 5."]
  tab.type("Name of menu 2", "Shed")
  expect marks(tab) == ["Stamps: No home Drawn to Shed (25%) and Meat (19%). Set aside by 1 of 5."]

  // Groups is still about the proposal.
  tab.click(role(:tab, "Groups"))
  expect tab.count(css(".doubt")) == 5
}

test "Undo doesn't reach back into the study before" {
  tab = open_menus(shop())
  tab.click("Remove menu 1")
  tab.click("More")
  tab.click("Open the example")
  tab.click("Replace it")
  expect tab.is_disabled("Undo") and tab.count(css(".topic")) == 23
}

test "a new title keeps the designer's menus, and empties Undo and Redo" {
  tab = open_menus(market())
  tab.type("Name of menu 1", "Larder")
  tab.type("Name of menu 2", "Shed")
  tab.click("Undo")
  expect tab.is_enabled("Undo") and tab.is_enabled("Redo")
  edit_field(tab, title_field, "Farm shop")
  tab.click("Save")
  expect menus_of(tab) == ["Larder: Apples Beans Cod Duck", "Tools: Nails Saws"]
  expect tab.is_disabled("Undo") and tab.is_disabled("Redo")
}
