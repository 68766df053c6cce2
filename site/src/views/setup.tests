import json
import test_tabs { BrowserTab, css, open_tab, role }
import ../room { Room }
import ../study { Study }
import ./visits {
  draft_study, edit_field, headings, market, open_study, press_all, shop, start_editing, store_room,
  stored_room, stored_text, title_field, topics_field,
}

with test_tabs

test "a new study replaces the example, without blank or repeated topics" {
  tab = open_tab("/")
  expect tab.is_visible(css(".example"))
  draft_study(tab, "Library", "Loans\n\n loans\nHours")
  expect tab.texts(css(".advice")) == ["2 cards. It takes at least 3. Repeats are left out: loans."]
  expect tab.is_disabled("Create the study")
  tab.type(topics_field, "Loans\n\n loans\nHours\nRooms")
  tab.click("Create the study")
  expect tab.texts(css(".unsorted li")) == ["Loans", "Hours", "Rooms"]
  expect not tab.is_visible(css(".example")) and not tab.is_visible(role(:dialog))
}

test "a new title keeps the sorts" {
  tab = open_study(shop())
  edit_field(tab, title_field, "Big shop")
  tab.click("Save")
  expect headings(tab) == ["Big shop", "5 topics, sorted by 4 people"]
}

test "new topics erase the sorts, but only after a yes" {
  tab = open_study(shop())
  edit_field(tab, topics_field, "A\nB\nC")
  tab.click("Save")
  tab.click("Keep them")
  expect tab.texts(css(".summary")) == ["5 topics, sorted by 4 people"]
  tab.click("Save")
  tab.click("Erase the sorts")
  expect tab.texts(css(".summary")) == ["3 topics, sorted by 0 people"]
}

test "blank lines, spaces and repeats don't change the topics, but a topic's case does" {
  tab = open_study(market())
  edit_field(tab, topics_field, "Apples\nBeans\n\n Cod \nDuck\nNails\nSaws\nStamps\napples")
  tab.click("Save")
  expect not tab.is_visible(css("dialog")) and stored_room(tab) == Room(market())
  expect headings(tab) == ["Market", "7 topics, sorted by 5 people"]

  edit_field(tab, topics_field, "Apples\nBeans\ncod\nDuck\nNails\nSaws\nStamps")
  tab.click("Save")
  expect tab.is_visible("Erase the sorts, and the menus with them?")
}

test "Escape doesn't throw away a half-typed list" {
  tab = open_study(shop())
  tab.click("New study")
  tab.type(topics_field, "Loans")
  tab.press("escape")
  tab.click("Keep editing")
  expect tab.value(topics_field) == "Loans"
  tab.click("Cancel")
  tab.click("Discard")
  expect not tab.is_visible(role(:dialog))
}

fn advice(title: Str, topics: Str) -> Text {
  tab = open_tab("/")
  tab.click("New study")
  tab.paste(title_field, title)
  tab.paste(topics_field, topics)
  tab.texts(css(".advice"))[0]
}

test "too many topics are refused" {
  topics = List.filled_by(121, number => "Topic {number}")
  expect advice("Library", topics.join("\n")) == "121 cards. The most is 120."
  expect draft("Library", topics) is none and draft("Library", topics[1..]) is not none
}

test "a missing title is pointed out once there are enough topics" {
  expect advice(" ", "A\nB\nC") == "3 cards. Say what you're organizing, too."
}

test "Escape doesn't throw away a typed title" {
  tab = open_study(shop())
  tab.click("New study")
  tab.type(title_field, "Library")
  tab.press("escape")
  expect tab.is_visible("Discard what you've typed?")
}

test "a reload doesn't throw away typed topics unasked" {
  tab = open_study(shop())
  tab.click("New study")
  tab.type(topics_field, "Loans")
  tab.reload()
  expect tab.browser_messages() == ["Leave site?"]
}

test "a new title keeps the sorts of a file whose topic ends in a space" {
  tab = open_tab("/")
  visits.choose_file(tab, json.encode(shop()).replace("Beans", "Beans "))
  edit_field(tab, title_field, "Big shop")
  tab.click("Save")
  expect headings(tab) == ["Big shop", "5 topics, sorted by 4 people"]
}

test "saving leaves a field that wasn't edited as it is, whatever it holds and whoever set it" {
  set_time_limit(120s)
  odd: Text = each("Figs", " Figs", "Figs\nDates", "Figs\r", "Figs\napples")
  saved = Brief { title: odd, topics: ["Apples", "Beans", odd] }

  // It's there before the form opens, or else another tab saves it afterward.
  opened_on = each(saved, shop().brief)
  tab = open_study(Study(opened_on))
  start_editing(tab)
  store_room(tab, Room(Study(saved)))

  (field, typed, expected) = each(
    (title_field, "Mine", Brief { ..saved, title: "Mine" }),
    (topics_field, "A\nB\nC", Brief { ..saved, topics: ["A", "B", "C"] }),
  )
  tab.type(field, typed)
  tab.click("Save")
  if opened_on != saved { tab.click("Save over it") }
  expect stored_text(tab) == json.encode(Room(Study(expected)))
}

fn create_library(tab: BrowserTab) {
  draft_study(tab, "Library", "Loans\nHours\nEvents\nRooms")
  press_all(tab, ["Create the study", "Replace it"])
}

fn cards(tab: BrowserTab) -> Text { tab.texts(css("h1, .unsorted li")).join(" ") }

test "an Edit form's topics aren't saved over another study without a yes" {
  tab = open_study(Study(market().brief))
  start_editing(tab)
  typed = tab.value(topics_field) + "\nEggs"
  tab.type(topics_field, typed)
  other = open_tab("/")
  create_library(other)

  tab.click("Save")
  expect tab.is_visible("Save over “Library”?")
  tab.click("Keep it")
  library = "Library Loans Hours Events Rooms"
  expect cards(tab) == library and cards(other) == library
  other.reload()
  expect cards(other) == library and tab.value(topics_field) == typed

  press_all(tab, ["Save", "Save over it"])
  expect cards(tab) == "Library Apples Beans Cod Duck Nails Saws Stamps Eggs"
  expect not tab.is_visible(role(:dialog))
}

test "nor is its title" {
  tab = open_study(market())
  edit_field(tab, title_field, "Farm shop")
  other = open_tab("/")
  press_all(other, ["More", "Open the example", "Replace it"])
  tab.click("Save")
  expect tab.is_visible("Save over “Harbor Zoo website”?")
  tab.click("Keep it")
  expect headings(tab) == ["Harbor Zoo website", "23 topics, sorted by 8 people"]
}

test "a sort that's removed in another tab adds no question to Save" {
  tab = open_study(market())
  edit_field(tab, title_field, "Farm shop")
  visits.remove_sort(open_tab("/"), "P5")
  tab.click("Save")
  expect headings(tab) == ["Farm shop", "7 topics, sorted by 4 people"]
}

test "nor does a title that another tab changed, and then changed back" {
  tab = open_study(market())
  edit_field(tab, title_field, "Farm shop")
  other = open_tab("/")
  for title in ["Bazaar", "Market"] {
    edit_field(other, title_field, title)
    other.click("Save")
    expect headings(tab)[0] == title
  }

  tab.click("Save")
  expect not tab.is_visible(css("dialog"))
  expect headings(tab) == ["Farm shop", "7 topics, sorted by 5 people"]
}
