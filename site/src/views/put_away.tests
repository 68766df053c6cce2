// What becomes of a study whose passcode is said to be lost.
import json
import test_tabs { BrowserTab, open_tab, role }
import ../example
import ../room { Room }
import ../study { Study }
import ./visits {
  between_turns, bring_back, cards_in, choose_file, download, draft_study, hand_over, headings,
  larder_shop, lose_passcode, make_columns, open_room, open_study, press_all, shop, start,
  stored_text, unlock,
}

with test_tabs

const offer = "Bring back a locked study"

fn after_loss() -> Room {
  var room = between_turns()
  expect room.put_study_away()
  room
}

fn is_offered(tab: BrowserTab) -> Bool {
  tab.click("More")
  is_in_menu = tab.is_visible(role(:menuitem, offer))
  tab.press("escape")
  is_in_menu
}

fn take_turn(tab: BrowserTab) {
  start(tab, "Jo")
  make_columns(tab, ["Fruit: Apples"])
  press_all(tab, ["Finish", "Set aside and finish"])
}

test "saying that the passcode is lost doesn't destroy the study" {
  tab = open_room(between_turns())
  lose_passcode(tab)
  expect stored_text(tab).contains(json.encode(larder_shop().sorts))
}

test "a lost passcode opens on the title and topics alone" {
  tab = open_room(between_turns())
  lose_passcode(tab)
  expect headings(tab) == ["Corner shop", "5 topics, sorted by 0 people"]
  for name in ["Food", "Tools", "Hardware", "Larder"] { expect not tab.screen().contains(name) }
  expect download(tab, "Download the study") == json.encode(Study(larder_shop().brief))
}

test "Undo doesn't show the menus of a study that's put away" {
  set_time_limit(120s)
  tab = open_study(larder_shop())
  press_all(tab, ["Menus", "Remove menu 2"])
  hand_over(tab)
  lose_passcode(tab)
  hand_over(tab, passcode: "mink")
  take_turn(tab)
  unlock(tab, passcode: "mink")
  tab.click("Menus")
  expect tab.is_disabled("Undo")
}

test "a study that can't be put away stays locked" {
  tab = open_room(between_turns())
  tab.set_storage_full(true)
  always(() => not tab.is_visible("Collect sorts"), () => lose_passcode(tab))
  expect tab.screen().contains("That couldn't be saved, so the study wasn't put away")
  tab.type("Passcode", "otter")
  tab.click("Unlock")
  expect headings(tab) == ["Corner shop", "5 topics, sorted by 2 people"] and not is_offered(tab)
}

test "the notice brings the whole study back, for its passcode alone" {
  tab = open_room(between_turns())
  lose_passcode(tab)
  tab.reload()
  tab.click(role(:button, offer))
  tab.type("Passcode", "beaver")
  tab.press("enter")
  expect tab.is_visible("That isn't the passcode.") and not tab.is_visible("I've lost it")
  tab.type("Passcode", "otter")
  tab.press("enter")
  tab.click("Replace it")
  expect headings(tab) == ["Corner shop", "5 topics, sorted by 2 people"]
    and tab.value("Cut") == "75"
  tab.click("Menus")
  expect tab.value("Name of menu 1") == "Larder" and cards_in(tab, 1) == ["Apples", "Beans"]
  expect not is_offered(tab)
}

// Puts away the shop, and then one that a single person has sorted.
fn lose_twice(second_passcode: Str) -> BrowserTab {
  tab = open_room(between_turns())
  lose_passcode(tab)
  hand_over(tab, passcode: second_passcode)
  take_turn(tab)
  lose_passcode(tab)
  tab
}

test "each passcode brings back its own study, after a new one and a yes" {
  set_time_limit(120s)
  tab = lose_twice("mink")
  draft_study(tab, "Garage", "A\nB\nC")
  press_all(tab, ["Create the study", "Replace it"])
  saved = stored_text(tab)
  bring_back(tab, "otter")
  tab.click("Keep it")
  expect headings(tab)[0] == "Garage" and stored_text(tab) == saved

  for (passcode, people) in [("otter", "2 people"), ("mink", "1 person")] {
    bring_back(tab, passcode)
    tab.click("Replace it")
    expect headings(tab) == ["Corner shop", "5 topics, sorted by {people}"]
  }
}

test "of two studies with one passcode, the later comes back first" {
  set_time_limit(120s)
  tab = lose_twice("otter")
  for people in ["1 person", "2 people"] {
    bring_back(tab, "otter")
    tab.click("Replace it")
    expect headings(tab) == ["Corner shop", "5 topics, sorted by {people}"]
  }
}

test "a study outlasts Open, and comes back without the other's menus to undo" {
  tab = open_room(after_loss())
  choose_file(tab, json.encode(shop()))
  press_all(tab, ["Replace it", "Menus", "Remove menu 1"])
  expect not tab.is_visible(role(:button, offer)) and is_offered(tab)
  bring_back(tab, "otter")
  tab.click("Replace it")
  expect tab.value("Name of menu 1") == "Larder" and tab.is_disabled("Undo")
}

test "a study replaces the example with no question, even if that can't be saved" {
  var room = after_loss()
  room.change_study(study => study = example.example_study())
  tab = open_room(room)
  tab.set_storage_full(true)
  bring_back(tab, "otter")
  expect download(tab, "Download the study") == json.encode(larder_shop())
  tab.reload()
  expect is_offered(tab)
}

test "two tabs that bring back a study at once don't replace it with the next" {
  var room = after_loss()
  room.change_study(study => study = shop())
  room.lock("otter")
  expect room.put_study_away()
  (tab, other) = (open_room(room), open_tab("/"))
  for each_tab in [tab, other] { bring_back(each_tab, "otter") }
  tab.click("Replace it")
  expect not other.is_visible("Replace it") and is_offered(other)
  expect headings(other) == ["Corner shop", "5 topics, sorted by 4 people"]
}
