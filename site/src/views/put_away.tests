// What becomes of a study whose passcode is said to be lost.
import json
import test_tabs { BrowserTab, css }
import ../study { Study }
import ./visits {
  between_turns, download, hand_over, larder_shop, open_room, open_study, start, unlock,
}

with test_tabs

fn lose_passcode(tab: BrowserTab) {
  unlock(tab, passcode: "beaver")
  tab.click("I've lost it")
  tab.click("Put it away")
}

fn take_turn(tab: BrowserTab) {
  start(tab, "Jo")
  tab.click("New column")
  tab.type("Name of column 1", "Fruit")
  tab.press_in("Move Apples", "space")
  for key in ["right", "space"] { tab.press(key) }
  for label in ["Finish", "Set aside and finish"] { tab.click(label) }
}

fn headings(tab: BrowserTab) -> List<Text> { tab.texts(css("h1, .summary")) }

test "saying that the passcode is lost doesn't destroy the study" {
  tab = open_room(between_turns())
  lose_passcode(tab)
  expect tab.stored(:unsent, "room") is some(saved)
    and saved.contains(json.encode(larder_shop().sorts))
}

test "a lost passcode opens on the title and topics alone" {
  tab = open_room(between_turns())
  lose_passcode(tab)
  expect headings(tab) == ["Corner shop", "5 topics, sorted by 0 people"]
  for name in ["Food", "Tools", "Hardware", "Larder"] { expect not tab.screen().contains(name) }
  expect download(tab, "Download the study") == json.encode(Study(larder_shop().brief))
}

test "Undo doesn't show the menus of a study that's put away" {
  set_time_limit(120s)
  tab = open_study(larder_shop())
  for label in ["Menus", "Remove menu 2"] { tab.click(label) }
  hand_over(tab)
  lose_passcode(tab)
  hand_over(tab, passcode: "mink")
  take_turn(tab)
  unlock(tab, passcode: "mink")
  tab.click("Menus")
  expect tab.is_disabled("Undo")
}

test "a study that can't be put away stays locked" {
  tab = open_room(between_turns())
  tab.set_storage_full(true)
  always(() => not tab.is_visible("Collect sorts"), () => lose_passcode(tab))
  expect tab.screen().contains("That couldn't be saved, so the study wasn't put away")
  tab.type("Passcode", "otter")
  tab.click("Unlock")
  expect headings(tab) == ["Corner shop", "5 topics, sorted by 2 people"]
}
