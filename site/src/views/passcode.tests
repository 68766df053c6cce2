import json
import test_tabs { BrowserTab, css, open_tab, wait }
import ../room { Room }
import ./visits {
  between_turns, bring_back, carry_on, download, hand_over, headings, larder_shop, lose_passcode,
  make_columns, market, open_room, open_room_on_a_phone, open_study, press_all, reopen, secret_turn,
  shop, start, store_room, stored_text, unlock,
}

with test_tabs

test "handing over hides the results in every tab, until the passcode is given" {
  tab = open_study(shop())
  other = open_tab("/")
  hand_over(tab)
  tab.reload()
  expect not tab.screen().contains("Food") and not other.screen().contains("Food")
  unlock(tab)
  expect tab.screen().contains("Food") and other.screen().contains("Food")
}

// The dialog has just been given "Otter".
fn retry_with_spaces(tab: BrowserTab) {
  expect tab.is_visible("That isn't the passcode.")
  tab.type("Passcode", "otter  ")
  tab.press("enter")
  expect not tab.is_visible("Passcode")
}

test "wherever a passcode is asked for, its case counts and the spaces round it don't" {
  set_time_limit(120s)
  tab = open_study(market())
  hand_over(tab, passcode: " otter ")
  start(tab, "Ines")
  make_columns(tab, ["Fruit: Apples"])
  press_all(tab, ["Finish", "Set aside and finish"])

  reopen(tab, passcode: "Otter")
  retry_with_spaces(tab)
  expect tab.value("Name of column 1") == "Fruit"

  tab.reload()
  carry_on(tab, passcode: "Otter")
  retry_with_spaces(tab)
  tab.click("Finish")

  unlock(tab, passcode: "Otter")
  retry_with_spaces(tab)
  expect headings(tab) == ["Market", "7 topics, sorted by 6 people"]

  hand_over(tab, passcode: " otter ")
  lose_passcode(tab)
  bring_back(tab, "Otter")
  retry_with_spaces(tab)
  tab.click("Replace it")
  expect headings(tab) == ["Market", "7 topics, sorted by 6 people"]
}

test "a blank passcode doesn't lock anything" {
  tab = open_study(shop())
  tab.click("Collect sorts")
  tab.type("Choose a passcode", "  ")
  tab.press("enter")
  expect tab.is_disabled("Lock and hand over")
}

test "a wrong passcode is refused, and nothing is put away without a yes" {
  tab = open_study(shop())
  hand_over(tab)
  unlock(tab, passcode: "beaver")
  expect tab.is_visible("That isn't the passcode.")
  tab.click("I've lost it")
  tab.press("escape")
  tab.type("Passcode", "otter")
  tab.click("Unlock")
  expect tab.texts(css(".summary")) == ["5 topics, sorted by 4 people"]
}

test "a lost passcode opens the study with no sorts in it" {
  tab = open_study(shop())
  hand_over(tab)
  lose_passcode(tab)
  expect tab.texts(css(".summary")) == ["5 topics, sorted by 0 people"]
}

test "a tab that slept through the handover is locked when it's shown again" {
  tab = open_study(shop())
  var room = Room(shop())
  room.lock("otter")
  tab.hide()
  store_room(tab, room, is_heard: false)
  tab.show()
  expect tab.is_visible("Start sorting")
}

test "the designer can download the study when storage fails during a turn" {
  tab = open_room(secret_turn())
  carry_on(tab)
  tab.set_storage_full(true)
  unlock(tab)
  tab.click("Discard and unlock")
  expect tab.texts(css(".summary")) == ["5 topics, sorted by 2 people"]
  expect download(tab, "Download the study") == json.encode(larder_shop())
}

type Stage = welcome | sorting | changed | covered

test "the passcode reaches the results from every locked screen, whatever storage does" {
  set_time_limit(120s)
  stage = Stage.all[each(0..Stage.all.size)]
  tab = open_room(between_turns())
  if stage != :welcome { start(tab, "Ines") }
  if stage == :covered { tab.reload() }
  tab.set_storage_full(each(false, true))
  if stage == :changed { tab.click("New column") }

  unlock(tab)
  if stage != :welcome { tab.click("Discard and unlock") }
  expect download(tab, "Download the study") == json.encode(larder_shop())
}

test "during a turn, a wrong passcode or a no keeps the turn, its cover and the lock" {
  tab = open_room(secret_turn())
  if each(false, true) { carry_on(tab) }
  before = tab.screen()
  unlock(tab, passcode: "beaver")
  expect tab.is_visible("That isn't the passcode.") and not tab.is_visible("I've lost it")
  tab.type("Passcode", "otter")
  press_all(tab, ["Unlock", "Keep the turn"])
  expect tab.screen() == before and stored_text(tab) == json.encode(secret_turn())
}

test "the designer's question goes when the turn is covered" {
  tab = open_room(secret_turn())
  carry_on(tab)
  unlock(tab)
  expect tab.is_visible("Discard and unlock")
  wait(3m)
  expect tab.is_visible("Still there, Ines?") and not tab.is_visible("Discard and unlock")
}

test "a tab that missed the start of a turn asks before it's discarded" {
  tab = open_room(between_turns())
  store_room(tab, secret_turn(), is_heard: false)
  unlock(tab)
  tab.click("Keep the turn")
  expect tab.is_visible("Still there, Ines?")
}

fn dialog_titles(tab: BrowserTab) -> List<Text> { tab.texts(css("dialog h2")) }

test "on a phone, the passcode makes way for putting the study away, and a no goes back to it" {
  set_time_limit(120s)
  tab = open_room_on_a_phone(between_turns())
  unlock(tab, passcode: "beaver")
  always(
    () => tab.count(css("dialog")) <= 1,
    () => {
      tab.tap("I've lost it")
      expect dialog_titles(tab) == ["Put this study away?"]
      if each(false, true) { tab.tap("Cancel") } else { tab.press("escape") }
    },
  )
  expect dialog_titles(tab) == ["Back to the results"] and tab.is_focused("Passcode")
  expect tab.is_visible("I've lost it")

  tab.tap("Cancel")
  expect dialog_titles(tab).is_empty() and tab.is_focused("I'm the designer")
}

test "the other questions after a passcode are alone too, and a no goes back to the page" {
  set_time_limit(120s)
  var put_away = between_turns()
  expect put_away.put_study_away()
  (room, opener, title, no) = each(
    (secret_turn(), "I'm the designer", "Discard the unfinished turn?", "Keep the turn"),
    (put_away, "Bring back a locked study", "Replace “Corner shop”?", "Keep it"),
  )
  tab = open_room_on_a_phone(room)
  tab.tap(opener)
  tab.type("Passcode", "otter")
  always(() => tab.count(css("dialog")) <= 1, () => tab.press("enter"))
  expect dialog_titles(tab) == [title]
  tab.tap(no)
  expect dialog_titles(tab).is_empty()
}
