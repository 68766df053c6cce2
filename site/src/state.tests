import json
import test_tabs { css, open_tab }
import ./views/visits {
  carry_on, hand_over, headings, open_room, open_study, press_all, shop, start, store_room,
  store_text, stored_text, thanks,
}

with test_tabs

fn locked_shop() -> Room {
  var locked = Room(shop())
  locked.lock("otter")
  locked
}

// The participant has put every card in one column, and only has to press Finish.
fn almost_finished(participant: Str = "Ines") -> Room {
  var locked = locked_shop()
  expect locked.begin_turn(participant, 1)
  locked.change_turn(:add_column)
  locked.change_turn(:rename(2, "Larder"))
  for card in 0..5 { locked.change_turn(:move(card, 2, 0)) }
  locked
}

test "a lock that can't be saved welcomes nobody, and can be tried again" {
  tab = open_study(shop())
  tab.set_storage_full(true)
  always(() => not tab.is_visible("Start sorting"), () => hand_over(tab))
  expect tab.screen().contains("The results aren't locked")

  tab.set_storage_full(false)
  tab.click("Lock and hand over")
  tab.reload()
  expect tab.is_visible("Start sorting")
}

test "a lock that was refused isn't saved along with a later change" {
  tab = open_study(shop())
  tab.set_storage_full(true)
  hand_over(tab)
  tab.click("Cancel")
  tab.set_storage_full(false)
  tab.type("Cut", "30")
  tab.reload()
  expect tab.value("Cut") == "30"
}

test "a turn that can't be saved doesn't start, but the designer can still get in" {
  tab = open_room(locked_shop())
  tab.set_storage_full(true)
  start(tab, "Ines")
  expect tab.screen().contains("Your turn can't start") and tab.count(css(".topic")) == 0

  visits.unlock(tab)
  expect tab.texts(css(".summary")) == ["5 topics, sorted by 4 people"]
  tab.reload()
  expect tab.is_visible("Start sorting")
}

test "a sort that can't be saved stays on the table, and counts once when it can be" {
  tab = open_room(almost_finished())
  carry_on(tab)
  tab.set_storage_full(true)
  tab.type("Name of column 1", "Pantry")
  tab.click("Finish")
  expect tab.screen().contains("Your sort isn't in yet") and not tab.is_visible(thanks)
  expect tab.value("Name of column 1") == "Pantry"

  tab.set_storage_full(false)
  tab.click("Finish")
  expect tab.is_visible(thanks)
  tab.reload()
  visits.unlock(tab)
  tab.click("People")
  expect tab.count(css("article")) == 5 and tab.texts(css("article:last-child dt")) == ["Pantry"]
}

test "a sort that would come back after a reload isn't shown as discarded" {
  tab = open_room(almost_finished())
  tab.set_storage_full(true)
  tab.click("I'm someone else")
  tab.click("Discard")
  expect tab.screen().contains("The sort wasn't discarded") and tab.is_visible("Still there, Ines?")

  tab.set_storage_full(false)
  tab.click("I'm someone else")
  tab.click("Discard")
  tab.reload()
  expect tab.is_visible("Start sorting")
}

test "a tab that has an unsaved change still follows a handover in another" {
  tab = open_study(shop())
  tab.set_storage_full(true)
  tab.type("Cut", "30")
  tab.set_storage_full(false)
  is_asleep = each(false, true)
  if is_asleep { tab.hide() }
  store_room(tab, locked_shop(), is_heard: not is_asleep)
  if is_asleep { tab.show() }
  expect tab.is_visible("Start sorting")
}

test "an unsaved change lasts until another tab saves, and never replaces that" {
  tab = open_study(shop())
  tab.set_storage_full(true)
  tab.type("Cut", "30")
  tab.hide()
  tab.show()
  expect tab.value("Cut") == "30"

  tab.set_storage_full(false)
  store_room(tab, locked_shop(), is_heard: false)
  tab.type("Cut", "40")
  tab.reload()
  expect tab.is_visible("Start sorting")
}

test "starting in a tab that missed someone else's turn doesn't uncover it" {
  tab = open_room(locked_shop())
  store_room(tab, almost_finished(), is_heard: false)
  start(tab, "Jo")
  expect tab.is_visible("Still there, Ines?")
}

test "a tab that slept from one turn into the next doesn't uncover it" {
  tab = open_room(almost_finished())
  carry_on(tab)
  tab.hide()
  store_room(tab, almost_finished(participant: "Jo"), is_heard: false)
  tab.show()
  expect tab.is_visible("Still there, Jo?")
}

test "a tab that still shows the example doesn't replace a real study unasked" {
  tab = open_tab("/")
  store_room(tab, Room(shop()), is_heard: false)
  press_all(tab, ["More", "Open the example"])
  expect tab.texts(css("h1")) == ["Corner shop"]
}

test "a tab that missed the handover can't change the locked study's choice or menus" {
  set_time_limit(120s)
  locked = json.encode(locked_shop())
  tab = open_study(shop())
  tab.click("Menus")
  (opener, target) = each(
    ("Menus", css("button", text: "A cut at 60%")),
    ("A number of menus", css("[role=option]:first-child")),
    ("Merge menu 1", css("[role=menuitem]:first-child")),
    ("What people called menu 2", css("[role=menuitem]:last-child")),
  )
  tab.click(opener)
  store_text(tab, locked, is_heard: false)
  tab.click(target)
  expect stored_text(tab) == locked and tab.is_visible("Start sorting")
}

// Each of these is a room, and presses of which the last changes or uncovers it.
fn ways_to_change() -> List<(Room, List<Text>)> {
  [
    (Room(example.example_study()), ["More", "Open the example"]),
    (Room(shop()), ["Menus", "Remove menu 1"]),
    (Room(shop()), ["People", "Remove Ada's sort", "Remove"]),
    (almost_finished(), ["I'm Ines, carry on", "Carry on", "Remove column 1"]),
    (almost_finished(), ["I'm Ines, carry on", "Carry on", "Finish"]),
    (almost_finished(), ["I'm Ines, carry on", "Carry on"]),
    (almost_finished(), ["I'm someone else", "Discard"]),
    (almost_finished(), ["I'm the designer", "Unlock", "Discard and unlock"]),
  ]
}

// What another tab saves as it finishes Ines's turn, is unlocked, or goes on to a second Ines.
fn later_rooms() -> List<Room> {
  var finished = almost_finished()
  expect finished.finish_turn()
  var unlocked = finished, namesake = finished
  expect unlocked.unlock("otter") and namesake.begin_turn("Ines", 2)
  namesake.change_turn(:start_column(0))
  namesake.change_turn(:rename(2, "Fruit"))
  [finished, unlocked, namesake]
}

test "a step only changes the room that was shown, and another tab's turn arrives covered" {
  set_time_limit(120s)
  (ways, rooms) = (ways_to_change(), later_rooms())
  (shown, presses) = ways[each(0..ways.size)]
  later = json.encode(rooms[each(0..rooms.size)])

  tab = open_room(shown)
  for index, label in presses {
    if index == presses.size - 1 { store_text(tab, later, is_heard: false) }
    if tab.is_visible("Passcode") { tab.type("Passcode", "otter") }
    tab.click(label)
  }

  expect stored_text(tab) == later
  expect headings(tab) == headings(open_tab("/"))
}

test "a saved study that can't be read is reported" {
  tab = open_tab("/")
  store_text(tab, "damaged")
  tab.reload()
  expect tab.is_visible("The study that was saved in this browser couldn't be read.")
}
