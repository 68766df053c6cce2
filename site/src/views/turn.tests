import test_tabs { BrowserTab, css, open_tab, role, wait }
import ../calendar { Calendar }
import ../sorting { aside, deck }
import ../study { Study }
import ./visits {
  cards_in, carry_on, drag_card, hand_over, make_columns, open_study, shop, start, stored_text,
  unlock,
}

with test_tabs

fn open_turn() -> BrowserTab {
  tab = open_study(Study(shop().brief))
  hand_over(tab)
  start(tab, "Ines")
  tab
}

test "a sort is dragged into shape, hidden from the next person, and counted" {
  set_time_limit(120s)
  tab = open_turn()
  drag_card(tab, "Apples", 2)
  expect tab.is_focused("Name of column 1")
  tab.type("Name of column 1", "Larder")
  drag_card(tab, "Beans", 2)
  drag_card(tab, "Chisels", 3)
  drag_card(tab, "Drills", 3)
  tab.type("Name of column 2", "Shed")
  drag_card(tab, "Eggcups", aside)
  expect tab.is_visible("5 of 5 sorted") and tab.screen().contains("Larder")
  tab.click("Finish")

  expect not tab.screen().contains("Larder") and tab.value("Your name or initials") == ""
  start(tab, "Jo")
  expect tab.count(css(".column")) == 0 and tab.texts(css(".count")) == ["5", "0"]
  tab.click("Quit")
  tab.click("Discard")

  unlock(tab)
  expect tab.texts(css(".summary")) == ["5 topics, sorted by 1 person"]
  expect tab.texts(css(".group h3")) == ["Larder", "Shed"]
  expect tab.texts(css(".doubt h3")) == ["Eggcups"]
}

test "each participant's deck is shuffled afresh" {
  tab = open_tab("/")
  hand_over(tab)
  start(tab, "Ines")
  first = tab.texts(css(".topic"))
  tab.click("Quit")
  tab.click("Discard")
  start(tab, "Jo")
  expect first != first.sorted() and first != tab.texts(css(".topic"))
  expect first.sorted() == cards_in(tab, deck)
}

test "finishing too soon says what's missing" {
  set_time_limit(120s)
  tab = open_turn()
  tab.click("Finish")
  expect tab.has_text(role(:alert), "at least one card")
  drag_card(tab, "Apples", 2)
  tab.click("Finish")
  expect tab.has_text(role(:alert), "a name") and tab.is_focused("Name of column 1")
  tab.type("Name of column 1", "Larder")
  tab.click("Finish")
  expect tab.is_visible("Finish with 4 cards unsorted?")
  tab.click("Keep sorting")
  expect cards_in(tab, 2) == ["Apples"]
}

test "removing a column returns its cards, and leaves the next one as it was" {
  set_time_limit(120s)
  tab = open_turn()
  drag_card(tab, "Apples", 2)
  drag_card(tab, "Drills", 3)
  tab.type("Name of column 2", "Shed")
  tab.double_click("Remove column 1")
  expect tab.value("Name of column 1") == "Shed" and cards_in(tab, 2) == ["Drills"]
  expect cards_in(tab, deck) == ["Apples", "Beans", "Chisels", "Eggcups"]
}

test "a drag that's called off moves nothing" {
  set_time_limit(120s)
  tab = open_turn()
  tab.hover(css(".topic", text: "Apples"))
  tab.pointer_down()
  tab.point_at(css(".pile-2"), 60.0, 30.0)
  tab.press("escape")
  tab.pointer_up()
  wait(500ms)
  expect cards_in(tab, deck).size == 5 and tab.count(css(".column")) == 0
}

test "a turn that's finished in two tabs at once counts once" {
  set_time_limit(120s)
  tab = open_turn()
  other = open_tab("/")
  drag_card(tab, "Apples", 2)
  tab.type("Name of column 1", "Larder")
  carry_on(other)
  for each_tab in [tab, other] { each_tab.click("Finish") }
  tab.click("Set aside and finish")
  expect not other.is_visible("Set aside and finish")
  unlock(other)
  expect tab.texts(css(".summary")) == ["5 topics, sorted by 1 person"]
}

test "a turn that's left alone is covered, and can be carried on or discarded" {
  tab = open_turn()
  tab.click("New column")
  wait(2m)
  tab.type("Name of column 1", "Larder")
  wait(2m)
  expect tab.screen().contains("Larder")
  wait(1m)
  expect not tab.screen().contains("Larder")
  carry_on(tab)
  expect tab.value("Name of column 1") == "Larder"

  tab.reload()
  expect not tab.screen().contains("Larder")
  tab.click("I'm someone else")
  tab.click("Discard")
  expect tab.is_visible("Start sorting")
}

test "the cover hides how far someone had got, and can't finish for them" {
  set_time_limit(120s)
  tab = open_turn()
  make_columns(tab, ["Larder: Apples"])
  tab.click("Finish")
  expect tab.is_visible("Finish with 4 cards unsorted?")
  wait(3m)
  expect tab.is_visible("Still there, Ines?")
    and not tab.is_visible("Finish with 4 cards unsorted?")
}

// A sleeping device's timers stand still, so to the page it's only the date that jumps.
type FakeCalendar { jump: Duration = 0s }

FakeCalendar is Calendar {
  fn now(self) -> Moment { Clock.now() + @jump }
}

test "a turn is covered if the device was asleep during the pause" with Calendar = FakeCalendar {} {
  tab = open_turn()
  is_hidden = each(true, false)
  if is_hidden { tab.hide() }
  Calendar.jump = 1h
  if is_hidden { tab.show() } else { wait(1s) }
  expect tab.is_visible("Still there, Ines?")
}

test "three minutes cover a turn, by the date or by the time awake"
    with Calendar = FakeCalendar {} {
  set_time_limit(120s)
  jump = each(-60, -1, 0, 1, 2, 3, 60)
  tab = open_turn()
  tab.set_frame_rate(1)
  Calendar.jump = 1m * jump
  for awake in 0..=3 {
    wait(2s)  // The fake's date only moves when a wait ends, so the page needs a moment to see it.
    expect tab.is_visible("Still there, Ines?") == (awake + max(jump, 0) >= 3)
    wait(1m)
  }
}

test "a click on the heading starts the three minutes again" {
  tab = open_turn()
  tab.set_frame_rate(1)
  wait(2m)
  tab.click(css("h1"))
  wait(2m)
  expect not tab.is_visible("Still there, Ines?")
  wait(61s)
  expect tab.is_visible("Still there, Ines?")
}

type Activity = key | key_in_dialog | tap | drag | wheel | tray_scroll | hover

test "so does any key, tap, drag or scroll, but not a mouse that only moves" {
  set_time_limit(120s)
  activity = Activity.all[each(0..Activity.all.size)]
  tab = open_turn()
  tab.set_frame_rate(1)
  if activity == :key_in_dialog { tab.click("Quit") }
  if activity == :drag {
    tab.hover(css(".topic", text: "Apples"))
    tab.pointer_down()
  }

  wait(10s)
  match activity {
    :key | :key_in_dialog => tab.press("a")
    :tap => tab.tap(css("h1"))
    :drag | :hover => tab.point_at(css("h1"), 5.0, 5.0)
    :wheel => tab.scroll_by(css("h1"), 0.0, 40.0)
    :tray_scroll => tab.fire_event(css(".pile-{deck}"), "scroll")
  }

  wait(175s)
  expect tab.is_visible("Still there, Ines?") == (activity == :hover)
  wait(10s)
  expect tab.is_visible("Still there, Ines?") and not tab.screen().contains("Apples")
}

test "a press as the device wakes covers the turn, and doesn't change it"
    with Calendar = FakeCalendar {} {
  tab = open_turn()
  tab.click("New column")
  saved = stored_text(tab)
  (control, key) = each(("Name of column 1", "a"), ("Remove column 1", "enter"), ("Quit", "left"))
  tab.focus(control)
  Calendar.jump = 1h
  tab.press(key)
  expect tab.is_visible("Still there, Ines?") and stored_text(tab) == saved
}

test "nor does typing that comes with no key" with Calendar = FakeCalendar {} {
  tab = open_turn()
  tab.click("New column")
  saved = stored_text(tab)
  Calendar.jump = 1h
  tab.paste("Name of column 1", "Larder")
  expect tab.is_visible("Still there, Ines?") and stored_text(tab) == saved
}

test "the browser is asked not to suggest the names that earlier people typed" {
  tab = open_turn()
  tab.click("New column")
  expect tab.attribute("Name of column 1", "autocomplete") == "off"
}
