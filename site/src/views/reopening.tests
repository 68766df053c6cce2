// Changing a sort after Finish.
import json
import test_tabs { BrowserTab, css, open_tab, role, wait }
import ../changes { Change }
import ../room { Room }
import ../samples { sort_of }
import ../sorting { aside, first_turn_column }
import ./visits {
  carry_on, columns_of, findings, hand_over, market, move_card, open_room, press_all, reopen, start,
  store_room, stored_room, stored_text, thanks, topics_in, unlock,
}

with test_tabs

const offer = "Reopen the last sort"

const first_sort: List<Text> = [
  "Fresh: Beans Apples",
  "Butcher: Cod",
  "DIY: Saws Nails Stamps",
  "Set aside: Duck",
]

const changed_sort: List<Text> = [
  "Fresh: Beans Apples",
  "Butcher: Cod Duck",
  "Tools: Saws Nails",
  "Set aside: Stamps",
]

// Ines has made her first sort, with Duck left in the deck, and only has to finish.
fn before_finish(take room: Room) -> Room {
  room.lock("otter")
  expect room.begin_turn("Ines", 1)
  columns: List<(Text, List<Size>)> = [("Fresh", [1, 0]), ("Butcher", [2]), ("DIY", [5, 4, 6])]
  for index, (name, cards) in columns {
    room.change_turn(:add_column)
    room.change_turn(:rename(2 + index, name))
    for position, card in cards { room.change_turn(:move(card, 2 + index, position)) }
  }

  room
}

fn after_finish() -> Room {
  var room = before_finish(Room(market()))
  expect room.finish_turn()
  room
}

fn finish_first_sort(room: Room) -> BrowserTab {
  tab = open_room(before_finish(room))
  carry_on(tab)
  press_all(tab, ["Finish", "Set aside and finish", "Dismiss"])
  tab
}

fn move_duck(tab: BrowserTab) { move_card(tab, "Duck", "right right right down") }

fn make_other_changes(tab: BrowserTab) {
  move_card(tab, "Stamps", "left left left left")
  tab.type("Name of column 3", "Tools")
}

fn make_changes(tab: BrowserTab) {
  move_duck(tab)
  make_other_changes(tab)
}

// Each column's name and its topics in order, and then those that are set aside.
fn table_of(tab: BrowserTab) -> List<Text> {
  columns_of(tab, "column", first_turn_column) + ["Set aside: {topics_in(tab, aside)}"]
}

// Best fit and its average, two pairs' counts, who sorted, and the last one's match.
fn results(tab: BrowserTab) -> List<Text> {
  var seen = findings(tab)
  tab.click(role(:tab, "Pairs"))
  rows = tab.texts(css("tbody tr"))
  for pair in ["Cod + Duck", "Nails + Stamps"] { seen += rows.filter(row => row.starts_with(pair)) }
  tab.click(role(:tab, "People"))
  seen.push(tab.texts(css("article h3")).map(heading => "{heading.cut(' ').0}").join(" "))
  seen + tab.texts(css("article:last-child h3"))
}

const first_results: List<Text> = [
  "Food: Apples · Beans · Cod · Duck",
  "Tools: Nails · Saws · Stamps",
  "59%",
  "Cod + Duck 4 5 80%",
  "Nails + Stamps 2 5 40%",
  "P1 P2 P3 P4 P5 Ines",
  "Ines · 67% match",
]

const changed_results: List<Text> = [
  "Greens: Apples · Beans",
  "Meat: Cod · Duck",
  "Tools: Nails · Saws",
  "62%",
  "Cod + Duck 5 6 83%",
  "Nails + Stamps 1 4 25%",
  "P1 P2 P3 P4 P5 Ines",
  "Ines · 100% match",
]

test "a sort comes back as it was left, and counts once if it's finished with no change" {
  set_time_limit(120s)
  tab = finish_first_sort(Room(market()))
  reopen(tab)
  expect tab.texts(css("h1")) == ["Which belong together, Ines?"]
  expect table_of(tab) == first_sort and tab.is_visible("7 of 7 sorted")
  tab.click("Finish")
  expect tab.is_visible(thanks)
  unlock(tab)
  expect results(tab) == first_results
}

test "the results follow a changed sort" {
  set_time_limit(120s)
  tab = finish_first_sort(Room(market()))
  reopen(tab)
  make_changes(tab)
  expect table_of(tab) == changed_sort
  tab.click("Finish")
  unlock(tab)
  expect results(tab) == changed_results
  press_all(tab, ["Menus", "What people called menu 3"])
  expect tab.texts(role(:menuitem)) == ["Tools 5 people", "Hardware 1 person"]
}

test "a sort can be reopened after a reload, and then again" {
  set_time_limit(120s)
  tab = finish_first_sort(Room(market()))
  tab.reload()
  reopen(tab)
  move_duck(tab)
  tab.click("Finish")
  reopen(tab)
  expect table_of(tab)[1] == "Butcher: Cod Duck"
  make_other_changes(tab)
  tab.click("Finish")
  unlock(tab)
  expect results(tab) == changed_results
}

test "the designer's menus and choice outlast a changed sort" {
  set_time_limit(120s)
  var study = market()
  study.choose(:menu_count(3))
  study.set_menus(sort_of(7, "Larder:abcd Shed:ef").piles)
  tab = finish_first_sort(Room(study))
  reopen(tab)
  make_changes(tab)
  tab.click("Finish")
  unlock(tab)
  tab.click(role(:tab, "Menus"))
  expect tab.texts(css(".chooser > .chosen")) == ["3 menus"]
  expect [1, 2].map(menu => tab.value("Name of menu {menu}")) == ["Larder", "Shed"]
  expect [0, 1, 2].map(pile => topics_in(tab, pile))
    == ["Stamps", "Apples Beans Cod Duck", "Nails Saws"]
  expect tab.texts(css(".figure strong, .fit:last-child b")) == ["58%", "43%"]
}

test "unlocking ends the offer, and a namesake who sorts alike changes only her own sort" {
  set_time_limit(120s)
  first = finish_first_sort(Room(market()))
  unlock(first)
  hand_over(first)
  expect first.is_visible("Start sorting") and not first.is_visible(offer)

  tab = finish_first_sort(stored_room(first))
  reopen(tab)
  make_changes(tab)
  tab.click("Finish")
  unlock(tab)
  tab.click(role(:tab, "People"))
  expect tab.count(css("article")) == 7
  expect tab.texts(css("article:nth-child(6) dt")) == ["Fresh", "Butcher", "DIY", "Set aside"]
  expect tab.texts(css("article:nth-child(7) dt")) == ["Fresh", "Butcher", "Tools", "Set aside"]
}

test "so does someone else's turn, even if it's discarded" {
  tab = open_room(after_finish())
  expect tab.is_visible(offer)
  start(tab, "Jo")
  press_all(tab, ["Quit", "Discard"])
  expect tab.is_visible("Start sorting") and not tab.is_visible(offer)
}

test "the next person can't reopen a sort without the passcode" {
  tab = open_room(after_finish())
  always(() => not tab.screen().contains("Butcher"), () => reopen(tab, passcode: "beaver"))
  expect tab.is_visible("That isn't the passcode.") and not tab.is_visible("I've lost it")
  expect stored_text(tab) == json.encode(after_finish())
  tab.type("Passcode", "otter")
  tab.press("enter")
  expect tab.screen().contains("Butcher")
}

test "a reopened turn is covered like any other, and still replaces its sort" {
  set_time_limit(120s)
  (tab, other) = (open_room(after_finish()), open_tab("/"))
  reopen(tab)
  make_changes(tab)
  expect other.is_visible("Still there, Ines?")
  if each(false, true) { tab.reload() } else { wait(3m) }
  expect tab.is_visible("Still there, Ines?") and not tab.screen().contains("Butcher")
  carry_on(tab)
  tab.click("Finish")
  unlock(other)
  expect results(other) == changed_results
}

test "a tab that missed the next person's turn doesn't reopen or uncover theirs" {
  var later = after_finish()
  expect later.begin_turn("Jo", 2)
  for change in [Change.start_column(0), :rename(2, "Secret")] { later.change_turn(change) }
  if each(false, true) { expect later.finish_turn() }

  tab = open_room(after_finish())
  store_room(tab, later, is_heard: false)
  always(() => not tab.screen().contains("Secret"), () => reopen(tab))
  expect stored_text(tab) == json.encode(later)
}

test "a reopening that can't be saved is taken back, and can be tried again" {
  tab = open_room(after_finish())
  tab.set_storage_full(true)
  always(() => tab.is_visible("Start sorting"), () => reopen(tab))
  expect tab.screen().contains("Your sort can't be reopened, but it still counts.")

  tab.set_storage_full(false)
  reopen(tab)
  expect table_of(tab) == first_sort
}

const stays = "finished sort will stay in the study."

fn question(tab: BrowserTab) -> Text { tab.texts(css("[role=alertdialog]")).join("") }

test "the finished sort stands if the changes are discarded, by her or by the designer" {
  set_time_limit(120s)
  tab = finish_first_sort(Room(market()))
  reopen(tab)
  make_changes(tab)
  tab.click("Quit")
  expect question(tab).contains(stays)
  tab.click("Discard")
  reopen(tab)
  expect table_of(tab) == first_sort

  make_changes(tab)
  unlock(tab)
  expect question(tab).contains(stays)
  tab.click("Discard and unlock")
  expect results(tab) == first_results
  hand_over(tab)
  expect not tab.is_visible(offer)
}

test "or by someone else, who finds the turn covered" {
  tab = open_room(after_finish())
  reopen(tab)
  tab.click("Remove column 1")
  tab.reload()
  tab.click("I'm someone else")
  expect question(tab).contains(stays)
  tab.click("Discard")
  expect tab.is_visible(offer) and stored_text(tab) == json.encode(after_finish())
}

test "the questions still say that the next person's own turn won't count" {
  tab = open_room(after_finish())
  start(tab, "Ines")
  if each(false, true) { tab.click("Quit") } else { unlock(tab) }
  expect question(tab).contains("won't count in the study.") and not question(tab).contains(stays)
}

test "a tab that missed the reopening tells the designer that the sort will stay" {
  var reopened = after_finish()
  expect reopened.reopen_sort("otter")
  tab = open_room(after_finish())
  store_room(tab, reopened, is_heard: false)
  unlock(tab)
  expect question(tab).contains(stays)
}

test "changes that can't be saved aren't in, and leave the finished sort" {
  set_time_limit(120s)
  tab = finish_first_sort(Room(market()))
  reopen(tab)
  make_changes(tab)
  tab.set_storage_full(true)
  always(() => not tab.is_visible(thanks), () => tab.click("Finish"))
  expect tab.screen().contains("Your changes aren't in yet") and table_of(tab) == changed_sort
  tab.click("Dismiss")
  unlock(tab)
  tab.click("Discard and unlock")
  expect results(tab) == first_results
}

test "a step that storage refused leaves the turn reopened, so its sort still counts once" {
  tab = open_room(after_finish())
  reopen(tab)
  tab.type("Name of column 3", "Tools")
  tab.set_storage_full(true)
  press_all(tab, ["Finish", "Quit", "Discard"])
  expect tab.screen().contains("The changes weren't discarded")

  tab.set_storage_full(false)
  tab.click("Finish")
  unlock(tab)
  tab.click(role(:tab, "People"))
  expect tab.count(css("article")) == 6 and tab.texts(css("article:last-child dt")).has("Tools")
}

test "a sort that's reopened and finished in two tabs at once counts once" {
  (tab, other) = (open_room(after_finish()), open_tab("/"))
  other.click(offer)
  reopen(tab)
  expect not other.is_visible("Reopen it")
  carry_on(other)

  // The first tab finishes, and the second hasn't heard when it does too.
  var finished = after_finish()
  expect finished.reopen_sort("otter")
  finished.change_turn(:rename(4, "Tools"))
  expect finished.finish_turn()
  store_room(other, finished, is_heard: false)
  other.click("Finish")
  expect other.is_visible(offer) and stored_text(other) == json.encode(finished)
}
