// What the page tests share: studies to open the page on, steps to take and ways to read it back.
import json
import test_tabs { BrowserTab, css, open_blank_tab, open_tab, role, wait }
import ../brief { Brief, most_topics }
import ../proposal { first_menu }
import ../room { Room }
import ../samples { letters, market_sorts, sort_of }
import ../sorting { Turn, first_turn_column }
import ../study { Study }

pub const title_field = "What are you organizing?"
pub const topics_field = "Topics, one on each line"
pub const thanks = "Thank you! Your sort is in. Please pass the device on."

// Its pairs, as together/placed:  ab 3/4  ac 1/4  ad 0/3  ae 1/3  bc 0/4
//                                 bd 0/3  be 1/3  cd 3/3  ce 1/3  de 1/3
pub fn shop() -> Study {
  topics: List<Text> = ["Apples", "Beans", "Chisels", "Drills", "Eggcups"]
  var study = Study(Brief { title: "Corner shop", topics })
  study.add_sort(sort_of(5, "Food:abe Tools:cd", participant: "Ada"))
  study.add_sort(sort_of(5, "Food:ab Hardware:cde", participant: "Bo"))
  study.add_sort(sort_of(5, "Greens:ab Tools:cd Kitchen:e", participant: "Cy"))
  study.add_sort(sort_of(5, "Orchard:ac Tins:b", participant: "Di"))
  study
}

// Its best stages have Food (Apples, Beans, Cod, Duck) and Tools (Nails, Saws) at 61%, and Greens,
// Meat and Tools at 54%. Stamps has no home in either.
pub fn market() -> Study {
  topics: List<Text> = ["Apples", "Beans", "Cod", "Duck", "Nails", "Saws", "Stamps"]
  var study = Study(Brief { title: "Market", topics })
  for sort in market_sorts() { study.add_sort(sort) }
  study
}

// One person has put each of these topics in a column with the next, and named those A, B and so
// on.
pub fn in_twos(topic_count: Size) -> Study {
  var study =
    Study(Brief { title: "Twos", topics: List.filled_by(topic_count, card => "Topic {card + 1}") })
  columns = List.filled_by(
    topic_count / 2,
    column => "{Char(u8('A' + column))}:{letters([2 * column, 2 * column + 1])}",
  )
  study.add_sort(sort_of(topic_count, columns.join(" ")))
  study
}

// People sort the cards into ten columns, and each misplaces a different few.
pub fn largest_study(people: Size = 50) -> Study {
  topics = List.filled_by(most_topics, number => "Topic {number}")
  var study = Study(Brief { title: "Large", topics })
  for person in 0..people {
    var turn = Turn("Person {person}", most_topics, person)
    for _ in 0..10 { turn.change(:add_column) }
    for card in 0..most_topics {
      column = (card + Int((card + person) % 11 == 0)) % 10
      turn.change(:move(card, first_turn_column + column, 0))
    }

    study.add_sort(turn.to_sort())
  }

  study
}

pub fn press_all(tab: BrowserTab, labels: [Str]) {
  for label in labels { tab.click(label) }
}

// The study's title, and how many topics and people it has.
pub fn headings(tab: BrowserTab) -> List<Text> { tab.texts(css("h1, .summary")) }

// The groups that are listed, and then their average match.
pub fn findings(tab: BrowserTab) -> List<Text> {
  tab.click(role(:tab, "Groups"))
  topics = tab.texts(css(".group .topics"))
  names = tab.texts(css(".group h3"))
  List.filled_by(names.size, index => "{names[index]}: {topics[index]}")
    + tab.texts(css(".figure strong"))
}

// The way of choosing the proposal that's marked as in use.
pub fn chosen(tab: BrowserTab) -> List<Text> {
  tab.texts(css(".chooser > :is([aria-pressed=true], .chosen)"))
}

pub fn choose_number(tab: BrowserTab, count: Int) {
  tab.click("A number of menus")
  tab.click(css("[role=option] b", text: count.with_noun("menu", "menus")))
}

pub fn remove_sort(tab: BrowserTab, participant: Str) {
  tab.click(role(:tab, "People"))
  press_all(tab, ["Remove {participant}'s sort", "Remove"])
}

// This doesn't come from the page's code, since a new key there would lose everyone's studies.
const room_key = "room"

// These two save as another tab would. A tab that's asleep doesn't hear of it.
pub fn store_room(tab: BrowserTab, room: Room, is_heard: Bool = true) {
  store_text(tab, json.encode(room), is_heard: is_heard)
}

pub fn store_text(tab: BrowserTab, text: Str, is_heard: Bool = true) {
  tab.store(:unsent, room_key, text, is_heard: is_heard)
}

pub fn stored_room(tab: BrowserTab) -> Room { json.decode<Room>(stored_text(tab)) }

pub fn stored_text(tab: BrowserTab) -> Text {
  tab.stored(:unsent, room_key) else panic("no room is saved")
}

pub fn open_study(study: Study) -> BrowserTab { open_room(Room(study)) }

pub fn open_menus(study: Study) -> BrowserTab {
  tab = open_study(study)
  tab.click(role(:tab, "Menus"))
  tab
}

pub fn open_room(room: Room) -> BrowserTab {
  tab = open_tab("/")
  store_room(tab, room)
  tab.reload()
  tab
}

pub fn open_room_on_a_phone(room: Room) -> BrowserTab {
  tab = open_blank_tab()
  tab.add_touch_screen()
  tab.resize(360, 740)
  tab.visit("/")
  store_room(tab, room)
  tab
}

// Fills in the New study form, and leaves it open.
pub fn draft_study(tab: BrowserTab, title: Str, topics: Str) {
  tab.click("New study")
  tab.type(title_field, title)
  tab.type(topics_field, topics)
}

pub fn start_editing(tab: BrowserTab) { press_all(tab, ["More", "Edit the title and topics"]) }

pub fn edit_field(tab: BrowserTab, field: Str, text: Str) {
  start_editing(tab)
  tab.type(field, text)
}

pub fn choose_file(tab: BrowserTab, text: Str) {
  tab.add_file("study.json", "application/json", text.bytes)
  tab.type(css("input[type=file]"), "study.json")
}

pub fn download(tab: BrowserTab, item: Str) -> Text {
  press_all(tab, ["More", item])
  tab.downloads().last()?.text() else panic("nothing was downloaded")
}

pub fn hand_over(tab: BrowserTab, passcode: Str = "otter") {
  tab.click("Collect sorts")
  tab.type("Choose a passcode", passcode)
  tab.click("Lock and hand over")
}

pub fn start(tab: BrowserTab, name: Str) {
  tab.type("Your name or initials", name)
  tab.click("Start sorting")
}

pub fn unlock(tab: BrowserTab, passcode: Str = "otter") {
  tab.click("I'm the designer")
  tab.type("Passcode", passcode)
  tab.click("Unlock")
}

pub fn carry_on(tab: BrowserTab, passcode: Str = "otter") {
  tab.click("I'm Ines, carry on")
  tab.type("Passcode", passcode)
  tab.click("Carry on")
}

pub fn reopen(tab: BrowserTab, passcode: Str = "otter") {
  tab.click("Reopen the last sort")
  tab.type("Passcode", passcode)
  tab.click("Reopen it")
}

pub fn lose_passcode(tab: BrowserTab) {
  unlock(tab, passcode: "beaver")
  press_all(tab, ["I've lost it", "Put it away"])
}

pub fn bring_back(tab: BrowserTab, passcode: Str) {
  tab.click("More")
  tab.click(role(:menuitem, "Bring back a locked study"))
  tab.type("Passcode", passcode)
  tab.click("Bring it back")
}

// Lifts a card, presses keys such as "right down", and drops it.
pub fn move_card(tab: BrowserTab, topic: Str, keys: Str) {
  tab.press_in("Move {topic}", "space")
  for key in keys.words() { tab.press(key) }
  tab.press("space")
}

// Deals from the deck into a turn's first columns, which are written as "Food: Apples Beans".
pub fn make_columns(tab: BrowserTab, columns: [Str]) {
  for index, column in columns {
    (name, some(topics)) = column.cut(':') else panic("a column has a name and its topics")
    tab.click("New column")
    tab.type("Name of column {index + 1}", name)
    for topic in topics.words() { move_card(tab, topic, "right ".repeat(index + 1)) }
  }
}

// Drags a card to the pile with this index, and lets it settle.
pub fn drag_card(tab: BrowserTab, topic: Str, pile: Int) {
  tab.drag(css(".topic", text: topic), css(".pile-{pile}"))
  wait(500ms)
}

pub fn cards_in(tab: BrowserTab, pile: Int) -> List<Text> {
  tab.texts(css(".pile-{pile} .topic")).sorted()
}

// Unlike `cards_in`, this keeps the pile's order.
pub fn topics_in(tab: BrowserTab, pile: Int) -> Text {
  tab.texts(css(".pile-{pile} .topic")).join(" ")
}

// Each of a board's columns, as "Food: Apples Beans". `noun` is what the board calls one.
pub fn columns_of(tab: BrowserTab, noun: Str, first_pile: Int) -> List<Text> {
  List.filled_by(
    tab.count(css(".column")),
    index => "{tab.value("Name of {noun} {index + 1}")}: {topics_in(tab, first_pile + index)}",
  )
}

pub fn menus_of(tab: BrowserTab) -> List<Text> { columns_of(tab, "menu", first_menu) }

// The shop after two people, with a cut and a menu's name that the designer chose.
pub fn larder_shop() -> Study {
  var study = Study(shop().brief)
  for sort in shop().sorts[..2] { study.add_sort(sort) }
  study.set_cut(75)
  study.set_menus(sort_of(5, "Larder:ab Tools:cd").piles)
  study
}

pub fn between_turns() -> Room {
  var room = Room(larder_shop())
  room.lock("otter")
  room
}

// Ines has put Apples in a column that's named "Secret".
pub fn secret_turn() -> Room {
  var room = between_turns()
  expect room.begin_turn("Ines", 1)
  room.change_turn(:start_column(0))
  room.change_turn(:rename(2, "Secret"))
  room
}
