// Participants never see an earlier person's sort. These tests don't look for particular words.
// They take the same steps after different pasts, and expect just the same screens.
import json
import test_tabs { BrowserTab, css, open_tab, role, wait }
import ../study { Study }
import ./visits {
  choose_file, choose_number, draft_study, hand_over, larder_shop, make_columns, open_menus,
  open_study, press_all, shop, start, thanks, unlock,
}

with test_tabs

// What's shown, and how many elements there are, including any that are hidden.
fn look_at(tab: BrowserTab) -> (Text, Text, Int) {
  (tab.title(), tab.screen(), tab.count(css("body *")))
}

// Visits each screen that a participant can reach. Each one's lines are sorted, since the deck is
// shuffled.
fn tour(tab: BrowserTab) -> List<(Text, List<Text>, Int)> {
  var seen: List<(Text, Text, Int)> = [look_at(tab)]
  unlock(tab, passcode: "beaver")
  seen.push(look_at(tab))
  tab.click("I've lost it")
  seen.push(look_at(tab))
  tab.press("escape")
  tab.click("Cancel")
  start(tab, "Jo")
  tab.click("New column")
  tab.click("Finish")
  seen.push(look_at(tab))
  wait(3m)
  tab.click("I'm Jo, carry on")
  seen.push(look_at(tab))
  tab.click("Cancel")
  tab.click("I'm someone else")
  seen.push(look_at(tab))
  tab.close()
  seen.map(
    ((title, screen, count)) => (title, screen.lines().map(line => "{line}").sorted(), count)
  )
}

fn tour_as_the_first() -> List<(Text, List<Text>, Int)> {
  tab = open_study(Study(shop().brief))
  hand_over(tab)
  tour(tab)
}

test "earlier sorts, and the designer's work on them, change nothing that a participant sees" {
  set_time_limit(120s)
  expected = tour_as_the_first()
  tab = open_study(shop())
  tab.type("Cut", "30")
  tab.click(role(:tab, "Pairs"))
  tab.click("Apples + Beans")
  tab.click(role(:tab, "Menus"))
  choose_number(tab, 2)
  tab.type("Name of menu 1", "Larder")
  press_all(tab, ["What people called menu 2", "Hardware 1 person"])
  tab.click("Remove menu 2")
  tab.click("Undo")
  hand_over(tab)
  if each(false, true) { tab.reload() }
  expect tour(tab) == expected
}

// Each screen from a lost passcode to a wrong try at bringing the study back.
fn tour_after_loss(study: Study) -> List<(Text, Text, Int)> {
  tab = open_study(study)
  hand_over(tab)
  unlock(tab, passcode: "beaver")
  var seen = List<(Text, Text, Int)>()
  for target in [
    "I've lost it",
    "Put it away",
    "More",
    role(:menuitem, "Bring back a locked study"),
  ] {
    tab.click(target)
    seen.push(look_at(tab))
  }

  tab.type("Passcode", "beaver")
  tab.press("enter")
  seen.push(look_at(tab))
  tab.close()
  seen
}

test "nor do they once the study is put away" {
  set_time_limit(120s)
  expect tour_after_loss(larder_shop()) == tour_after_loss(Study(shop().brief))
}

type Question = remove_sort | open_example | open_file | create_study | discard_topics

fn bring_up(tab: BrowserTab, question: Question) {
  match question {
    :remove_sort => press_all(tab, ["People", "Remove Ada's sort"])
    :open_example => press_all(tab, ["More", "Open the example"])
    :open_file => choose_file(tab, json.encode(shop()))
    :create_study | :discard_topics => {
      draft_study(tab, "Library", "A\nB\nC")
      tab.click(if question == :create_study { "Create the study" } else { "Cancel" })
    }
  }
}

test "nor does a question that the designer left open in another tab" {
  set_time_limit(120s)
  expected = tour_as_the_first()
  tab = open_study(shop())
  bring_up(tab, Question.all[each(0..Question.all.size)])
  expect tab.is_visible(css("[role=alertdialog]"))
  hand_over(open_tab("/"))
  expect tour(tab) == expected
}

test "nor does a list of scores or names that was left open in another tab" {
  set_time_limit(120s)
  expected = tour_as_the_first()
  tab = open_menus(shop())
  tab.click(each("A number of menus", "What people called menu 1", "Merge menu 1"))
  expect tab.count(css("[role=option], [role=menuitem]")) > 0
  hand_over(open_tab("/"))
  expect tour(tab) == expected
}

// After a finished turn, the three screens before Jo starts have one more button.
fn tour_as_the_second() -> List<(Text, List<Text>, Int)> {
  var seen = tour_as_the_first()
  for edit screen in seen[..3] {
    lines = screen.1.map(line => {
      if line.starts_with("[I'm the designer") {
        "{line.replace("I'm the designer", "Reopen the last sort")} {line}"
      } else {
        line
      }
    })

    screen = (screen.0, lines.sorted(), screen.2 + 1)
  }

  seen
}

test "nor does the turn just before, but for the offer to reopen it if it was finished" {
  set_time_limit(120s)
  is_finished = each(true, false)
  expected = if is_finished { tour_as_the_second() } else { tour_as_the_first() }
  tab = open_study(Study(shop().brief))
  hand_over(tab)
  start(tab, "Ines")
  make_columns(tab, ["Larder: Apples"])
  tab.click(if is_finished { "Finish" } else { "Quit" })
  tab.click(if is_finished { "Set aside and finish" } else { "Discard" })

  // The thanks stay for a moment.
  if tab.is_visible(thanks) { tab.click("Dismiss") }

  expect tour(tab) == expected
}
