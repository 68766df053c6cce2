// The page asks before a step just when someone's work would be lost by it.
import json
import test_tabs { BrowserTab, css, open_tab, role }
import ./visits {
  choose_file, draft_study, edit_field, hand_over, open_study, press_all, shop, start,
  start_editing, store_room, store_text, stored_room, stored_text, title_field, topics_field,
}
import ../example
import ../room
import ../samples
import ../brief { Brief }
import ../study { Study }

with test_tabs

fn is_asking(tab: BrowserTab) -> Bool { tab.is_visible(css("[role=alertdialog]")) }

test "topics that nobody has sorted yet aren't replaced without a yes" {
  tab = open_study(Study(shop().brief))
  tab.click("More")
  tab.click("Open the example")
  tab.click("Keep it")
  expect tab.texts(css("h1")) == ["Corner shop"]
}

test "menus that were made from the example aren't replaced without a yes" {
  tab = open_tab("/")
  tab.click(role(:tab, "Menus"))
  tab.type("Name of menu 1", "Mine")
  press_all(tab, ["More", "Open the example"])
  expect tab.value("Name of menu 1") == "Mine"
}

test "a yes to replacing one study can't erase another" {
  tab = open_study(Study(shop().brief))
  press_all(tab, ["More", "Open the example"])
  expect tab.is_visible("Replace “Corner shop”?")

  other = open_tab("/")
  choose_file(other, json.encode(shop()).replace("Corner shop", "Market"))
  other.click("Replace it")
  expect tab.texts(css("h1")) == ["Market"] and not tab.is_visible("Replace “Corner shop”?")
}

type Work = nothing | title | menus | sort
type Replacement = open_example | open_file | new_study | new_topics

test "whatever was added to the example, and whatever replaces it" {
  set_time_limit(120s)
  work = Work.all[each(0..Work.all.size)]
  replacement = Replacement.all[each(0..Replacement.all.size)]

  var study = example.example_study()
  own_sort = samples.sort_of(study.brief.topics.size, "Mine:ab")
  match work {
    :nothing => {}
    :title => study.revise(Brief { ..study.brief, title: "Mine" })
    :menus => study.set_menus(own_sort.piles)
    :sort => study.add_sort(own_sort)
  }

  tab = open_study(study)
  match replacement {
    :open_example => press_all(tab, ["More", "Open the example"])
    :open_file => choose_file(tab, json.encode(shop()))
    :new_study => {
      draft_study(tab, "Shop", "A\nB\nC")
      tab.click("Create the study")
    }
    :new_topics => {
      edit_field(tab, topics_field, "A\nB\nC")
      tab.click("Save")
    }
  }

  is_kept = work == :title and replacement == :new_topics
  expect is_asking(tab) == (work != :nothing and not is_kept)
}

test "whichever field was typed in, and however the form is left" {
  set_time_limit(120s)
  tab = open_study(shop())
  if each(false, true) { tab.click("New study") } else { start_editing(tab) }

  typed_in: Str? = each(none, title_field, topics_field)
  if typed_in is some(field) { tab.type(field, "Mine") }

  if each(false, true) {
    tab.reload()
    expect tab.browser_messages().has("Leave site?") == (typed_in is not none)
  } else {
    tab.click("Cancel")
    expect is_asking(tab) == (typed_in is not none)
  }
}

test "whoever made a change that storage refused" {
  tab = open_study(shop())
  is_participant = each(false, true)
  if is_participant {
    hand_over(tab)
    start(tab, "Ines")
  } else {
    tab.click(role(:tab, "Menus"))
  }

  is_full = each(false, true)
  tab.set_storage_full(is_full)
  tab.click(if is_participant { "New column" } else { "New menu" })
  tab.reload()
  expect tab.browser_messages().has("Leave site?") == is_full
}

test "a form stays open if its save is dropped because the tab was behind" {
  tab = open_tab("/")
  (opening, accept) = each(
    (["New study"][..], "Create the study"),
    (["More", "Edit the title and topics"][..], "Save"),
  )
  press_all(tab, opening)
  tab.type(title_field, "Mine")
  tab.type(topics_field, "A\nB\nC")
  store_room(tab, room.Room(shop()), is_heard: false)
  tab.click(accept)
  expect tab.value(topics_field) == "A\nB\nC"
  tab.click(accept)
  expect is_asking(tab)
}

type Form = title | topics | new_study
type Meanwhile = nothing | fewer_sorts | own_menus | new_title | new_topics | new_order | example

// What another tab makes of the shop.
fn shop_after(meanwhile: Meanwhile) -> Study {
  var study = shop()
  match meanwhile {
    :nothing => {}
    :fewer_sorts => study.remove_sort(shop().sorts[0])
    :own_menus => study.set_menus(shop().sorts[0].piles)
    :new_title => study.revise(Brief { ..study.brief, title: "Theirs" })
    :new_topics => study.revise(Brief { ..study.brief, topics: ["X", "Y", "Z"] })
    :new_order => study.revise(Brief { ..study.brief, topics: study.brief.topics.reversed() })
    :example => study = example.example_study()
  }

  study
}

test "whatever a form would change, and whatever another tab did while it was open" {
  set_time_limit(120s)
  form = Form.all[each(0..Form.all.size)]
  theirs = shop_after(Meanwhile.all[each(0..Meanwhile.all.size)])

  tab = open_study(shop())
  (accept, expected) = match form {
    :title => {
      edit_field(tab, title_field, "Mine")
      ("Save", Brief { ..theirs.brief, title: "Mine" })
    }
    :topics => {
      edit_field(tab, topics_field, "A\nB\nC")
      ("Save", Brief { ..theirs.brief, topics: ["A", "B", "C"] })
    }
    :new_study => {
      draft_study(tab, "Mine", "A\nB\nC")
      ("Create the study", Brief { title: "Mine", topics: ["A", "B", "C"] })
    }
  }

  saved = json.encode(room.Room(theirs))
  store_text(tab, saved)
  typed = [title_field, topics_field].map(field => tab.value(field))
  tab.click(accept)

  is_another = theirs.brief != shop().brief
  erases_sorts = form != :title and not theirs.sorts.is_empty()
  expect is_asking(tab) == (is_another or erases_sorts)
  if is_asking(tab) {
    question = tab.texts(css("[role=alertdialog]"))[0].lower_ascii()
    if is_another { expect question.contains(theirs.brief.title.lower_ascii()) }
    if erases_sorts {
      expect question.contains("sorts") and question.contains("erase")
    }

    if form == :title { expect not question.contains("erase") }

    tab.press("escape")
    expect stored_text(tab) == saved
    expect [title_field, topics_field].map(field => tab.value(field)) == typed
    tab.click(accept)
    tab.click(css("[role=alertdialog] button:last-child"))
  }

  expect stored_room(tab).screen() is :desk(study)
    and study.brief == expected
    and study.sorts == if form == :title { theirs.sorts } else { [] }
}
