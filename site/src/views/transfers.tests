import csv
import test_tabs { css, open_tab, role }
import unicode
import ../brief { Brief }
import ../samples { sort_of }
import ../study { Study }
import ./visits { choose_file, download, headings, market, open_menus, open_study, press_all, shop }

with test_tabs

test "a downloaded study opens in another browser" {
  saved = download(open_study(shop()), "Download the study")
  other = open_tab("/", browser: "laptop")
  choose_file(other, saved)
  expect headings(other) == ["Corner shop", "5 topics, sorted by 4 people"]
  choose_file(other, saved)
  expect other.is_visible("Replace “Corner shop”?")
}

test "a damaged file is refused, and changes nothing" {
  good = json.encode(shop())
  tab = open_tab("/")
  choose_file(tab, each("", good.replace(`,"Eggcups"`, ""), good.replace("[0,1,4]", "[0,1,1]")))
  expect tab.is_visible("That file isn't a study from this page, or it's damaged.")
  expect tab.texts(css("h1")) == ["Harbor Zoo website"]
}

test "a file is refused if a topic is blank, or repeats another" {
  tab = open_tab("/")
  choose_file(tab, json.encode(shop()).replace("Beans", each("Apples", " APPLES", "", "  ")))
  expect tab.is_visible("That file isn't a study from this page, or it's damaged.")
  expect tab.texts(css("h1")) == ["Harbor Zoo website"]
}

test "the CSV has a row of counts for each pair" {
  rows = csv.rows(download(open_study(shop()), "Download the pairs as CSV"), ',')
  expect rows.size == 11
  expect rows[1] == ["Apples", "Beans", "3", "4"] and rows[10] == ["Drills", "Eggcups", "1", "3"]
}

test "the downloads are named after the study, and the CSV starts with a byte order mark" {
  tab = open_study(market())
  _ = download(tab, "Download the study")
  expect download(tab, "Download the pairs as CSV").lines()[..2]
    == ["First topic,Second topic,Put together,Placed both", "Apples,Beans,5,5"]

  // Reading a file as text drops the mark, so this looks at the bytes.
  expect tab.downloads()[1].body[..4] == "\u{feff}F".bytes
  expect tab.downloads().map(file => file.name) == ["Market.json", "Market pairs.csv"]
}

test "the menus are copied as they're shown, with every topic" {
  tab = open_menus(shop())
  tab.type("Name of menu 2", " ")
  tab.click("Copy as text")
  expect tab.copied()
    == "Food\n- Apples\n- Beans\n\nMenu 2\n- Chisels\n- Drills\n\nNo home\n- Eggcups\n"
}

test "what's saved, downloaded or copied gains no characters for being in Arabic" {
  (apples, beans, fish, name) = ("تفاح", "فول", "سمك", "علي")
  var study = Study(Brief { title: "سوق", topics: [apples, beans, fish] })
  for columns in ["طعام:ab B:c", "طعام:ab B:c", "A:a B:bc"] {
    study.add_sort(sort_of(3, columns, participant: name))
  }

  tab = open_study(study)
  expect download(tab, "Download the study") == json.encode(study)
  expect download(tab, "Download the pairs as CSV").lines()[1..]
    == ["{apples},{beans},2,3", "{apples},{fish},0,3", "{beans},{fish},1,3"]
  press_all(tab, ["Menus", "Copy as text"])
  expect tab.copied() == "طعام\n- {apples}\n- {beans}\n\nNo home\n- {fish}\n"

  press_all(tab, ["What people called menu 1", "A 1 person"])
  tab.click("What people called menu 1")
  tab.click(css("[role=menuitem]:first-child"))
  expect tab.value("Name of menu 1") == "طعام"

  // Nor does text that's selected on the page.
  for screen in ["Groups", "Pairs", "Menus", "People"] {
    tab.click(role(:tab, screen))
    for char in tab.texts(css("main"))[0].chars { expect not unicode.is_default_ignorable(char) }
  }
}
