// Choosing the proposal by Best fit, a number of menus or a cut.
import test_tabs { BrowserTab, css, open_tab, role }
import ../brief { Brief }
import ../samples { sort_of }
import ../study { Study }
import ./visits {
  cards_in, choose_file, choose_number, chosen, download, findings, hand_over, in_twos,
  lose_passcode, make_columns, market, open_menus, open_study, press_all, remove_sort, start,
  stored_room, unlock,
}

with test_tabs

const food = "Food: Apples · Beans · Cod · Duck"
const greens = "Greens: Apples · Beans"
const meat = "Meat: Cod · Duck"
const tools = "Tools: Nails · Saws"

fn notice(tab: BrowserTab) -> Text { tab.texts(css(".chooser .notice")).join("") }

fn offers(tab: BrowserTab) -> List<Text> {
  tab.click("A number of menus")
  texts = tab.texts(role(:option))
  tab.press("escape")
  texts
}

test "a new study proposes the best fit, until the slider is moved" {
  tab = open_study(market())
  expect findings(tab) == [food, tools, "61%"]
  expect tab.texts(css(".doubt :is(h3, .badge)")) == ["Stamps", "No home"]
  expect tab.attribute(css("line.cut"), "x1") == "50"
  expect tab.is_visible("The line marks the last join that was made, at 50% agreement.")

  tab.click(role(:tab, "Menus"))
  expect tab.texts(css(".fit b")) == ["100%", "78%", "43%", "50%", "33%"]
  expect tab.texts(css(".figure strong")) == ["61%"]

  tab.click(role(:tab, "Groups"))
  tab.type("Cut", "25")
  expect findings(tab) == [food, "{tools} · Stamps", "58%"]
  expect tab.attribute(css("line.cut"), "x1") == "75" and tab.count(css(".last-join")) == 0
}

test "Best fit follows the sorts" {
  tab = open_study(market())
  remove_sort(tab, "P1")
  expect findings(tab) == [greens, "{meat} · Stamps", tools, "68%"]
}

test "Groups and Menus each offer all three ways" {
  tab = open_study(market())
  tab.click(role(:tab, each("Groups", "Menus")))
  expect chosen(tab) == ["Best fit"]
    and offers(tab) == [
      "1 menu · 29% match · 0 with no home",
      "2 menus · 61% match · 1 with no home Best fit",
      "3 menus · 54% match · 1 with no home",
    ]

  shown = tab.texts(css(".figure strong"))
  tab.type("Cut", "25")
  expect chosen(tab) == ["A cut at 25%"] and tab.texts(css(".figure strong")) == ["58%"]
  choose_number(tab, 3)
  expect chosen(tab) == ["3 menus"] and tab.texts(css(".figure strong")) == ["54%"]
  tab.click("Best fit")
  expect chosen(tab) == ["Best fit"] and tab.texts(css(".figure strong")) == shown
  tab.click("A cut at 25%")
  expect tab.texts(css(".figure strong")) == ["58%"]
}

test "the two sliders are one cut, which runs from 100% on the left to 5% on the right" {
  set_time_limit(120s)
  tab = open_menus(market())
  tab.press_in("Cut", "end")
  expect tab.screen().contains("These are the groups at 100% agreement.")
  expect findings(tab) == [greens, tools, "40%"] and tab.value("Cut") == "100"
  tab.press_in("Cut", "right")
  expect tab.value("Cut") == "95"
  tab.press_in("Cut", "home")
  expect findings(tab) == ["{food} · Nails · Saws · Stamps", "29%"] and tab.value("Cut") == "5"
  tab.click(role(:tab, "Menus"))
  expect tab.value("Cut") == "5"
  tab.press_in("Cut", "left")
  expect tab.value("Cut") == "10" and chosen(tab) == ["A cut at 10%"]
}

test "Pairs and People follow the choice" {
  tab = open_study(market())
  choose_number(tab, 3)
  tab.click(role(:tab, "Pairs"))
  expect tab.texts(css(".name.tone-2")) == ["Cod", "Duck"]
  tab.click(role(:tab, "People"))
  expect tab.texts(css("article h3"))[2] == "P3 · 100% match"
}

test "a number that the sorts stop giving is kept until they give it again" {
  set_time_limit(120s)
  tab = open_study(market())
  choose_number(tab, 3)
  expect findings(tab) == [greens, meat, tools, "54%"] and notice(tab) == ""
  remove_sort(tab, "P5")
  expect findings(tab) == [food, tools, "68%"] and chosen(tab) == ["3 menus"]
  expect notice(tab) == "These sorts don't give 3 menus, so the proposal has the nearest number, 2."

  hand_over(tab)
  start(tab, "P5")
  make_columns(tab, ["Greens: Apples Beans", "Meat: Cod Duck Stamps", "Tools: Nails Saws"])
  tab.click("Finish")
  unlock(tab)
  expect findings(tab) == [greens, meat, tools, "54%"] and notice(tab) == ""
}

test "no number is offered that would join what nobody put together" {
  tab = open_study(market())
  choose_number(tab, 1)
  expect findings(tab) == ["{food} · Nails · Saws · Stamps", "29%"]
  for name in ["P4", "P5"] { remove_sort(tab, name) }
  expect findings(tab) == [food, tools, "74%"] and tab.texts(css(".doubt h3")) == ["Stamps"]
  expect offers(tab).map(offer => offer.first_bytes(7)) == ["2 menus", "3 menus"]
  expect notice(tab) == "These sorts don't give 1 menu, so the proposal has the nearest number, 2."
  tab.click("Best fit")
  expect findings(tab) == [food, tools, "74%"]
}

test "of two joins with the same agreement, only the one that was made is colored" {
  var study = Study(Brief { title: "Tie", topics: ["A", "B", "C", "D"] })
  for columns in ["ab cd", "ab c d", "a b cd"] { study.add_sort(sort_of(4, columns)) }
  study.add_sort(sort_of(4, "ac b d"))
  tab = open_study(study)
  choose_number(tab, 1)
  expect findings(tab)[0] == "ab: A · B" and tab.attribute(css("line.cut"), "x1") == "50"
  expect tab.count(css(".branch.tone-1")) == 1 and tab.count(css(".branch.tone-0")) == 2
}

test "with no pair together there are no menus, and no number is offered" {
  var study = Study(Brief { title: "Apart", topics: ["A", "B", "C"] })
  study.add_sort(sort_of(3, "a b c"))
  study.choose(each(:best_fit, :menu_count(2)))
  tab = open_study(study)
  expect findings(tab) == ["–"] and tab.texts(css(".doubt .badge")) == List.filled(3, "No home")
  expect tab.is_disabled("A number of menus") and tab.count(css("line.cut")) == 0
  expect notice(tab)
    == if study.choice == :best_fit {
      ""
    } else {
      "These sorts don't give 2 menus, or any other number."
    }
}

test "one person's thirteen columns are the best fit, and the only number" {
  tab = open_study(in_twos(26))
  expect tab.count(css(".group")) == 13 and tab.texts(css(".figure strong")) == ["100%"]
  expect offers(tab) == ["13 menus · 100% match · 0 with no home Best fit"]
}

test "choosing leaves the designer's menus alone, and isn't a step to undo" {
  tab = open_menus(market())
  tab.type("Name of menu 1", "Larder")
  choose_number(tab, 1)
  expect tab.value("Name of menu 1") == "Larder" and cards_in(tab, 2) == ["Nails", "Saws"]
  tab.click("Undo")
  expect cards_in(tab, 1).size == 7 and tab.is_disabled("Undo")
}

test "the choice outlasts a reload, a download and being put away" {
  set_time_limit(120s)
  tab = open_study(market())
  choose_number(tab, 3)
  tab.reload()
  expect chosen(tab) == ["3 menus"]

  other = open_tab("/", browser: "laptop")
  choose_file(other, download(tab, "Download the study"))
  expect chosen(other) == ["3 menus"] and findings(other) == [greens, meat, tools, "54%"]

  hand_over(tab)
  lose_passcode(tab)
  expect stored_room(tab).screen() is :desk(fresh) and fresh.choice == :best_fit
  tab.click("Bring back a locked study")
  tab.type("Passcode", "otter")
  press_all(tab, ["Bring it back", "Replace it"])
  expect chosen(tab) == ["3 menus"] and findings(tab) == [greens, meat, tools, "54%"]
}

test "a new title keeps the choice, and new topics go back to Best fit" {
  var study = market()
  study.choose(:menu_count(3))
  study.revise(Brief { ..study.brief, title: "Bazaar" })
  expect study.choice == :menu_count(3)
  study.revise(Brief { title: "Bazaar", topics: ["A", "B", "C"] })
  expect study.choice == :best_fit
}
