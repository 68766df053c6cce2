// Choosing the proposal by Best fit, a number of menus or a cut.
import test_tabs { css, open_tab, role }
import ./visits { choose_file, findings, market, open_study, remove_sort }

with test_tabs

const food = "Food: Apples · Beans · Cod · Duck"
const greens = "Greens: Apples · Beans"
const meat = "Meat: Cod · Duck"
const tools = "Tools: Nails · Saws"

test "a new study proposes the best fit, until the slider is moved" {
  tab = open_study(market())
  expect findings(tab) == [food, tools, "61%"]
  expect tab.texts(css(".doubt :is(h3, .badge)")) == ["Stamps", "No home"]
  expect tab.attribute(css("line.cut"), "x1") == "50"
  expect tab.is_visible("The line marks the last join that was made, at 50% agreement.")

  tab.click(role(:tab, "Menus"))
  expect tab.texts(css(".fit b")) == ["100%", "78%", "43%", "50%", "33%"]
  expect tab.texts(css(".figure strong")) == ["61%"]

  tab.click(role(:tab, "Groups"))
  tab.type("Cut", "25")
  expect findings(tab) == [food, "{tools} · Stamps", "58%"]
  expect tab.attribute(css("line.cut"), "x1") == "75" and tab.count(css(".last-join")) == 0
}

test "Best fit follows the sorts" {
  tab = open_study(market())
  remove_sort(tab, "P1")
  expect findings(tab) == [greens, "{meat} · Stamps", tools, "68%"]
}

// This is what the release before the choice downloaded.
const old_market = `{"brief":{"title":"Market",`
  + `"topics":["Apples","Beans","Cod","Duck","Nails","Saws","Stamps"]},"sorts":[`
  + `{"participant":"P1","piles":{"card_count":7,"all":[{"name":"","cards":[]},`
  + `{"name":"Food","cards":[0,1,2,3]},{"name":"Tools","cards":[4,5]},`
  + `{"name":"Post","cards":[6]}]}},`
  + `{"participant":"P2","piles":{"card_count":7,"all":[{"name":"","cards":[]},`
  + `{"name":"Food","cards":[0,1,2,3]},{"name":"Hardware","cards":[4,5,6]}]}},`
  + `{"participant":"P3","piles":{"card_count":7,"all":[{"name":"","cards":[6]},`
  + `{"name":"Greens","cards":[0,1]},{"name":"Meat","cards":[2,3]},`
  + `{"name":"Tools","cards":[4,5]}]}},`
  + `{"participant":"P4","piles":{"card_count":7,"all":[{"name":"","cards":[]},`
  + `{"name":"Groceries","cards":[0,1,2]},{"name":"Farm","cards":[3,6]},`
  + `{"name":"Tools","cards":[4,5]}]}},`
  + `{"participant":"P5","piles":{"card_count":7,"all":[{"name":"","cards":[]},`
  + `{"name":"Greens","cards":[0,1]},{"name":"Meat","cards":[2,3,6]},`
  + `{"name":"Tools","cards":[4,5]}]}}`
  + `],"cut":60}`

test "a study from before the choice opens on its cut, whether saved, downloaded or put away" {
  tab = open_tab("/")
  match each("saved", "downloaded", "put away") {
    "saved" => tab.store(:unsent, "room", `{"study":` + old_saved_market() + "}")
    "downloaded" => choose_file(tab, old_market)
    else => {
      locked = `{"study":` + old_saved_market() + `,"passcode":"otter"}`
      fresh = `{"brief":{"stet_version":3,"title":"Fresh","topics":["A","B","C"]}}`
      tab.store(:unsent, "room", `{"study":` + fresh + `,"put_away":[` + locked + "]}")
      tab.click("Bring back a locked study")
      tab.type("Passcode", "otter")
      for label in ["Bring it back", "Replace it"] { tab.click(label) }
    }
  }

  expect findings(tab) == [greens, meat, tools, "54%"]
  expect tab.attribute(css("line.cut"), "x1") == "40"
}

fn old_saved_market() -> Text { old_market.replace(`"title"`, `"stet_version":3,"title"`) }
