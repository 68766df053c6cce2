// What earlier releases saved or downloaded still opens. The oldest come first.
import json
import test_tabs { css, open_tab }
import ./room { Room }
import ./views/visits {
  carry_on, choose_file, chosen, findings, open_room, press_all, secret_turn, shop, store_text,
  unlock,
}

with test_tabs

test "a study that the first release saved keeps its sorts, and is numbered if its topics repeat" {
  (topics, menu) = each((`["A","B","C"]`, "A · B"), (`["A","A",""]`, "1. A · 2. A"))
  sort = `{"participant":"Ada","piles":{"card_count":3,"all":[{"cards":[2]},{"name":"X","cards":[0,1]}]}}`
  tab = open_tab("/")
  store_text(
    tab,
    `{"study":{"brief":{"title":"Old","topics":` + topics + `},"sorts":[` + sort + "]}}",
  )
  expect tab.texts(css(".group .topics")) == [menu]
  tab.type("Cut", "30")
  tab.reload()
  expect tab.texts(css(".group .topics")) == [menu]
}

test "so does one that the second saved, and it's numbered if two topics look the same" {
  (topic, menu) = each(("Beans", "Apples · Beans"), ("Ap\u{ad}ples", "1. Apples · 2. Ap\u{ad}ples"))
  saved = json.encode(Room(shop())).replace(`"stet_version":3`, `"stet_version":2`)
  tab = open_tab("/")
  store_text(tab, saved.replace("Beans", topic))
  tab.type("Cut", "50")
  tab.reload()
  expect tab.texts(css(".group .topics"))[0] == menu
}

test "a locked turn that was saved before studies could be put away carries on" {
  saved = `{"study":{"brief":{"stet_version":3,"title":"Old","topics":["A","B","C"]},`
    + `"sorts":[{"participant":"Ada","piles":{"card_count":3,"all":[{"name":"","cards":[2]},`
    + `{"name":"X","cards":[0,1]}]}}],"cut":75,"menus":null},"passcode":"otter",`
    + `"turn":{"participant":"Ines","piles":{"card_count":3,"all":[{"name":"","cards":[]},`
    + `{"name":"","cards":[2,1]},{"name":"Secret","cards":[0]}]}}}`
  tab = open_tab("/")
  store_text(tab, saved)
  tab.reload()
  carry_on(tab)
  expect tab.value("Name of column 1") == "Secret"
  press_all(tab, ["Finish", "Set aside and finish"])
  unlock(tab)
  expect tab.texts(css(".summary")) == ["3 topics, sorted by 2 people"] and tab.value("Cut") == "75"
}

// This is what the release before the choice downloaded.
const old_market = `{"brief":{"title":"Market",`
  + `"topics":["Apples","Beans","Cod","Duck","Nails","Saws","Stamps"]},"sorts":[`
  + `{"participant":"P1","piles":{"card_count":7,"all":[{"name":"","cards":[]},`
  + `{"name":"Food","cards":[0,1,2,3]},{"name":"Tools","cards":[4,5]},`
  + `{"name":"Post","cards":[6]}]}},`
  + `{"participant":"P2","piles":{"card_count":7,"all":[{"name":"","cards":[]},`
  + `{"name":"Food","cards":[0,1,2,3]},{"name":"Hardware","cards":[4,5,6]}]}},`
  + `{"participant":"P3","piles":{"card_count":7,"all":[{"name":"","cards":[6]},`
  + `{"name":"Greens","cards":[0,1]},{"name":"Meat","cards":[2,3]},`
  + `{"name":"Tools","cards":[4,5]}]}},`
  + `{"participant":"P4","piles":{"card_count":7,"all":[{"name":"","cards":[]},`
  + `{"name":"Groceries","cards":[0,1,2]},{"name":"Farm","cards":[3,6]},`
  + `{"name":"Tools","cards":[4,5]}]}},`
  + `{"participant":"P5","piles":{"card_count":7,"all":[{"name":"","cards":[]},`
  + `{"name":"Greens","cards":[0,1]},{"name":"Meat","cards":[2,3,6]},`
  + `{"name":"Tools","cards":[4,5]}]}}`
  + `],"cut":60}`

test "a study from before the choice opens on its cut, whether saved, downloaded or put away" {
  tab = open_tab("/")
  match each("saved", "downloaded", "put away") {
    "saved" => store_text(tab, `{"study":` + old_saved_market() + "}")
    "downloaded" => choose_file(tab, old_market)
    else => {
      locked = `{"study":` + old_saved_market() + `,"passcode":"otter"}`
      fresh = `{"brief":{"stet_version":3,"title":"Fresh","topics":["A","B","C"]}}`
      store_text(tab, `{"study":` + fresh + `,"put_away":[` + locked + "]}")
      tab.click("Bring back a locked study")
      tab.type("Passcode", "otter")
      press_all(tab, ["Bring it back", "Replace it"])
    }
  }

  expect findings(tab)
    == ["Greens: Apples · Beans", "Meat: Cod · Duck", "Tools: Nails · Saws", "54%"]
  expect tab.attribute(css("line.cut"), "x1") == "40" and chosen(tab) == ["A cut at 60%"]
}

fn old_saved_market() -> Text { old_market.replace(`"title"`, `"stet_version":3,"title"`) }

test "a study that was locked before sorts could be reopened has none to reopen" {
  var finished = secret_turn()
  expect finished.finish_turn()
  offer = "Reopen the last sort"
  tab = open_room(finished)
  expect tab.is_visible(offer)
  store_text(tab, json.encode(finished).replace(`"is_last_sort_fresh":true,`, ""))
  tab.reload()
  expect tab.is_visible("Start sorting") and not tab.is_visible(offer)
}
