// What becomes of a study whose passcode is said to be lost.
import json
import test_tabs { BrowserTab }
import ./visits { between_turns, larder_shop, open_room, unlock }

with test_tabs

fn lose_passcode(tab: BrowserTab) {
  unlock(tab, passcode: "beaver")
  tab.click("I've lost it")
  tab.click("Erase the sorts")
}

test "saying that the passcode is lost doesn't destroy the study" {
  tab = open_room(between_turns())
  lose_passcode(tab)
  expect tab.stored(:unsent, "room") is some(saved)
    and saved.contains(json.encode(larder_shop().sorts))
}
