// The cover over an unfinished turn.
import test_tabs { css, wait }
import ./visits { cards_in, carry_on, open_room, press_all, secret_turn, store_room, unlock }

with test_tabs

test "saying that you're Ines doesn't uncover her turn" {
  tab = open_room(secret_turn())
  tab.click("I'm Ines, carry on")
  expect not tab.screen().contains("Secret")
}

test "nothing that's done without the passcode shows a covered turn" {
  set_time_limit(120s)
  tab = open_room(secret_turn())
  for _ in 0..8 {
    always(() => not tab.screen().contains("Secret"), () => tab.run_random_steps(6))

    // Those steps may have discarded the turn.
    store_room(tab, secret_turn())
    tab.reload()
  }
}

test "carrying on takes the passcode each time, and leaves the results locked" {
  set_time_limit(120s)
  tab = open_room(secret_turn())
  carry_on(tab)
  wait(3m)
  carry_on(tab, passcode: "beaver")
  expect tab.is_visible("That isn't the passcode.") and not tab.is_visible("I've lost it")
  expect not tab.screen().contains("Secret") and tab.attribute("Passcode", "type") == "password"
  tab.type("Passcode", "otter")
  tab.press("enter")
  expect tab.value("Name of column 1") == "Secret" and cards_in(tab, 2) == ["Apples"]

  tab.reload()
  expect not tab.screen().contains("Secret")
  carry_on(tab)
  press_all(tab, ["Finish", "Set aside and finish"])
  unlock(tab)
  expect tab.texts(css(".summary")) == ["5 topics, sorted by 3 people"]
}

test "carrying on needs nothing to be saved" {
  tab = open_room(secret_turn())
  tab.set_storage_full(true)
  carry_on(tab)
  expect tab.value("Name of column 1") == "Secret"
}
