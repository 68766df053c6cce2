// The cover over an unfinished turn.
import json
import test_tabs
import ./visits { open_room, secret_turn }

with test_tabs

test "saying that you're Ines doesn't uncover her turn" {
  tab = open_room(secret_turn())
  tab.click("I'm Ines, carry on")
  expect not tab.screen().contains("Secret")
}

test "nothing that's done without the passcode shows a covered turn" {
  set_time_limit(120s)
  tab = open_room(secret_turn())
  for _ in 0..8 {
    always(() => not tab.screen().contains("Secret"), () => tab.run_random_steps(6))

    // Those steps may have discarded the turn.
    tab.store(:unsent, "room", json.encode(secret_turn()))
    tab.reload()
  }
}
