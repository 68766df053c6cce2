// The cover over an unfinished turn.
import test_tabs
import ./visits { open_room, secret_turn }

with test_tabs

test "saying that you're Ines doesn't uncover her turn" {
  tab = open_room(secret_turn())
  tab.click("I'm Ines, carry on")
  expect not tab.screen().contains("Secret")
}
