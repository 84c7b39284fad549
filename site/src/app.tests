import test_tabs { css, wait }
import ./pages { open_game, tally }

with test_tabs

test "heads that aren't aimed spill, and each ball is counted on its way through" {
  tab = open_game()
  expect tally(tab) == ["0 / 2", "0 / 54"]
  tab.click("Roll")
  wait(10s)
  expect tab.has_text(css(".story"), "Too many heads got through.")
  expect tally(tab) == ["2 / 2", "54 / 54"]

  tab.click("Aim again")
  expect tally(tab) == ["0 / 2", "0 / 54"]
}
