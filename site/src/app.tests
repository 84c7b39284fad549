import test_tabs { BrowserTab, css, open_tab, wait }

with test_tabs

fn open_game() -> BrowserTab {
  tab = open_tab("/")
  tab.set_frame_rate(10)
  tab
}

fn tally(tab: BrowserTab) -> List<Text> { tab.texts(css(".tally dd")) }

test "heads that aren't aimed spill, and each ball is counted on its way through" {
  tab = open_game()
  expect tally(tab) == ["0 / 2", "0 / 54"]
  tab.click("Roll")
  wait(10s)
  expect tab.has_text(css(".story"), "Too many heads got through.")
  expect tally(tab) == ["2 / 2", "54 / 54"]

  tab.click("Aim again")
  expect tally(tab) == ["0 / 2", "0 / 54"]
}
