import test_tabs { TestColor, css, wait }
import ./helpers { answer, rolled }
import ./pages { color, comes_to_say, enter_answer, open_game, tally }
import ./puzzles

with test_tabs

test "heads that aren't aimed spill, and each ball is counted on its way through" {
  tab = open_game()
  expect tally(tab) == ["0 / 2", "0 / 54"]
  tab.click("Roll")
  wait(10s)
  expect tab.has_text(css(".story"), "Too many heads got through.")
  expect tally(tab) == ["2 / 2", "54 / 54"]

  tab.click("Aim again")
  expect tally(tab) == ["0 / 2", "0 / 54"]
}

test "a glowing line joins the heads of an arch, and stops at the doorposts" {
  puzzle = puzzles.all[0]
  tab = open_game()
  enter_answer(tab, puzzle)
  tab.click("Roll")
  expect comes_to_say(tab, "2 heads link the posts.")

  arch = rolled(puzzle, answer(puzzle)).world.bodies
  joint = (arch[0].position + arch[1].position) / 2.0
  expect color(tab, joint.x, joint.y) == TestColor { r: 255, g: 250, b: 205, a: 255 }
  expect color(tab, joint.x, joint.y + 60.0).r < 160
}
