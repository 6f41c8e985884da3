import test_tabs { css, wait }
import ./helpers { build_until_flash, color_at, take_stage, text_of }

with test_tabs

test "on sixty the tower hangs in the air behind the front page, and then it comes down" {
  set_time_limit(4m)
  tab = take_stage()
  build_until_flash(tab)
  expect text_of(tab, ".dial span") == "60" and tab.is_disabled("Turn")
  story = tab.name_of(css(".newspaper"))
  expect story.contains("2.00 m of furniture leaves the ground")

  // This is where the foot of the table's leg stands, against a green backdrop.
  aloft = color_at(tab, 0.71, 0.04)
  expect aloft.r < aloft.g and tab.count(css(".aside")) == 0
  wait(9s)
  landed = color_at(tab, 0.71, 0.04)
  expect landed.r > landed.g and tab.count(css(".aside")) == 1
}
