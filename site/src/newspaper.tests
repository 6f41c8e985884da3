import test_tabs { BrowserTab, css, wait }
import ./helpers { build_until_flash, color_at, take_stage, text_of }

with test_tabs

// The mean red of a short strip of the front page, which starts at these shares of its size.
fn lightness(tab: BrowserTab, across: F64, down: F64) -> Int {
  width = 705.0 * 0.69
  (x, y) = (across * width, down * width * 4.0 / 3.0)
  List.filled_by(8, step => tab.color_at(css(".newspaper"), x + F64(step), y).r).sum() / 8
}

test "on sixty the tower hangs in the air behind the front page, and then it comes down" {
  set_time_limit(4m)
  tab = take_stage()
  build_until_flash(tab)
  expect text_of(tab, ".dial span") == "60" and tab.is_disabled("Turn")
  story = tab.name_of(css(".newspaper"))
  expect story.contains("2.00 m of furniture leaves the ground")

  // This is where the foot of the table's leg stands, against a green backdrop.
  aloft = color_at(tab, 0.71, 0.04)
  expect aloft.r < aloft.g and tab.count(css(".aside")) == 0

  // The photograph is dark where the piano is, and pale beside it.
  expect lightness(tab, 0.39, 0.52) < 140 and lightness(tab, 0.17, 0.52) > 190
  wait(9s)
  landed = color_at(tab, 0.71, 0.04)
  expect landed.r > landed.g and tab.count(css(".aside")) == 1
}
