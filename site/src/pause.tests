import test_tabs { wait }
import ./helpers { click_at, is_holding, loads, take_stage, text_of }

with test_tabs

test "an arrow that's let go during a pause doesn't glide on afterward" {
  tab = take_stage()
  tab.key_down("right")
  tab.press("p")
  tab.key_up("right")
  tab.click("Carry on")
  wait(2s)
  tab.press("space")
  wait(300ms)
  expect loads(tab) == [0, 14, 0, 14, 0]
}

test "Start over forgets Hurry and the turn of the piece in hand" {
  set_time_limit(120s)
  tab = take_stage()
  click_at(tab, 0.0, 3.0)
  wait(1200ms)
  tab.press("r")
  tab.press("h")
  expect is_holding(tab, "piano") and tab.attribute("Hurry", "aria-pressed") == "true"
  tab.press("p")
  tab.click("Start over")
  expect is_holding(tab, "table")
  tab.press("space")
  wait(1500ms)
  expect text_of(tab, ".dial span") == "1" and tab.attribute("Hurry", "aria-pressed") == "false"
  expect text_of(tab, ".height") == "0.85 m"
}
