import test_tabs { BrowserTab, wait }
import ./helpers { open_night_until, text_of }

with test_tabs

fn hold(tab: BrowserTab, key: Str) {
  tab.key_down(key)
  for _ in 0..4 {
    wait(500ms)
    tab.key_repeat(key)
  }

  tab.key_up(key)
}

fn is_holding_at_three(tab: BrowserTab) -> Bool {
  tab.is_visible("The band is holding at 3.") and text_of(tab, ".time-left") == "4.0 counts left"
}

test "a held Escape or P is one press, and Control-P is none" {
  set_time_limit(120s)
  (tab, key) = (open_night_until(3s), each("escape", "p"))
  hold(tab, key)
  wait(5s)
  expect is_holding_at_three(tab)
  tab.press("ctrl+p")
  wait(500ms)
  expect is_holding_at_three(tab)
  hold(tab, key)
  expect not tab.is_visible("Carry on") and text_of(tab, ".time-left") == "2.0 counts left"
}
