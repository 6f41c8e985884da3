import test_tabs { BrowserTab, TestColor, css, open_tab, wait }

// In this window, while the tower is low, a meter is 100 pixels and the middle drumhead is at
// (600, 460). The frame rate is low so that a whole show is quick.
pub fn open_hall() -> BrowserTab {
  tab = open_tab("/")
  tab.resize(1200, 705)
  tab.set_frame_rate(10)
  wait(300ms)
  tab
}

// Random numbers repeat in tests, so a first show always opens with the table, the piano and a
// trunk.
pub fn take_stage(kind: Str = "Rehearsal") -> BrowserTab {
  tab = open_hall()
  tab.click(kind)
  wait(400ms)
  tab
}

pub fn aim_at(tab: BrowserTab, x: F64, y: F64) {
  tab.point_at(css(".stage"), 600.0 + 100.0 * x, 460.0 - 100.0 * y)
}

pub fn click_at(tab: BrowserTab, x: F64, y: F64) {
  aim_at(tab, x, y)
  tab.pointer_down()
  tab.pointer_up()
}

pub fn color_at(tab: BrowserTab, x: F64, y: F64) -> TestColor {
  tab.color_at(css(".stage"), 600.0 + 100.0 * x, 460.0 - 100.0 * y)
}

pub fn text_of(tab: BrowserTab, selector: Str) -> Text { tab.texts(css(selector)).join(", ") }

// Starts an opening night with the table, which leaves the piano in hand from 1 to 7.
pub fn open_night_until(time: Duration) -> BrowserTab {
  tab = take_stage(kind: "Opening night")
  click_at(tab, 0.0, 3.0)
  wait(time)
  tab
}

pub fn is_holding(tab: BrowserTab, piece: Str) -> Bool {
  text_of(tab, ".waiting .first").starts_with(piece)
}

// Stands the piano on the table, which makes a tower of 2.00 m, and waits for the flash.
pub fn build_until_flash(tab: BrowserTab) {
  click_at(tab, 0.0, 3.0)
  wait(1200ms)
  click_at(tab, 0.0, 3.0)
  tab.set_frame_rate(4)
  wait(60s)
}

// Stands the table, the piano, the trunk and the wardrobe in the middle of the row, at 0, 1.5, 7.5
// and 11.5, which makes a tower of 4.23 m.
pub fn build_for_twelve(tab: BrowserTab) {
  tab.set_frame_rate(4)
  tab.press("space")
  for time in [1500ms, 6s, 4s] {
    wait(time)
    tab.press("space")
  }
}

// The kilograms on each drum, from left to right.
pub fn loads(tab: BrowserTab) -> List<Int> {
  tab.texts(css(".loads li"))
    .map(it => it.words().list()[2].to_int() else panic("a load is a number"))
}

// The backdrop is a dark green, and nothing that arrives first is.
pub fn has_furniture_at(tab: BrowserTab, x: F64) -> Bool {
  [0.25, 0.81].any(y => {
    color = color_at(tab, x, y)
    color.r > color.g or color.b > 150
  })
}

pub fn more_time() -> Text { css(".more-time") }

pub fn has_extensions_left(tab: BrowserTab, remaining: Int) -> Bool {
  text_of(tab, ".more-time") == "More time {remaining} left"
}
