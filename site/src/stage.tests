import test_tabs { BrowserTab, wait }
import ./helpers { aim_at, click_at, color_at, take_stage }

with test_tabs

test "a ghost shows where the piece would land" {
  tab = take_stage()
  aim_at(tab, 1.5, 3.0)
  wait(200ms)
  expect color_at(tab, 1.2, 0.81).r > color_at(tab, -1.2, 0.81).r + 30
}

test "chevrons rise over the drum that's about to strike, and over no other" {
  tab = take_stage()
  click_at(tab, 1.5, 3.0)
  wait(800ms)
  expect color_at(tab, -2.0, 0.15).r < 100
  wait(900ms)
  expect color_at(tab, -2.0, 0.15).r > 200 and color_at(tab, -1.0, 0.15).r < 100
}

// The periods of the drums that have a chevron of their own color just above the head.
fn drums_with_chevrons(tab: BrowserTab) -> List<Int> {
  colors = [(242, 112, 90), (245, 184, 61), (127, 208, 138), (98, 184, 240), (199, 146, 234)]
  [2, 3, 4, 5, 6].filter(period => {
    [0.12, 0.15, 0.18, 0.21, 0.24].any(y => {
      color = color_at(tab, F64(period - 4), y)
      (color.r, color.g, color.b) == colors[period - 2]
    })
  })
}

test "each of the five drums shows chevrons before it strikes, even from behind a piano" {
  set_time_limit(120s)
  tab = take_stage()
  click_at(tab, 1.0, 3.0)
  wait(1200ms)
  click_at(tab, -1.5, 3.0)
  wait(300ms)
  coming: List<List<Int>> = [[2], [3], [2, 4], [5], [2, 3, 6], []]
  for drums in coming {
    expect drums_with_chevrons(tab) == drums
    wait(1s)
  }
}

// A line of pixels through each drum's label.
fn labels(tab: BrowserTab) -> List<List<Int>> {
  [-2.0, -1.0, 0.0, 1.0, 2.0].map(middle => {
    List.filled_by(8, step => color_at(tab, middle - 0.28 + 0.03 * F64(step), -0.41).g)
  })
}

test "a table changes the loads that are painted on the two drums under its legs, and no others" {
  tab = take_stage()
  bare = labels(tab)
  click_at(tab, -1.0, 3.0)
  wait(300ms)
  laden = labels(tab)
  expect List.filled_by(5, index => laden[index] != bare[index])
    == [true, false, true, false, false]
}
