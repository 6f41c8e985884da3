import test_tabs { css, wait }
import ./helpers { click_at, color_at, take_stage, text_of }

with test_tabs

test "the dial waits for the first piece, and then shows which drums are next" {
  tab = take_stage()
  wait(2s)
  expect text_of(tab, ".dial span") == "0" and tab.is_visible("Set down a piece to start the count")
  expect tab.count(css(".spoke circle")) == 30 + 20 + 15 + 12 + 10
  click_at(tab, 0.0, 3.0)
  wait(4500ms)
  expect text_of(tab, ".dial span") == "4" and tab.is_visible("Next: the five-drum")
  expect tab.attribute(css(".next circle"), "fill") == "#62b8f0"
  expect tab.attribute(css(".spoke.next"), "transform") == "rotate(30)"
}

test "a drum's lamps fill as its beat comes, and go out when it strikes" {
  tab = take_stage()
  click_at(tab, 0.0, 3.0)
  lamps = [1.65, 1.79, 1.93, 2.07, 2.21, 2.35]
  wait(3600ms)
  expect lamps.count(x => color_at(tab, x, -0.185).r > 200) == 4
  wait(3s)
  expect lamps.count(x => color_at(tab, x, -0.185).r > 200) == 1
}

test "an opening night's dial marks the arrivals and names the critics' counts" {
  is_night = each(true, false)
  tab = take_stage(kind: if is_night { "Opening night" } else { "Rehearsal" })
  expect text_of(tab, ".review text") == if is_night { "12, 20, 30" } else { "" }
  expect tab.count(css(".arrival")) == if is_night { 15 } else { 0 }
  if not is_night { return }
  for count in [1, 7, 11, 13, 17, 19, 23, 29, 31, 37, 41, 43, 47, 49, 53] {
    marker = css(".spoke[transform='rotate({count * 6})'] .arrival")
    expect (tab.attribute(marker, "class") == "arrival return") == (count >= 47)
  }
}

test "on a phone, the names of four drums fit under the dial" {
  set_time_limit(120s)
  tab = take_stage(kind: each("Opening night", "Rehearsal"))
  tab.resize(390, 844)
  tab.set_frame_rate(4)
  tab.press("space")
  wait(11500ms)
  expect tab.is_visible("Next: the two-drum, three-drum, four-drum and six-drum!")
  (words, placard) = (tab.bounding_box(css(".prompt")), tab.bounding_box(css(".count")))
  expect words.y + words.height <= placard.y + placard.height - 8.0
}
