import test_tabs { wait }
import ./helpers { click_at, take_stage, text_of }

with test_tabs

test "the tally follows each piece: what's to come, the height, and each drum's load" {
  tab = take_stage()
  expect text_of(tab, ".to-come") == "13 pieces to go" and text_of(tab, ".height") == "0.00 m"
  expect text_of(tab, ".waiting li") == "table 28 kg, piano 110 kg, trunk 90 kg"
  click_at(tab, 0.0, 3.0)
  wait(1200ms)

  // The piano goes on its side, on the table, and the trunk goes underneath.
  tab.press("r")
  click_at(tab, 0.0, 3.0)
  wait(1100ms)
  click_at(tab, 0.0, 0.1)
  wait(600ms)
  expect text_of(tab, ".to-come") == "10 pieces to go"
  expect text_of(tab, ".height") == "2.29 m"
  expect text_of(tab, ".loads li")
    == "Drum 2: 0 kg, Drum 3: 69 kg, Drum 4: 90 kg, Drum 5: 69 kg, Drum 6: 0 kg"
}

test "on an opening night, the tally has the time that's left, what's next and what's lost" {
  set_time_limit(4m)
  tab = take_stage(kind: "Opening night")
  expect text_of(tab, ".time-left") == "No deadline"
  expect text_of(tab, ".waiting li") == "table 28 kg in hand, piano 110 kg on 1"
  expect tab.is_visible("Nothing is lost.")
  click_at(tab, 0.0, 3.0)
  expect text_of(tab, ".time-left") == "Nothing in hand"
  wait(2500ms)
  expect text_of(tab, ".time-left") == "4.5 counts left"
  expect text_of(tab, ".waiting li") == "piano 110 kg in hand, trunk 90 kg on 7"
  tab.set_frame_rate(4)
  wait(5s)
  expect text_of(tab, ".waiting li") == "trunk 90 kg waiting, wardrobe 50 kg on 11"
  expect text_of(tab, ".lost-property li") == "piano"
  wait(4s)
  expect text_of(tab, ".waiting li").starts_with("trunk 90 kg in hand, wardrobe 50 kg waiting, ")
  wait(6s)
  expect text_of(tab, ".lost-property li") == "piano, trunk, wardrobe"
  wait(28s)
  expect text_of(tab, ".waiting li").ends_with("piano 110 kg on 47")
  wait(9s)
  expect text_of(tab, ".waiting li")
    == "trunk 90 kg in hand, wardrobe 50 kg waiting, No more arrivals"
}
