import ./helpers { place_on, play_to, play_to_phase, trunk_first }
import ./show { Show, ShowKind }

fn heights(critics: Critics) -> List<Int> { critics.marks.map(mark => mark.height) }

// The readings are for 12, 13, 20, 21, 30 and 31, and nothing stands on any other count.
fn after_show(readings: [Int; 6], score: Int) -> Critics {
  var critics = Critics()
  for count in 1..=60 {
    index = [12, 13, 20, 21, 30, 31].find(count)
    critics.read(count, if index is some(at) { readings[at] } else { 0 })
  }

  critics.read_score(score)
  critics
}

test "the lower reading is the mark, and each star stands by itself" {
  critics = after_show([338, 338, 520, 499, 700, 700], 418)
  expect heights(critics) == [338, 499, 700, 418]
  expect critics.marks.map(mark => mark.has_star()) == [true, false, true, false]
  expect critics.stars() == 2 and critics.next_review() is none
}

test "a star takes its whole target, in both readings" {
  expect after_show([300, 300, 500, 500, 700, 700], 900).stars() == 4
  expect after_show([299, 999, 499, 999, 699, 999], 899).stars() == 0
  expect after_show([999, 299, 999, 499, 999, 699], 0).stars() == 0
}

test "the best height and the most stars are kept separately" {
  first = Records {}.after(418, after_show([338, 338, 520, 499, 700, 700], 418).stars())
  expect first == Records { height: 418, stars: 2 }
  later = after_show([0; 6], 900)
  expect later.stars() == 1 and first.after(900, later.stars()) == Records { height: 900, stars: 2 }
  expect first.after(100, 3) == Records { height: 418, stars: 3 }
}

test "a lone trunk is marked at 0.58 m throughout" {
  var show = Show.with_order(trunk_first, :opening_night)
  place_on(edit show, 0.0, 0.0)
  _ = play_to_phase(edit show, :over)
  expect heights(show.critics) == [58, 58, 58, 58] and show.height == 58
  expect show.critics.stars() == 0
}

// The table, the piano and the trunk make 2.58 m, and the wardrobe takes that to 4.23 m.
fn tower_of_four(kind: ShowKind, wardrobe_on: F64) -> Show {
  var show = Show.with_order([:dining_table, :piano, :trunk, :wardrobe], kind)
  for count in [0.0, 1.5, 7.5, wardrobe_on] { place_on(edit show, count, 0.0) }
  show
}

test "the star for twelve appears on thirteen" {
  var show = tower_of_four(:opening_night, 11.5)
  _ = play_to(edit show, 13.0 - 1.0 / 240.0)
  expect show.critics.marks.is_empty() and show.critics.next_review() == :twelve
  _ = show.tick()
  expect heights(show.critics) == [423] and show.critics.stars() == 1
  expect show.critics.next_review() == :twenty
}

test "a wardrobe that goes on after twelve is too late" {
  var show = tower_of_four(:opening_night, 12.8)
  _ = play_to(edit show, 13.0)
  expect heights(show.critics) == [258] and show.critics.stars() == 0 and show.height > 400
}

test "a piece that's only balanced for twelve has fallen by the second reading" {
  var show = Show.with_order([:dining_table, :piano, :trunk, :wardrobe], :opening_night)
  for count in [0.0, 1.5, 7.5] { place_on(edit show, count, 0.0) }
  place_on(edit show, 12.0 - 1.0 / 240.0, 0.88)
  _ = play_to(edit show, 12.0)
  expect show.height > 400
  _ = play_to(edit show, 13.0)
  expect heights(show.critics) == [show.height] and show.height < 300
}

test "a rehearsal has no critics" {
  var show = tower_of_four(:rehearsal, 11.5)
  _ = play_to_phase(edit show, :over)
  expect show.critics.marks.is_empty() and show.next_review() is none
}
