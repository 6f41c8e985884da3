test "sixteen counts are silent" {
  var silent = List<Int>()
  for count in 1..=60 {
    if striking_on(count).is_empty() { silent.push(count) }
  }

  expect silent == [1, 7, 11, 13, 17, 19, 23, 29, 31, 37, 41, 43, 47, 49, 53, 59]
}

test "twelve, twenty and thirty are to be dreaded" {
  expect striking_on(12) == [:two, :three, :four, :six]
  expect striking_on(20) == [:two, :four, :five]
  expect striking_on(30) == [:two, :three, :five, :six]
}

test "nobody strikes before one or after sixty" {
  expect striking_on(each(-60, 0, 62, 120)).is_empty()
}

test "120 kg halves a kick, and 360 kg quarters it" {
  expect Drum.two.kick(2, 0) == 1_500_000
  expect Drum.two.kick(2, 120) == 750_000
  expect Drum.two.kick(2, 360) == 375_000
}

test "four drummers together strike 60% harder than one alone" {
  expect Drum.two.kick(12, 0) == 2_400_000
}
