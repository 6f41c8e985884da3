import ../rules/furniture { delivery }
import ../rules/geometry { point }
import ../rules/show { Hold }

test "the reporter notes what's in the air, what's on top and what was lost" {
  // This delivery opens with the table, which is set down so far out that it falls.
  seed = List.filled_by(20, n => n).first_where(n => delivery(n)[..2] == [:dining_table, :piano])
  var show = Show(seed else panic("one order in six begins that way"))
  for x in [2.5, -1.0, -1.0] {
    show.place(Hold { at: point(x, 9.0) })
    for _ in 0..2400 { _ = show.tick() }
  }

  while show.phase() != :frozen { _ = show.tick() }
  facts = Facts(show)
  expect (facts.height, facts.aloft, facts.lost) == (115 + 58, 2, 1)
  expect facts.topmost == :trunk and facts.most_laden == :three
  expect facts.summary().starts_with("1.73 m of furniture")
  expect facts.paragraphs()[0].contains("counted 2 pieces")
  expect Facts { ..facts, whim: 0 }.headline() == "Local trunk hops"
  expect Facts { ..facts, whim: 0, height: 800 }.headline() == "trunk nears the moon"
}

test "an empty stage still makes the paper" {
  expect Facts(Show(1)).headline() == "Band plays to bare stage"
}

test "the verdict compares the heights before and after the leap" {
  expect verdict(0, 0) == "Not a stick left."
  expect verdict(600, 599) == "It stuck the landing."
  expect verdict(600, 301) == "Most of it held."
  expect verdict(600, 300) == "It was lovely while it lasted."
  expect verdict(100, 140) == "It landed taller!"
}
