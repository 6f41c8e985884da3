import random
import ../rules/furniture { delivery }
import ../rules/helpers { place_on, play_to, play_to_phase }
import ../rules/show { Cue, ShowKind }

test "the reporter notes what's in the air, what's on top and what's in the pit" {
  // This delivery opens with the table, which is set down so far out that it falls.
  seed = List.filled_by(20, n => n).first_where(n => delivery(n)[..2] == [:dining_table, :piano])
  var show = Show(seed else panic("one order in six begins that way"))
  for (count, x) in [(0.0, 2.5), (10.0, -1.0), (20.0, -1.0)] { place_on(edit show, count, x) }
  _ = play_to_phase(edit show, :frozen)
  facts = Facts(show)
  expect (facts.height, facts.aloft, facts.in_pit) == (115 + 58, 2, 1)
  expect facts.topmost == :trunk and facts.most_laden == :three
  expect facts.summary().starts_with("1.73 m of furniture")
  expect facts.paragraphs()[0].contains("counted 2 pieces")
  expect Facts { ..facts, whim: 0 }.headline() == "Local trunk hops"
  expect Facts { ..facts, whim: 0, height: 800 }.headline() == "trunk nears the moon"
}

test "the reporter counts just as many pieces in the pit as were heard to crash into it" {
  set_time_limit(120s)
  var crashed = 0, on_the_way = 0
  for seed in 0..40 {
    // Late pieces near the ends of the row are caught hanging, toppling or falling.
    var generator = random.new(seed), show = Show(seed), heard = List<Cue>()
    place_on(edit show, 0.0, 0.0)
    for count in [53.0, 57.5, 58.5, 59.5] {
      heard.append(play_to(edit show, count))
      place_on(edit show, count, (2.3 + 0.3 * generator.float()) * F64(seed % 2 * 2 - 1))
    }

    heard.append(play_to_phase(edit show, :frozen))
    (facts, crashes) = (Facts(show), heard.count(cue => cue is :crash))
    expect (seed, facts.in_pit) == (seed, crashes)
    expect facts.paragraphs()[1].starts_with("Nothing had fallen") == (crashes == 0)
    crashed += crashes
    on_the_way += show.pile.bodies.size - facts.aloft - crashes
  }

  expect crashed >= 10 and on_the_way >= 10
}

test "a hooked piece counts as in the air just if its center is above the drumheads" {
  (kind, count, x, turns, aloft) =
    each((Furniture.lamp, 59.5, 2.4, 3, 2), (Furniture.dining_table, 53.5, 2.1, 0, 1))
  var show = Show.with_order([:piano, kind], :rehearsal)
  place_on(edit show, 0.0, 0.0)
  place_on(edit show, count, x, turns: turns)
  _ = play_to_phase(edit show, :frozen)
  expect show.pile.bodies[1].bounds.bottom < -0.1
  expect (Facts(show).aloft, Facts(show).in_pit) == (aloft, 0)
}

test "the headline goes by the height, unless four pieces are in the pit and it's under 8 m" {
  (in_pit, height, headline) = each(
    (3, 399, "Local piano hops"),
    (3, 400, "piano takes flight"),
    (4, 399, "It's raining furniture"),
    (4, 799, "It's raining furniture"),
    (4, 800, "piano nears the moon"),
  )
  expect Facts { ..Facts(Show(0)), topmost: :piano, in_pit, height }.headline() == headline
}

test "an empty stage still makes the paper" {
  expect Facts(Show(1)).headline() == "Band plays to bare stage"
}

test "the verdict compares the heights before and after the leap" {
  expect verdict(0, 0) == "Not a stick left."
  expect verdict(600, 599) == "It stuck the landing."
  expect verdict(600, 301) == "Most of it held."
  expect verdict(600, 300) == "It was lovely while it lasted."
  expect verdict(100, 140) == "It landed taller!"
}

test "on an opening night, a piece that fell and came back isn't reported in lost property" {
  var show = Show.with_order([:dining_table], :opening_night)
  place_on(edit show, 0.0, 2.5)
  _ = play_to(edit show, 46.0)
  expect Facts(show).paragraphs()[1] == "Lost property was holding 1, to be called for."
  place_on(edit show, 47.0, 0.0)
  _ = play_to_phase(edit show, :frozen)
  expect Facts(show).aloft == 1
    and Facts(show).paragraphs()[1].starts_with("Lost property stood empty")
}

test "the stars are printed only for an opening night, once its curtain has fallen" {
  kind = each(ShowKind.all)
  var show = Show(1, kind: kind)
  place_on(edit show, 0.0, 0.0)
  while show.phase() != :over {
    expect printed_stars(show) is none
    _ = show.tick()
  }

  expect printed_stars(show) == if kind is :opening_night { some(0) } else { none }
}
