import ./rules/drums { Kilograms }

fn boom(drum: Drum, load: Kilograms) -> Note {
  strike(drum, Beat { count: 60, loads: [load; 5] })[0]
}

test "every kilogram makes a drum quieter, shorter and duller" {
  drum = each(Drum.all)
  for load in 0..1000 {
    (lighter, heavier) = (boom(drum, load), boom(drum, load + 1))
    expect 0.2 < heavier.volume < lighter.volume
    expect heavier.decay < lighter.decay and heavier.brightness < lighter.brightness
  }
}

test "one trunk is enough to hear" {
  expect boom(:four, 90).brightness < boom(:four, 0).brightness / 2.0
}

test "fifty-nine makes no sound, coming or landing" {
  beat = Beat { count: 59 }
  expect notes_for(:wind_up(beat), 0.5).is_empty() and notes_for(:beat(beat), 0.5).is_empty()
}
