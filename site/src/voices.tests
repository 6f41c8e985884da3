import ./rules/drums { Kilograms }

fn boom(drum: Drum, load: Kilograms) -> Note {
  strike(drum, Beat { count: 60, loads: [load; 5] })[0]
}

test "every kilogram makes a drum quieter, shorter and duller" {
  drum = each(Drum.all)
  for load in 0..1000 {
    (lighter, heavier) = (boom(drum, load), boom(drum, load + 1))
    expect 0.2 < heavier.volume < lighter.volume
    expect heavier.decay < lighter.decay and heavier.brightness < lighter.brightness
  }
}

test "one trunk is enough to hear" {
  expect boom(:four, 90).brightness < boom(:four, 0).brightness / 2.0
}

test "fifty-nine makes no sound, coming or landing" {
  beat = Beat { count: 59 }
  expect notes_for(:wind_up(beat), 0.5).is_empty() and notes_for(:beat(beat), 0.5).is_empty()
}

test "on every count, just the drums that strike are heard winding up, and then striking" {
  count = each(1..=60)
  load: Kilograms = each(0, 510)
  beat = Beat { count, loads: [load; 5] }
  for cue in [Cue.wind_up(beat), Cue.beat(beat)] {
    tones = notes_for(cue, 0.5).filter(note => note.source is :tone)
    expect tones.all(note => note.volume > 0.03 and note.delay == 0.0)
    for drum in Drum.all {
      expect tones.any(note => note.pan == drum.middle * 0.35) == (count % drum.period == 0)
    }
  }
}

test "weight on one drum quiets that drum's notes, and no other's" {
  drum = each(Drum.all)
  var laden = Beat { count: 60 }
  laden.loads[Int(drum)] = 6
  bare = strikes(Beat { count: 60 })
  for index, note in strikes(laden) {
    expect if note.pan == drum.middle * 0.35 {
      note.volume < bare[index].volume
    } else {
      note == bare[index]
    }
  }
}
