import ./rules/geometry { point }
import ./rules/show { Hold, Show }

fn pulses(time: F64) -> List<Pulse> { pulses_at(time, [120, 0, 0, 0, 0], Beat {}) }

test "a drum shows its warning in the count before it strikes, and in no other" {
  count = each(1..=66)
  for pulse in pulses(F64(count) - 0.5) {
    is_coming = count <= 60 and count % pulse.drum.period == 0
    expect pulse.warning() == (if is_coming { 0.5 } else { 0.0 })
  }
}

test "the mallets meet the drum exactly on its beats" {
  count = each(0..=66)
  for pulse in pulses(F64(count)) {
    expect (pulse.backswing() == 0.0) == pulse.drum.strikes_on(count)
  }
}

test "a warning is sized by the kick that's coming" {
  expect pulses(1.5)[0].next_kick == 0.75
  expect pulses(11.5)[0].next_kick == 1.2
}

test "each drum is labeled with its own load" {
  expect pulses(0.0).map(pulse => Int(pulse.load)) == [120, 0, 0, 0, 0]
}

test "at every tick of a show, a drum's warning is half up just if it's been heard winding up" {
  var show = Show(1), winding_up = List<Drum>()
  show.place(Hold { at: point(0.0, 3.0) })
  while show.phase() != :over {
    for cue in show.tick() {
      if cue is :wind_up(beat) { winding_up = beat.drums() }
      if cue is :beat(_) { winding_up.clear() }
    }

    shown = pulses_at(show.time(), show.loads, show.last_beat)
    expect shown.filter(pulse => pulse.warning() >= 0.5).map(pulse => pulse.drum) == winding_up
  }
}
