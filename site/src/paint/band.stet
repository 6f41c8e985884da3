// The five drums, each with a lamp for every count between its strikes.
import ./brush { Brush, brass, cream, ink }
import ./drummers { paint_drummer }
import ./hall { floor_level }
import ../pulse { Pulse }
import ../rules/contacts { drum_depth }
import ../rules/drums { Drum }

const shell = "M-0.44 -0.05 H0.44 Q0.53 -0.31 0.44 -0.58 H-0.44 Q-0.53 -0.31 -0.44 -0.05"

pub table color_of(drum: Drum) -> Literal {
  :two   => "#f2705a"
  :three => "#f5b83d"
  :four  => "#7fd08a"
  :five  => "#62b8f0"
  :six   => "#c792ea"
}

pub fn paint_band(brush: Brush, pulses: [Pulse]) {
  for post in 0..=5 {
    brush.rod(brass, 0.04, "M{F64(post) - 2.5} {floor_level} V{-drum_depth}")
  }

  for pulse in pulses {
    brush.at(pulse.drum.middle, 0.0, 0.0, () => {
      paint_drummer(brush, pulse, color_of(pulse.drum))
      paint_drum(brush, pulse)
    })
  }
}

fn paint_drum(brush: Brush, pulse: Pulse) {
  color = color_of(pulse.drum)
  swell = pulse.ring().powi(2) * pulse.last_kick * 0.1
  brush.shape("#fffaf0", "M-0.48 -0.02 Q0 {swell - 0.02} 0.48 -0.02 Z")
  brush.shape(color, shell)
  brush.wash("#00000026", "M0.32 -0.05 H0.44 Q0.53 -0.31 0.44 -0.58 H0.32 Q0.42 -0.31 0.32 -0.05")
  brush.line("#ffffff70", 0.018, "M-0.44 -0.07" + " l0.11 -0.49 l0.11 0.49".repeat(4))
  brush.faded(pulse.ring(), () => brush.wash("#ffffffb0", shell))
  brush.slab(cream, 0.495, -0.07, 0.0, radius: 0.025)
  brush.slab(cream, 0.495, -drum_depth, -drum_depth + 0.06, radius: 0.025)
  paint_lamps(brush, pulse)
  brush.write(ink, "{pulse.load} kg", 0.0, -0.41, 0.25)
}

// One lamp fills during each count, and the drum strikes as the last one is full.
fn paint_lamps(brush: Brush, pulse: Pulse) {
  period = F64(pulse.drum.period)
  filled = period - (pulse.until else period)
  brush.slab(ink, period * 0.07 + 0.005, -0.26, -0.11, radius: 0.075)
  for lamp in 0..pulse.drum.period {
    x = (F64(lamp) - (period - 1.0) / 2.0) * 0.14
    brush.dot("#5a4441", x, -0.185, 0.055)
    brush.dot("#fff3b8", x, -0.185, 0.055 * (filled - F64(lamp)).clamp(0.0, 1.0))
  }
}

// These go in front of the furniture, so that no tower can hide a beat.
pub fn paint_warnings(brush: Brush, pulses: [Pulse]) {
  for pulse in pulses {
    brush.at(pulse.drum.middle, 0.0, 0.0, () => {
      if pulse.warning() > 0.0 { paint_warning(brush, pulse) }
      if pulse.ring() > 0.0 { paint_burst(brush, pulse) }
    })
  }
}

// Chevrons climb from the head during the count before a strike, as high as the kick is hard.
fn paint_warning(brush: Brush, pulse: Pulse) {
  for chevron in 0..3 {
    y = 0.05 + F64(chevron) * (0.07 + pulse.next_kick * 0.08)
    reach = 0.08 + pulse.next_kick * 0.07
    brush.faded(pulse.warning() * 6.0 - F64(chevron) * 1.8, () => {
      brush.rod(color_of(pulse.drum), 0.05, "M{-reach} {y} L0 {y + reach * 0.6} L{reach} {y}")
    })
  }
}

fn paint_burst(brush: Brush, pulse: Pulse) {
  reach = (1.15 - pulse.ring().powi(2)) * (0.2 + pulse.last_kick * 0.3)
  brush.faded(pulse.ring() * 1.5, () => {
    for ray in -2..=2 {
      brush.at(F64(ray) * 0.17, 0.0, F64(ray) * -0.14, () => {
        brush.line(color_of(pulse.drum), 0.05, "M0 {reach * 0.55} V{reach}")
      })
    }
  })
}
