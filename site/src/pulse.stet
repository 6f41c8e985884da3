// Where one drum is between its last strike and its next, which is all that's needed to draw it.
import ./rules/drums { Drum, Kilograms, last_count }
import ./rules/jolt { Beat }

// These are in counts.
const ring_time = 0.4
const swing_time = 0.12

const resting_backswing = 0.4

// `since` and `until` are in counts, and the kicks are in meters a second.
pub data Pulse {
  drum: Drum,
  load: Kilograms,
  since: F64?,
  until: F64?,
  last_kick: F64,
  next_kick: F64,
}

pub fn pulses_at(time: F64, loads: [Kilograms; 5], last_beat: Beat) -> List<Pulse> {
  Drum.all.map(drum => {
    last = time.floor().to_int_clamped(0, last_count) / drum.period * drum.period
    next = last + drum.period
    Pulse {
      drum,
      load: loads[Int(drum)],
      since: if drum.strikes_on(last) { some(time - F64(last)) } else { none },
      until: if drum.strikes_on(next) { some(F64(next) - time) } else { none },
      last_kick: last_beat.speed(drum),
      next_kick: Beat { count: next, loads }.speed(drum),
    }
  })
}

// This rises from 0 to 1 during the count before a strike.
pub fn Pulse.warning(self) -> F64 { max(1.0 - (@until else 1.0), 0.0) }

// This is 1 at a strike, and soon falls to 0.
pub fn Pulse.ring(self) -> F64 { max(1.0 - (@since else ring_time) / ring_time, 0.0) }

// How far the mallets are from the drum: 0 as they strike, and 1 when they're fully drawn back.
pub fn Pulse.backswing(self) -> F64 {
  if @until is some(until) and until < swing_time { return until / swing_time }
  drawn = @warning() / (1.0 - swing_time)
  resting_backswing * (1.0 - @ring()) + (1.0 - resting_backswing) * drawn
}
