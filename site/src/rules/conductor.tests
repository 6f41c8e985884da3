import ./helpers { place_on, play_to_tick }

fn started() -> Show {
  var show = Show(1)
  place_on(edit show, 0.0, 0.0)
  show
}

// The time from each wind-up to its strike, in a whole show that's played at a steady frame rate.
fn warnings_at(frame_ms: Size, tempo: Tempo) -> List<Int> {
  var show = started(), conductor = Conductor(), since_wind_up = 0, warnings = List<Int>()
  while show.count() < 60 {
    since_wind_up += frame_ms
    for cue in conductor.advance(edit show, frame_ms, tempo) {
      if cue is :wind_up(beat) and not beat.is_silent() { since_wind_up = 0 }
      if cue is :beat(beat) and not beat.is_silent() { warnings.push(since_wind_up) }
    }
  }

  warnings
}

test "at any steady frame rate, all 44 strikes land, each well after its wind-up" {
  warnings = warnings_at(each(1, 16, 100, 124, 125, 249, 250, 499, 500, 5000), each(240, 720))
  expect warnings.size == 44 and warnings.all(ms => ms >= 125)
}

test "at 25 frames a second or more, the band never waits and never repeats a wind-up" {
  (frame_ms, tempo) = (each(7, 16, 17, 33, 40), each(240, 720))
  var show = started(), conductor = Conductor(), clock = 0, cues = List<Cue>()
  while show.count() < 60 {
    cues.append(conductor.advance(edit show, frame_ms, tempo))
    clock += frame_ms
    expect show.ticks == clock * tempo / 1000
  }

  expect cues.count(cue => cue is :wind_up(_)) == 60
}

type FrameLength = Int where 0 <= it <= 1200
data Frame { ms: FrameLength, is_hurried: Bool, is_interrupted: Bool }

test "however the frames fall, a listener hears each strike approach, and then hears it land" (
  pattern: List<Frame>,
) {
  // The pattern repeats, with two plain frames between repeats so that the show can get on.
  frames = pattern + List.filled(2, Frame { ms: 125, is_hurried: false, is_interrupted: false })
  var show = started(), conductor = Conductor(), struck = List<Int>()
  var clock = 0, heard_at: Int? = none, awaited: Int? = none
  while show.count() < 60 {
    for frame in frames {
      if frame.is_interrupted {
        conductor.interrupt()
        heard_at = none
      }

      clock += frame.ms
      for cue in conductor.advance(edit show, frame.ms, if frame.is_hurried { 720 } else { 240 }) {
        if cue is :wind_up(beat) and not beat.is_silent() {
          expect awaited is none or awaited == beat.count
          (awaited, heard_at) = (beat.count, clock)
        } else if cue is :beat(beat) and not beat.is_silent() {
          expect awaited.take() == beat.count and clock - (heard_at else clock) >= 125
          struck.push(beat.count)
        }
      }
    }
  }

  counts = List.filled_by(60, index => index + 1)
  expect struck == counts.filter(count => [2, 3, 5].any(period => count % period == 0))
  expect awaited is none
}

test "a wind-up swells for the time that's left, but never less than the strike will wait" {
  (tick, tempo, seconds) =
    each((360, 240, 0.5), (420, 240, 0.25), (372, 720, 0.15), (479, 240, 0.125))
  var show = started()
  _ = play_to_tick(edit show, tick)
  expect seconds_to_strike(show, tempo) == seconds
}

test "a piece that comes to hand in a hurried frame has all of its time left at that frame's end" {
  frame_ms = each(16, 100, 250, 5000)
  var show = Show(1, kind: :opening_night), conductor = Conductor(), left = List<Int?>()
  place_on(edit show, 0.0, 0.0)
  while show.count() < 19 {
    if conductor.advance(edit show, frame_ms, 720).has(:hand(:handover)) {
      left.push(show.ticks_left())
    }
  }

  expect left == [6 * 240, 5 * 240, 3 * 240, 240]
}
