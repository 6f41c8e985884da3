// Turns the page's frames, however uneven, into the show's ticks. The page sounds all of a frame's
// cues at once, so half a count of ticks isn't enough to keep a wind-up and its strike apart.
import ./show { Cue, Show, is_strike, wind_up_ticks }
import ./ticks { ticks_per_count }

// A strike waits until its wind-up has been seen and heard for this long. That's less than a
// hurried wind-up takes, so at any usual frame rate nothing waits.
const least_warning_ms = 125

// After a longer frame than this, the count carries on from where it was.
pub const longest_frame_ms = 250

// A frame this long outlasts any wind-up.
const stall_ms = 500

// In ticks a second.
pub type Tempo = Int where it > 0

// The count whose wind-up was last sounded, and the length of the frames since the one that did so.
data Warning { count: Int, ms: Int = 0 }

pub type Conductor {
  // The part of a tick that was left over from the last frame, in thousandths.
  owed: Int = 0,
  warning: Warning? = none,
  was_stalled: Bool = false,
}
  claim 0 <= @owed < 1000

pub fn Conductor.new() -> Conductor {
  claim result.warning is none

  Conductor {}
}

// Any wind-up that's under way has been cut off, so the next frame sounds it again.
pub fn Conductor.interrupt(edit self) {
  claim @warning is none

  @warning = none
}

fn is_fair(warning: Warning?, count: Int) -> Bool {
  warning is some(given) and given.count == count and given.ms >= least_warning_ms
}

fn announces(cues: [Cue], count: Int) -> Bool {
  cues.any(cue => cue is :wind_up(beat) and beat.count == count)
}

spec fn lands(cues: [Cue], count: Int) -> Bool {
  any cue in cues { cue is :beat(beat) and beat.count == count }
}

spec fn is_within(cue: Cue, from: Int, to: Int) -> Bool {
  match cue {
    :wind_up(beat) => beat.count <= 60 and from < beat.count * ticks_per_count <= to + wind_up_ticks
    :beat(beat) => from < beat.count * ticks_per_count <= to
    else => true
  }
}

// Plays a frame that took this many milliseconds, and returns what's to be sounded at its end.
pub fn Conductor.advance(edit self, edit show: Show, ms: Size, tempo: Tempo) -> List<Cue> {
  spec played_ms = min(ms, 250)
  spec is_cut_off = ms >= 500 and not old @was_stalled

  // Every strike is sounded, and only after a fair warning that began in an earlier frame.
  claim every tick in old show.ticks + 1..=show.ticks {
    if is_strike(tick) {
      lands(result, tick / ticks_per_count)
        and not is_cut_off
        and old @warning is some(given)
        and given.count == tick / ticks_per_count
        and given.ms + played_ms >= 125
    }
  }

  // A warning is timed from a frame that really sounded it, and then runs with the clock.
  claim if @warning is some(now) {
    if not is_cut_off and old @warning is some(given) and given.count == now.count {
      now.ms == given.ms + played_ms
    } else {
      now.ms == 0 and announces(result, now.count)
    }
  }

  // No beat is sounded that didn't land, and no wind-up for a beat that's past or far off.
  claim every cue in result { is_within(cue, old show.ticks, show.ticks) }

  // The band keeps time, except for a strike whose warning is still too short, and a hurried frame
  // in which one of an opening night's pieces comes to hand. That frame ends on that very tick.
  spec due = old show.ticks + (old @owed + played_ms * tempo) / 1000
  claim old show.ticks <= show.ticks <= due
  claim if show.ticks < due and show.phase() is not :ready | :over {
    (is_strike(show.ticks + 1) and @warning is some(now) and now.ms < 125)
      or (tempo > 240 and show.is_handing_over())
  }

  claim if tempo > 240 and result.has(:hand(:handover)) { show.is_handing_over() }

  // If every frame stalls, only the first cuts a wind-up off, or no strike would ever land.
  if ms >= stall_ms and not @was_stalled { @interrupt() }
  @was_stalled = ms >= stall_ms
  elapsed = min(ms, longest_frame_ms)
  if edit @warning is some(given) { given.ms += elapsed }
  thousandths = @owed + elapsed * tempo
  @owed = thousandths % 1000
  var cues = play(edit show, thousandths / 1000, @warning, tempo > ticks_per_count)
  if show.coming_strike() is some(beat) and @warning?.count != beat.count {
    if not announces(cues, beat.count) { cues.push(:wind_up(beat)) }
    @warning = Warning { count: beat.count }
  }

  cues
}

// Plays this many ticks, but stops short of a strike that hasn't had a fair warning. Hurrying ends
// as a piece comes to hand, since a slow frame could otherwise use up most of that piece's time.
fn play(edit show: Show, ticks: Size, warning: Warning?, is_hurried: Bool) -> List<Cue> {
  claim old show.ticks <= show.ticks <= old show.ticks + ticks
  claim every cue in result { is_within(cue, old show.ticks, show.ticks) }
  claim every tick in old show.ticks + 1..=show.ticks {
    if is_strike(tick) {
      lands(result, tick / ticks_per_count) and is_fair(warning, tick / ticks_per_count)
    }
  }

  claim if show.ticks < old show.ticks + ticks and show.phase() is not :ready | :over {
    (is_strike(show.ticks + 1) and not is_fair(warning, show.count() + 1))
      or (is_hurried and show.is_handing_over())
  }

  claim if is_hurried and result.has(:hand(:handover)) { show.is_handing_over() }

  var cues = List<Cue>()
  for played in 0..ticks {
    invariant not (is_hurried and cues.has(:hand(:handover)))
    invariant show.ticks == old show.ticks + played or show.phase() is :ready | :over

    if show.ticks_to_beat() == 1
        and show.coming_strike() is some(beat)
        and not is_fair(warning, beat.count) {
      break
    }

    cues.append(show.tick())
    if is_hurried and cues.has(:hand(:handover)) { break }
  }

  cues
}

// How far a frame of this length moves the hand and the camera on.
pub fn seconds_played(ms: Size) -> F64 { F64(min(ms, longest_frame_ms)) / 1000.0 }

// How long a wind-up that's sounded now has to swell, so that it's loudest as its strike lands.
pub fn seconds_to_strike(show: Show, tempo: Tempo) -> F64 {
  max(F64(show.ticks_to_beat()) / F64(tempo), F64(least_warning_ms) / 1000.0)
}
