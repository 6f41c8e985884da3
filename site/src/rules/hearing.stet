// Follows the browser's sound as it comes and goes, and decides when its loss pauses the show.

// After a loss has paused the show, the sound isn't back until the band has played this long with
// it. That's time enough for a wind-up and its strike, so a browser that takes the sound away as
// soon as it's given can't hold the count still.
const recovery_ms = 250

pub type Hearing {
  // The unbroken stretch of sound that was last noticed, or none for silence.
  pub readonly stretch: Int? = none,
  // How long the band has played in this stretch.
  heard_ms: Int = 0,
  is_recovering: Bool = false,
}
  claim if @stretch is none { @heard_ms == 0 }

pub fn Hearing.new() -> Hearing {
  claim result.stretch is none and not result.is_recovering

  Hearing {}
}

// Returns whether the show has to pause. The sound is wanted while an unmuted show is running.
pub fn Hearing.notice(edit self, stretch: Int?, is_wanted: Bool) -> Bool {
  spec is_loss = old @stretch is not none and stretch != old @stretch
  claim result == (is_loss and is_wanted and not old @is_recovering)
  claim @stretch == stretch and @is_recovering == (result or old @is_recovering)
  claim @heard_ms == if stretch == old @stretch { old @heard_ms } else { 0 }

  // A browser that's withholding its sound, or only now giving it, never stops the show.
  claim if old @stretch is none { not result }

  if stretch == @stretch { return false }
  pauses = @stretch is not none and is_wanted and not @is_recovering
  @stretch = stretch
  @heard_ms = 0
  if pauses { @is_recovering = true }
  pauses
}

// The band has played for this long, and the sound hasn't changed.
pub fn Hearing.play_for(edit self, ms: Size) {
  claim @stretch == old @stretch
  claim @heard_ms == old @heard_ms + (if @stretch is none { 0 } else { ms })
  claim @is_recovering == (old @is_recovering and (@stretch is none or @heard_ms < 250))

  if @stretch is none { return }
  @heard_ms += ms
  if @heard_ms >= recovery_ms { @is_recovering = false }
}
