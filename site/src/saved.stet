// What the page remembers from one visit to the next.
import storage

type Centimeters = Int where it >= 0

const no_record: Centimeters = 0

live muted = storage.slot("muted", false)
live record = storage.slot("best", no_record)

pub live is_muted = @muted.value
pub live best = @record.value

pub fn toggle_sound() { @muted.set(not @is_muted) }

// Returns whether the height is a new best.
pub fn note_score(height: Int) -> Bool {
  if height <= @best { return false }
  @record.change(it => it = max(it, height))
  true
}
