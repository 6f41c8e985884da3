// What the page remembers from one visit to the next.
import storage
import ./rules/critics { Records }
import ./rules/show { Show, ShowKind }

type Centimeters = Int where it >= 0

const no_record: Centimeters = 0

live muted = storage.slot("muted", false)
live rehearsal_record = storage.slot("best", no_record)
live night_records = storage.slot("opening_night", Records {})

pub live is_muted = @muted.value
pub live most_stars = @night_records.value.stars

pub fn toggle_sound() { @muted.set(not @is_muted) }

pub fn best(kind: ShowKind) -> Int {
  match kind {
    :opening_night => @night_records.value.height
    :rehearsal => @rehearsal_record.value
  }
}

// Returns whether the finished show's height is a new best for its kind.
pub fn note_score(show: Show) -> Bool {
  (height, stars) = (show.height, show.critics.stars())
  is_new_best = height > best(show.kind)
  match show.kind {
    :opening_night => @night_records.change(it => it = it.after(height, stars))
    :rehearsal => if is_new_best { @rehearsal_record.change(it => it = max(it, height)) }
  }

  is_new_best
}
