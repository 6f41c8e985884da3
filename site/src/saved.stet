// What the page remembers from one visit to the next.
import storage

live muted = storage.slot("muted", false)

pub live is_muted = @muted.value

pub fn toggle_sound() { @muted.set(not @is_muted) }
