// The timetable, as the claims in deliveries.stet and show.stet speak of it. This is a check on the
// code, so it gives the rules in its own words, with their numbers bare.
part of deliveries

spec fn is_turn(count: Int) -> Bool {
  count is 1 | 7 | 11 | 13 | 17 | 19 | 23 | 29 | 31 | 37 | 41 | 43 | 47 | 49 | 53
}

// What holds once an opening night's count has started. Pieces arrive only on odd counts, so their
// deadlines are two counts apart: one for the empty hand, and one for the next piece. That goes for
// pieces that may yet arrive, too. Only the first piece in line can have had more than six counts.
pub spec fn Deliveries.is_on_schedule(self, tick: Int) -> Bool {
  most_extra = 2 * (3 - @extensions_left)
  @hand_tick <= tick + ticks_per_count and every index, arrival in @waiting {
    arrival.deadline is some(deadline)
      and deadline % (2 * ticks_per_count) == ticks_per_count
      and tick < deadline <= 59 * ticks_per_count
      and deadline <= tick + (6 + (if index == 0 { most_extra } else { 0 })) * ticks_per_count
      and (every count in 0..60 {
        if is_turn(count) and count * ticks_per_count > tick {
          deadline < (count + 6) * ticks_per_count
        }
      })
      and deadline >= @hand_tick + ticks_per_count
      and every earlier in 0..index { (@waiting[earlier].deadline else deadline) < deadline }
  }
}

// Whether a piece can be kept until this deadline, and still leave a whole count in hand to each
// that's behind it or may yet arrive.
pub spec fn Deliveries.has_room_for(self, deadline: Int, tick: Int) -> Bool {
  deadline <= 59 * ticks_per_count
    and (every index in 1..@waiting.size {
      @waiting[index].deadline is some(next) and deadline + 2 * ticks_per_count <= next
    })
    and every count in 0..60 {
      if is_turn(count) and count * ticks_per_count > tick {
        deadline + 2 * ticks_per_count <= (count + 6) * ticks_per_count
      }
    }
}
