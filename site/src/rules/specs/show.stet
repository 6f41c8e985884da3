// What `Show.tick` promises, of the show before and after one tick and the cues that it returns.
// This is a check on the code, so it gives the rules in its own words, with their numbers bare.
part of show

spec fn is_running(show: Show) -> Bool { show.phase() is not :ready | :over }

// The count and its beats

pub spec fn is_strike(tick: Int) -> Bool {
  tick % ticks_per_count == 0
    and 0 < tick <= finale_tick
    and any drum: Drum { tick / ticks_per_count % drum.period == 0 }
}

// No tick is skipped, and before the first piece or after the curtain nothing happens at all.
spec fn keeps_the_count(before: Show, after: Show, cues: [Cue]) -> Bool {
  after.kind == before.kind
    and if is_running(before) {
      after.ticks == before.ticks + 1
    } else {
      identical(after, before) and cues.is_empty()
    }
}

// Every strike is announced half a count ahead and again as it lands.
spec fn announces_each_strike(before: Show, after: Show, cues: [Cue]) -> Bool {
  winds_up = if is_running(before) and is_strike(after.ticks + wind_up_ticks) {
    any cue in cues {
      cue is :wind_up(beat) and beat.count * ticks_per_count == after.ticks + wind_up_ticks
    }
  }

  lands = if is_running(before) and is_strike(after.ticks) {
    any cue in cues {
      cue is :beat(beat) and beat.count * ticks_per_count == after.ticks
    }
  }

  winds_up and lands
}

// Nothing else is announced, and a beat reports the loads that are on the drums as it lands.
spec fn announces_nothing_else(after: Show, cues: [Cue]) -> Bool {
  every cue in cues {
    is_on_time(cue, after.ticks)
      and if cue is :wind_up(beat) | :beat(beat) { beat.loads == after.loads }
  }
}

// A wind-up comes half a count before its beat, and there's neither for any count but 1 to 60.
spec fn is_on_time(cue: Cue, tick: Int) -> Bool {
  match cue {
    :wind_up(beat) => 1 <= beat.count <= 60 and beat.count * ticks_per_count == tick + wind_up_ticks
    :beat(beat) => 1 <= beat.count <= 60 and beat.count * ticks_per_count == tick
    else => true
  }
}

// The furniture

// It takes one step of the physics. It's then jolted once, by the very beat that's heard and drawn,
// and otherwise not at all.
spec fn jolts_only_by_its_beat(before: Show, after: Show, cues: [Cue]) -> Bool {
  stepped = before.pile.stepped()
  with_a_beat = every cue in cues {
    if cue is :beat(beat) {
      beat.loads == weigh(stepped.bodies)
        and beat == after.last_beat
        and identical(after.pile, stepped.jolted(beat))
    }
  }

  without_one = if not cues.any(cue => cue is :beat(_)) {
    identical(
      after.pile,
      if before.phase() is :ready | :frozen | :over { before.pile } else { stepped },
    )
  }

  with_a_beat and without_one
}

// There are no hidden shoves: furniture at rest is changed by nothing but a strike.
spec fn leaves_a_still_pile_alone(before: Show, after: Show) -> Bool {
  if before.pile.is_still() and not is_strike(after.ticks) { identical(after.pile, before.pile) }
}

// That goes for each stack by itself, whatever the other stacks and the other drums are doing.
spec fn leaves_each_resting_stack_alone(before: Show, after: Show) -> Bool {
  stepped = before.pile.stepped()
  every stack: List<Bool> {
    if is_undisturbed(stack, before.pile.bodies)
        and escapes_strike(stack, after.ticks, stepped.bodies) {
      is_unchanged(stack, before.pile.bodies, after.pile.bodies)
    }
  }
}

spec fn escapes_strike(stack: [Bool], tick: Int, bodies: [Body]) -> Bool {
  not is_strike(tick)
    or is_spared(stack, Beat { count: tick / ticks_per_count }, bearing_contacts(bodies))
}

// The deliveries

// The pieces are the same, no extension is spent or given back, and a rehearsal has no arrivals or
// withdrawals.
spec fn keeps_the_pieces(before: Show, after: Show) -> Bool {
  after.pile.bodies.size == before.pile.bodies.size
    and after.deliveries.pieces == before.deliveries.pieces
    and after.deliveries.extensions_left == before.deliveries.extensions_left
    and if after.kind is :rehearsal { after.deliveries == before.deliveries }
}

// A piece that comes to hand on an opening night has a whole count or more left.
spec fn hands_over_with_a_whole_count(before: Show, after: Show, cues: [Cue]) -> Bool {
  is_night = after.kind is :opening_night
  cues_the_handover = cues.has(:hand(:handover)) == (is_running(before) and after.is_handing_over())
  has_a_count = if is_night and before.in_hand() is none and after.in_hand() is not none {
    cues.has(:hand(:handover)) and after.ticks_left() is some(left) and left >= ticks_per_count
  }

  cues_the_handover and has_a_count
}

// It then stays until that time is up, and no piece is withdrawn that wasn't in hand.
spec fn withdraws_just_on_the_deadline(before: Show, after: Show, cues: [Cue]) -> Bool {
  stays = if after.kind is :opening_night and is_running(before) and before.in_hand() is not none {
    before.ticks_left() is some(left)
      and if left == 1 {
        cues.has(:hand(:withdrawal))
      } else {
        after.in_hand() == before.in_hand() and after.ticks_left() == left - 1
      }
  }

  is_withdrawn_on_time = if cues.has(:hand(:withdrawal)) {
    before.in_hand() is not none and before.ticks_left() == 1
  }

  stays and is_withdrawn_on_time
}

// The marks and the score

spec fn is_reviewed(show: Show) -> Bool {
  is_running(show) and show.kind is :opening_night and show.critics.is_up_to(show.count())
}

// The critics read what's standing before the jolt, and a mark is the lower of two readings.
spec fn marks_what_is_standing(before: Show, after: Show) -> Bool {
  stepped = before.pile.stepped()
  is_reading = is_reviewed(before) and (before.ticks + 1) % ticks_per_count == 0
  first_reading = if is_reading and after.count() is 12 | 20 | 30 {
    after.critics.first_reading == standing_height(stepped.bodies)
  }

  second_reading = if is_reading and after.count() is 13 | 21 | 31 {
    before.critics.first_reading is some(first)
      and after.critics.marks.last()?.height == min(first, standing_height(stepped.bodies))
  }

  first_reading and second_reading
}

// They miss no reading, and take none between counts or in a rehearsal. No star is taken back.
spec fn keeps_the_marks(before: Show, after: Show) -> Bool {
  misses_none = if is_reviewed(before) and not after.is_over {
    after.critics.is_up_to(after.count())
  }

  is_between_counts = after.ticks % ticks_per_count != 0 and not after.is_over
  adds_none = if is_between_counts or after.kind is :rehearsal { after.critics == before.critics }
  misses_none and adds_none and after.critics.keeps(before.critics)
}

// The curtain falls only once. The score is the height that's standing then, and is the last mark.
spec fn scores_at_the_curtain(before: Show, after: Show, cues: [Cue]) -> Bool {
  falls_once = cues.has(:curtain) == (after.is_over and not before.is_over)
  is_measured = if cues.has(:curtain) { after.height == standing_height(after.pile.bodies) }
  is_marked = if is_reviewed(before) and after.is_over {
    after.critics.marks.size == 4 and after.critics.marks[3].height == after.height
  }

  falls_once and is_measured and is_marked
}
