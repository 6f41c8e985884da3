fn after_a_pause() -> Hearing {
  var hearing = Hearing()
  expect not hearing.notice(0, true) and hearing.notice(none, true)
  hearing
}

test "sound that's slow to start, or never starts, is no loss" {
  var hearing = Hearing()
  expect not hearing.notice(none, true)
  hearing.play_for(5000)
  expect not hearing.notice(none, true) and not hearing.notice(0, true)
}

test "a loss pauses the show even if the sound is back by the next frame" {
  var hearing = Hearing()
  expect not hearing.notice(0, true) and hearing.notice(1, true)
}

test "a loss while the show is muted doesn't pause it, then or after unmuting" {
  var hearing = Hearing()
  expect not hearing.notice(0, true)
  expect not hearing.notice(none, false) and not hearing.notice(none, true)
}

test "a second loss pauses the show if the band has had a quarter of a second of sound" {
  (ms, pauses) = each((0, false), (249, false), (250, true), (9000, true))
  var hearing = after_a_pause()
  hearing.play_for(1000)
  expect not hearing.notice(1, true)
  hearing.play_for(ms)
  expect hearing.notice(none, true) == pauses
}

test "sound that only flickers never pauses the show again" (flickers: List<u8>) {
  var hearing = after_a_pause()
  for index, ms in flickers {
    expect not hearing.notice(index + 1, true)
    hearing.play_for(ms % 250)
    expect not hearing.notice(none, true)
  }
}
