import icons { Icon }
import ./dial { Dial }
import ./keys
import ./play
import ./playbill { Interval, Playbill }
import ./stage { Stage, focus_stage }
import ./tally { Tally }

// Nobody should lose a tower while they're in another window.
task pause_when_away {
  loop {
    await Window.wait_for(["blur"])
    play.pause()
  }
}

view Page() {
  <main class="hall light" on.keydown={keys.press(event)} on.keyup={keys.release(event)}>
    <Stage/>
    if play.mode == :poster {
      <Playbill/>
    } else {
      <Dial/>
      <Tally/>
      <Toolbar/>
    }
    if play.mode == :paused { <Interval/> }
  </main>
}

view Toolbar() {
  <div class="toolbar">
    <button
      disabled={not play.has_piece}
      on.click={
        play.turn()
        focus_stage()
      }
    >
      <Icon name={icons.rotate_cw}/>"Turn"
    </button>
    <button disabled={not play.is_running} on.click={play.pause()}>
      <Icon name={icons.pause}/>"Pause"
    </button>
  </div>
}
