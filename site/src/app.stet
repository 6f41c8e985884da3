import ./dial { Dial }
import ./keys
import ./newspaper { Newspaper }
import ./play
import ./playbill { Interval, Playbill }
import ./result { Result }
import ./reviews { Reviews }
import ./rules/conductor { Conductor }
import ./rules/show { Show }
import ./speaker { Speaker, WebAudio }
import ./stage { Stage }
import ./tally { LostProperty, Tally }
import ./toolbar { Toolbar }

with Speaker = WebAudio {}

// Only the conductor moves the show on, so its claims about warnings cover the whole page.
claim never uses Show.tick except [Conductor.advance]

// Nobody should lose a tower while they're in another window, app or page.
task pause_when_away {
  loop {
    await Window.wait_for(["blur", "visibilitychange", "pagehide"])
    play.pause()
  }
}

view Page() {
  <main
    class="hall light {play.mode.name} {play.phase.name} {play.show.kind.name}"
    on.keydown={keys.press_in_hall(event)}
    on.keyup={keys.release(event)}
  >
    <Stage/>
    if play.mode == :poster {
      <Playbill/>
    } else if play.phase == :over {
      <Result/>
    } else {
      <Dial/>
      <Tally/>
      if play.is_opening_night {
        <Reviews/>
        <LostProperty/>
      }
    }
    if play.phase is :frozen | :falling | :over { <Newspaper/> }
    <Toolbar/>
    if play.mode == :paused { <Interval/> }
  </main>
}
