// The cards that explain the game: one before the show, and one while it's paused.
import widgets/dialog
import ./play
import ./saved
import ./stage { focus_stage }
import ./words { meters }

pub fn raise_curtain() {
  play.start()
  focus_stage()
}

fn carry_on() {
  play.resume()
  focus_stage()
}

pub view Playbill() {
  <section class="placard playbill">
    <p class="eyebrow">"One minute only"</p>
    <h1>"Still Standing " <span>"at Sixty"</span></h1>
    <p>
      "Stack furniture on five drums, which strike every 2nd, 3rd, 4th, 5th and 6th count. "
      "Weight muffles a drum."
    </p>
    <p><strong>"On sixty all five strike. You score the height that's still standing."</strong></p>
    <button class="primary" autofocus on.click={raise_curtain()}>"Take the stage"</button>
    <Instructions/>
    if saved.best > 0 { <p>"House record: {meters(saved.best)}"</p> }
  </section>
}

pub view Interval() {
  <dialog.Dialog
    class="placard"
    aria-label="Interval"
    on.close={carry_on()}
    on.keydown={if event.key is "p" | "P" and not event.repeat { carry_on() }}
  >
    <h2>"Interval"</h2>
    <p>"The band is holding at {play.count}."</p>
    <button class="primary" autofocus on.click={carry_on()}>"Carry on"</button>
    <button on.click={raise_curtain()}>"Start over"</button>
    <Instructions/>
  </dialog.Dialog>
}

view Instructions() {
  <dl class="instructions">
    <dt>"Move"</dt> <dd>"Point, drag or arrows"</dd>
    <dt>"Turn"</dt> <dd>"Right-click or R"</dd>
    <dt>"Set down"</dt> <dd>"Click, let go or Space"</dd>
    <dt>"Hurry, pause"</dt> <dd>"H, P"</dd>
  </dl>
}
