// The cards that explain the game: one before the show, and one while it's paused.
import widgets/dialog
import ./keys
import ./play
import ./pointer
import ./rules/show { ShowKind }
import ./saved
import ./sound
import ./stage { focus_stage }
import ./words { meters, stars_out_of_four }

pub fn raise_curtain(kind: ShowKind) {
  sound.switch_on()
  play.start(kind)
  focus_stage()
}

fn carry_on() {
  sound.switch_on()
  play.resume()
  focus_stage()
}

pub view Playbill() {
  <section class="placard playbill">
    <p class="eyebrow">"One minute only"</p>
    <h1>"Still Standing " <span>"at Sixty"</span></h1>
    <p>
      "Stack furniture on five drums, which strike every 2nd, 3rd, 4th, 5th and 6th count. "
      "Weight muffles a drum."
    </p>
    <p><strong>"On sixty all five strike. You score the height that's still standing."</strong></p>
    <div class="offers">
      for kind in ShowKind.all { <Offer kind={kind}/> }
    </div>
  </section>
  <section class="placard programme">
    <p>
      <strong>"Opening night: "</strong>
      "pieces arrive on the silent counts, and each has to be down six counts later. "
      "Late and fallen ones go to lost property, which sends one back on 47, 49 and 53."
    </p>
    <p>
      <strong>"More time (T) "</strong>
      "adds two counts, three times a night, if the next piece can spare them."
    </p>
    <p>
      <strong>"The critics "</strong>
      "give a star for 3 m on twelve, 5 m on twenty and 7 m on thirty, if it's still there a count "
      "later, and a fourth for a score of 9 m."
    </p>
    <p><strong>"Rehearsal: "</strong>"no deadlines, no lost property and no critics."</p>
    <Instructions/>
  </section>
}

view Offer(kind: ShowKind) {
  live is_first = kind == :opening_night
  live has_record = saved.best(kind) > 0 or (@is_first and saved.most_stars > 0)

  <div class="offer {kind.name}">
    <button class.primary={@is_first} autofocus={@is_first} on.click={raise_curtain(kind)}>
      {kind.title}
    </button>
    if @has_record {
      <p>"House record: {meters(saved.best(kind))}"</p>
      if @is_first { <p>"Best: {stars_out_of_four(saved.most_stars)}"</p> }
    }
  </div>
}

pub view Interval() {
  <dialog.Dialog
    class="placard"
    aria-label="Interval"
    on.close={carry_on()}
    on.pointerdown={pointer.press_on_card(event)}
    on.keydown={if keys.press_on_card(event) { carry_on() }}
  >
    <h2>"Interval"</h2>
    <p>"The band is holding at {play.count}."</p>
    <button class="primary" autofocus on.click={carry_on()}>"Carry on"</button>
    <button on.click={raise_curtain(play.show.kind)}>"Start over"</button>
    <button on.click={play.return_to_playbill()}>"Playbill"</button>
    <Instructions has_more_time={play.is_opening_night}/>
  </dialog.Dialog>
}

view Instructions(has_more_time: Bool = false) {
  <dl class="instructions">
    <dt>"Move"</dt> <dd>"Point, drag or arrows"</dd>
    <dt>"Turn"</dt> <dd>"Right-click or R"</dd>
    <dt>"Set down"</dt> <dd>"Click, let go or Space"</dd>
    if has_more_time { <dt>"More time"</dt> <dd>"T"</dd> }
    <dt>"Hurry, pause"</dt> <dd>"H, P"</dd>
  </dl>
}
