// The buttons along the front of the stage.
import icons { Icon }
import ./play
import ./saved
import ./stage { focus_stage }

// A tap's click comes no later than this after the finger is lifted.
const click_delay = 500ms

pub view Toolbar() {
  <div class="toolbar">
    if play.is_under_way {
      <Tool disabled={not play.has_piece} on.use={play.turn()}>
        <Icon name={icons.rotate_cw}/>"Turn"
      </Tool>
      if play.is_opening_night { <MoreTime/> }
      <Tool
        disabled={not play.can_hurry}
        aria-pressed={play.is_hurried}
        on.use={play.toggle_hurry()}
      >
        <Icon name={icons.fast_forward}/>"Hurry"
      </Tool>
      <button on.click={play.pause()}><Icon name={icons.pause}/>"Pause"</button>
    }
    <Tool on.use={play.toggle_sound()}>
      if saved.is_muted {
        <Icon name={icons.volume_x}/>"Unmute"
      } else {
        <Icon name={icons.volume_2}/>"Mute"
      }
    </Tool>
  </div>
}

view MoreTime() {
  // A browser sends no click for a tap while another finger is dragging the piece. So a tap counts
  // as it's lifted, and any click that follows is the same press.
  action tap() {
    restart if running

    play.extend()
    await sleep(click_delay)
  }

  <Tool
    class="more-time"
    disabled={not play.can_extend}
    on.pointerup={if event.touch and is_inside(event) { tap() }}
    on.use={if not tap.running { play.extend() }}
  >
    <Icon name={icons.hourglass}/>"More time "
    <span class="remaining">{play.show.deliveries.extensions_left}</span>
    <span class="sr-only">" left"</span>
  </Tool>
}

fn is_inside(event: PointerEvent) -> Bool {
  0.0 <= event.x <= event.width and 0.0 <= event.y <= event.height
}

view Tool(on.use, children: view(), ...button) {
  <button
    ...
    on.click={
      on.use()
      if play.is_running { focus_stage() }
    }
  >
    children()
  </button>
}
