// The buttons along the front of the stage.
import icons { Icon }
import ./play
import ./saved
import ./sound
import ./stage { focus_stage }

pub view Toolbar() {
  <div class="toolbar">
    if play.is_under_way {
      <Tool disabled={not play.has_piece} on.use={play.turn()}>
        <Icon name={icons.rotate_cw}/>"Turn"
      </Tool>
      if play.is_opening_night { <MoreTime/> }
      <Tool
        disabled={not play.can_hurry}
        aria-pressed={play.is_hurried}
        on.use={play.toggle_hurry()}
      >
        <Icon name={icons.fast_forward}/>"Hurry"
      </Tool>
      <Tool on.use={play.pause()}><Icon name={icons.pause}/>"Pause"</Tool>
    }
    <Tool on.use={sound.toggle_mute()}>
      if saved.is_muted {
        <Icon name={icons.volume_x}/>"Unmute"
      } else {
        <Icon name={icons.volume_2}/>"Mute"
      }
    </Tool>
  </div>
}

view MoreTime() {
  <Tool class="more-time" disabled={not play.can_extend} on.use={play.extend()}>
    <Icon name={icons.hourglass}/>"More time "
    <span class="remaining">{play.show.deliveries.extensions_left}</span>
    <span class="sr-only">" left"</span>
  </Tool>
}

fn is_inside(event: PointerEvent) -> Bool {
  0.0 <= event.x <= event.width and 0.0 <= event.y <= event.height
}

// A browser sends no click for a tap while another finger is down, so a tap counts as it's lifted.
view Tool(on.use, disabled: Bool = false, children: view(), ...button) {
  var is_tapped = false

  fn act() {
    on.use()
    if play.is_running { focus_stage() }
  }

  fn lift(event: PointerEvent) {
    @is_tapped = event.touch and is_inside(event) and not disabled
    if @is_tapped { act() }
  }

  // A lone finger's click is called off, and not just ignored, since it would go to whatever is
  // there by then, such as the Interval card.
  <button
    ...
    disabled={disabled}
    on.pointerup={lift(event)}
    on.touchend={if @is_tapped { event.prevent_default() }}
    on.click={act()}
  >
    children()
  </button>
}
