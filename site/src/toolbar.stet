// The buttons along the front of the stage.
import icons { Icon }
import ./play
import ./saved
import ./stage { focus_stage }

pub view Toolbar() {
  <div class="toolbar">
    if play.is_under_way {
      <Tool disabled={not play.has_piece} on.use={play.turn()}>
        <Icon name={icons.rotate_cw}/>"Turn"
      </Tool>
      <Tool
        disabled={not play.can_hurry}
        aria-pressed={play.is_hurried}
        on.use={play.toggle_hurry()}
      >
        <Icon name={icons.fast_forward}/>"Hurry"
      </Tool>
      <button on.click={play.pause()}><Icon name={icons.pause}/>"Pause"</button>
    }
    <Tool on.use={play.toggle_sound()}>
      if saved.is_muted {
        <Icon name={icons.volume_x}/>"Unmute"
      } else {
        <Icon name={icons.volume_2}/>"Mute"
      }
    </Tool>
  </div>
}

view Tool(on.use, children: view(), ...button) {
  <button
    ...
    on.click={
      on.use()
      if play.is_running { focus_stage() }
    }
  >
    children()
  </button>
}
