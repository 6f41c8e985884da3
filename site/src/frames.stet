// The frame loop, which moves the camera and the show on, and paints the stage.
import browser
import page
import ./camera { Framing, Viewport }
import ./canvas { fit_to_screen }
import ./paint/scene { paint_poster, paint_show }
import ./play
import ./poster { poster_tower }
import ./rules/conductor { seconds_played }
import ./saved
import ./sound

pub var framing = Framing()

pub fn animate(stage: HTMLCanvasElement) {
  pen = stage.get_context("2d", alpha: false) else return
  tower = poster_tower()
  var last_frame = await next_frame_ms()
  loop {
    now = await next_frame_ms()
    (width, height) = fit_to_screen(stage)
    advance(max(now - last_frame, 0), Viewport { width, height, clearing: page.rect(".clearing") })
    last_frame = now
    if play.mode == :poster {
      paint_poster(pen, @framing.camera, tower)
    } else {
      paint_show(pen, @framing.camera, play.show, play.hand, saved.best(play.show.kind))
    }
  }
}

fn advance(ms: Size, viewport: Viewport) {
  @framing.follow(play.show, viewport, seconds_played(ms))
  is_sound_steady = sound.listen(ms)
  play.advance(ms, @framing.camera, is_sound_steady)

  // The critics' line may have just moved up, and this frame has to show it.
  @framing.follow(play.show, viewport, 0.0)
}

// Rounding the clock, and not each frame's length, keeps the count from drifting.
fn next_frame_ms() -> Int { (await Window.next_frame()).round().to_int_clamped() }
