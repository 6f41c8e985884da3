// Where the player is holding the next piece, whether by the pointer or by the arrow keys.
import math { pi }
import ./camera { Camera }
import ./rules/drums { row_reach }
import ./rules/geometry { Point, point }
import ./rules/show { Hold }

// A tap on an arrow key nudges the piece. If the key stays down, the piece glides.
const nudge = 0.05
const seconds_before_glide = 0.15
const glide_speed = 2.4

pub type Hand {
  at: Point = point(0.0, 2.2),
  turns: Int = 0,
  // This is in pixels, so that the piece stays under the pointer while the camera pulls back.
  pointer: Point? = none,
  arrows: List<Point> = [],
  seconds_steered: F64 = 0.0,
  // These two are only for show: the angle by which the picture lags behind a turn, and the height
  // that the last piece still seems to have to descend.
  pub readonly twist: F64 = 0.0,
  pub readonly descent: F64 = 0.0,
}

pub fn Hand.new() -> Hand { Hand {} }

pub fn Hand.hold(self) -> Hold { Hold { at: @at, turns: @turns } }

pub fn Hand.follow(edit self, pixel: Point, camera: Camera) {
  @pointer = pixel
  @at = camera.to_stage(pixel)
}

pub fn Hand.stop_following(edit self) { @pointer = none }

pub fn Hand.press_arrow(edit self, direction: Point) {
  if @arrows.has(direction) { return }
  if @arrows.is_empty() { @seconds_steered = 0.0 }
  @stop_following()
  @arrows.push(direction)
  @at += direction * nudge
}

pub fn Hand.release_arrow(edit self, direction: Point) { @arrows.retain(it => it != direction) }

pub fn Hand.release_arrows(edit self) { @arrows.clear() }

pub fn Hand.turn(edit self) {
  @turns = (@turns + 1) % 4
  @twist += pi / 2.0
}

// Lets go of a piece that lands at `landing_y`, and moves up to be clear of a tower this high.
pub fn Hand.let_go(edit self, landing_y: F64, tower_top: F64) {
  @descent = max(@at.y - landing_y, 0.0)
  @at.y = tower_top + 1.3
  @turns = 0
}

// The piece has been taken away, and the next comes upright.
pub fn Hand.give_up(edit self) { @turns = 0 }

pub fn Hand.advance(edit self, seconds: F64, camera: Camera) {
  if @pointer is some(pixel) { @at = camera.to_stage(pixel) }
  @seconds_steered += seconds
  if @seconds_steered > seconds_before_glide {
    for direction in @arrows { @at += direction * (glide_speed * seconds) }
  }

  highest = camera.view().top - 1.2
  @at = point(@at.x.clamp(-row_reach, row_reach), max(min(@at.y, highest), 0.0))
  @twist *= (-22.0 * seconds).exp()
  @descent = max(@descent * (-22.0 * seconds).exp() - 3.0 * seconds, 0.0)
}
