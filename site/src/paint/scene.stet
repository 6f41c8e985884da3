// Paints one frame of the stage.
import browser
import ./band { paint_band, paint_warnings }
import ./brush { Brush, cream, ink }
import ./hall { paint_apron, paint_backdrop, paint_target, paint_yardstick }
import ./pieces { outline_of, paint_body }
import ../camera { Camera }
import ../hand { Hand }
import ../pulse { pulses_at }
import ../rules/body { Body }
import ../rules/geometry { Bounds, point }
import ../rules/jolt { Beat }
import ../rules/show { Show, ticks_per_count }
import ../rules/weighing { weigh }
import ../words { counts, demand }

pub fn paint_poster(pen: CanvasRenderingContext2D, camera: Camera, tower: [Body]) {
  brush = Brush(pen, camera)
  paint_backdrop(brush, camera.view())
  paint_band(brush, pulses_at(0.0, weigh(tower), Beat {}))
  for body in tower { paint_body(brush, body) }
  paint_apron(brush, camera.view())
}

pub fn paint_show(
  pen: CanvasRenderingContext2D,
  camera: Camera,
  show: Show,
  hand: Hand,
  best: Int,
) {
  brush = Brush(pen, camera)
  pulses = pulses_at(show.time(), show.loads, show.last_beat)
  paint_backdrop(brush, camera.view())
  paint_yardstick(brush, camera.view(), F64(best) / 100.0)
  paint_band(brush, pulses)
  for index, body in show.pile.bodies {
    lift = if index == show.pile.bodies.size - 1 { hand.descent } else { 0.0 }
    brush.at(0.0, lift, 0.0, () => paint_body(brush, body))
  }

  paint_hand(brush, camera.view(), show, hand)
  if show.next_review() is some(review) {
    paint_target(brush, camera.view(), F64(review.target) / 100.0, demand(review))
  }

  paint_warnings(brush, pulses)
  paint_apron(brush, camera.view())
}

// The piece in hand hangs from a rope, above a ghost that shows where it would be set down.
fn paint_hand(brush: Brush, view: Bounds, show: Show, hand: Hand) {
  landing = show.landing(hand.hold()) else return
  var held = show.held(hand.hold()) else return
  held.move_by(point(0.0, max(landing.position.y + 0.12 - held.position.y, 0.0)), turn: hand.twist)
  brush.faded(0.3, () => paint_body(brush, landing))
  brush.pen.set_line_dash([0.06, 0.06])
  brush.line(cream, 0.02, outline_of(landing))
  brush.line("#f7ecd280", 0.015, "M{held.position.x} {landing.bounds.bottom} V{held.position.y}")
  brush.pen.set_line_dash(List<F64>())
  brush.rod("#d9c08e", 0.025, "M{held.position.x} {view.top + 1.0} V{held.position.y}")
  paint_body(brush, held)
  if show.ticks_left() is some(ticks) { paint_tag(brush, view, held, ticks) }
}

// A tag on the rope counts down to the withdrawal, and turns red for the last count.
fn paint_tag(brush: Brush, view: Bounds, held: Body, ticks_left: Int) {
  size = 0.16 + view.top * 0.016
  brush.at(held.position.x, min(held.bounds.top + size * 1.2, view.top - size), 0.0, () => {
    color = if ticks_left > ticks_per_count { cream } else { "#f2705a" }
    brush.slab(color, size * 0.9, -size * 0.6, size * 0.6, radius: size * 0.2)
    brush.write(ink, counts(ticks_left), 0.0, 0.0, size)
  })
}
