// Paints one frame of the stage.
import browser
import ./band { paint_band, paint_warnings }
import ./brush { Brush, cream, ink }
import ./hall { paint_apron, paint_backdrop, paint_target, paint_yardstick }
import ./pieces { outline_of, paint_body }
import ../camera { Camera }
import ../hand { Hand }
import ../pulse { pulses_at }
import ../rules/body { Body }
import ../rules/geometry { Bounds, point }
import ../rules/jolt { Beat }
import ../rules/show { Show }
import ../rules/ticks { ticks_per_count }
import ../rules/weighing { weigh }
import ../words { counts, demand }

pub fn paint_poster(pen: CanvasRenderingContext2D, camera: Camera, tower: [Body]) {
  brush = Brush(pen, camera)
  paint_backdrop(brush, camera.view())
  paint_band(brush, pulses_at(0.0, weigh(tower), Beat {}))
  for body in tower { paint_body(brush, body) }
  paint_apron(brush, camera.view())
}

pub fn paint_show(
  pen: CanvasRenderingContext2D,
  camera: Camera,
  show: Show,
  hand: Hand,
  best: Int,
) {
  brush = Brush(pen, camera)
  pulses = pulses_at(show.time(), show.loads, show.last_beat)
  paint_backdrop(brush, camera.view())
  paint_yardstick(brush, camera.view(), F64(best) / 100.0)
  paint_band(brush, pulses)
  for index, body in show.pile.bodies {
    lift = if index == show.pile.bodies.size - 1 { hand.descent } else { 0.0 }
    brush.at(0.0, lift, 0.0, () => paint_body(brush, body))
  }

  held = paint_hand(brush, camera.view(), show, hand)
  words = show.next_review().map(review => {
    paint_target(brush, camera.view(), F64(review.target) / 100.0, demand(review))
  })

  if held is some(body) and show.ticks_left() is some(ticks) {
    paint_tag(brush, camera.view(), body, ticks, words)
  }

  paint_warnings(brush, pulses)
  paint_apron(brush, camera.view())
}

// The piece in hand hangs from a rope, above a ghost that shows where it would be set down. Returns
// the piece as it hangs.
fn paint_hand(brush: Brush, view: Bounds, show: Show, hand: Hand) -> Body? {
  landing = try show.landing(hand.hold())
  var held = try show.held(hand.hold())
  held.move_by(point(0.0, max(landing.position.y + 0.12 - held.position.y, 0.0)), turn: hand.twist)
  brush.faded(0.3, () => paint_body(brush, landing))
  brush.pen.set_line_dash([0.06, 0.06])
  brush.line(cream, 0.02, outline_of(landing))
  brush.line("#f7ecd280", 0.015, "M{held.position.x} {landing.bounds.bottom} V{held.position.y}")
  brush.pen.set_line_dash(List<F64>())
  brush.rod("#d9c08e", 0.025, "M{held.position.x} {view.top + 1.0} V{held.position.y}")
  paint_body(brush, held)
  held
}

// A tag on the rope counts down to the withdrawal, and turns red for the last count. Where it would
// meet the critics' words, it hangs just below them.
fn paint_tag(brush: Brush, view: Bounds, held: Body, ticks_left: Int, words: Bounds?) {
  (text, size) = (counts(ticks_left), 0.16 + view.top * 0.016)
  (reach, rise) = (brush.width_of(text, size) / 2.0 + size * 0.275, size * 0.6)
  x = held.position.x
  var y = min(held.bounds.top + size * 1.2, view.top - size)
  tag = Bounds { left: x - reach, bottom: y - rise, right: x + reach, top: y + rise }
  gap = size * 0.2
  if words is some(box) and tag.is_within(gap, box) { y = box.bottom - gap - rise }
  brush.at(x, y, 0.0, () => {
    color = if ticks_left > ticks_per_count { cream } else { "#f2705a" }
    brush.slab(color, reach, -rise, rise, radius: size * 0.2)
    brush.write(ink, text, 0.0, 0.0, size)
  })
}
