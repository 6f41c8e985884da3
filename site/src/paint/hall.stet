// The music hall: its backdrop, boards, curtains and footlights.
import browser
import math { pi }
import ./brush { Brush, brass, ink }
import ../rules/geometry { Bounds, heading }

pub const floor_level = -1.98

const target_color = "#ff9ec4"

pub fn paint_backdrop(brush: Brush, view: Bounds) {
  glow = brush.pen.create_radial_gradient(0, 0.5, 0.5, 0, 0.5, view.top * 1.25)
  glow.add_color_stop(0, "#2f7476")
  glow.add_color_stop(0.55, "#1a4650")
  glow.add_color_stop(1, "#0f232f")
  brush.pen.fill_style = glow
  brush.pen.fill_rect(view.left, view.bottom, view.right - view.left, view.top - view.bottom)
  for ray in -1..=12 {
    from = heading((F64(ray) + 0.25) * pi / 12.0) * 60.0
    to = heading((F64(ray) + 0.75) * pi / 12.0) * 60.0
    brush.wash("#ffeab009", "M0 -0.4 L{from.x} {from.y} L{to.x} {to.y} Z")
  }

  brush.block("#a06a3c", view.left - 1.0, floor_level - 0.16, view.right + 1.0, floor_level + 0.22)
  for board in -24..=24 {
    x = F64(board) * 0.5
    brush.line("#6d4224", 0.015, "M{x} {floor_level + 0.2} L{x * 1.1} {floor_level - 0.16}")
  }

  for side in [-1.0, 1.0] { paint_curtain(brush, view, side) }
}

// The curtain hangs in folds from the top, and is gathered by a cord near the floor.
fn paint_curtain(brush: Brush, view: Bounds, side: F64) {
  edge = if side < 0.0 { view.left } else { view.right }
  breadth = min(edge.abs() - 2.55, edge.abs() * 0.42)
  waist = view.bottom + (view.top - view.bottom) * 0.3
  for fold in reverse 1..=8 {
    inward = -side * breadth * F64(fold) / 8.0
    brush.shape(
      if fold % 2 == 0 { "#8c1f2b" } else { "#721823" },
      "M{edge + side} {view.top + 1.0} H{edge + inward} V{view.top} "
        + "Q{edge + inward} {waist + 1.0} {edge + inward * 0.4} {waist} "
        + "Q{edge + inward * 0.6} {waist - 0.5} {edge + inward * 0.62} {floor_level} H{edge + side} Z",
    )
  }

  brush.rod(
    brass,
    0.07,
    "M{edge} {waist + 0.12} q{-side * breadth * 0.2} -0.2 {-side * breadth * 0.41} -0.12",
  )
}

// The record is in meters, and is 0 if there isn't one.
pub fn paint_yardstick(brush: Brush, view: Bounds, record: F64) {
  // The lettering grows as the camera pulls back, so that it can still be read.
  size = 0.14 + view.top * 0.012
  if record > 0.0 {
    brush.line(brass, 0.03, "M-2.5 {record} H1.85")
    brush.write(brass, "record", -2.5 + size * 1.5, record + size * 0.7, size)
  }

  for meter in 1..=view.top.to_int_clamped(0, 99) {
    brush.line("#f7ecd220", 0.015, "M-2.5 {meter} H1.85")
    brush.write("#f7ecd280", "{meter} m", 2.22, F64(meter), size)
  }
}

// The height that the critics want next, in meters. The line leaves a gap for the yardstick's
// figure, and the words are outlined since furniture may be behind them. Returns where they are.
pub fn paint_target(brush: Brush, view: Bounds, height: F64, label: Str) -> Bounds {
  size = 0.16 + view.top * 0.016
  brush.line(target_color, size / 6.0, "M{view.left} {height} H1.85 M2.6 {height} H{view.right}")
  (x, reach) = (2.5 - size * 4.0, brush.width_of(label, size) / 2.0)
  brush.write(target_color, label, x, height + size * 0.9, size, is_outlined: true)
  Bounds { left: x - reach, bottom: height, right: x + reach, top: height + size * 1.4 }
}

// The front of the stage, behind which fallen pieces disappear.
pub fn paint_apron(brush: Brush, view: Bounds) {
  lip = floor_level - 0.16
  brush.block("#2b151a", view.left - 1.0, view.bottom - 1.0, view.right + 1.0, lip)
  brush.line(brass, 0.025, "M{view.left} {lip - 0.07} H{view.right}")
  for lamp in -12..12 {
    brush.at(F64(lamp) + 0.5, lip, 0.0, () => {
      brush.wash("#ffe9a830", "M-0.22 0 A0.22 0.22 0 0 0 0.22 0 Z")
      brush.shape(brass, "M-0.12 0 A0.12 0.12 0 0 0 0.12 0 Z")
      brush.line(ink, 0.01, "M0 0 V0.12 M0 0 L0.08 0.08 M0 0 L-0.08 0.08")
    })
  }
}
