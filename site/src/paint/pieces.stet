// How the furniture looks. Each picture fills the solid shape that rules/furniture.stet gives it.
import ./brush { Brush, brass, cream, ink }
import ../rules/body { Body }
import ../rules/furniture { Furniture }
import ../rules/geometry { balance_of }

const pine = "#e8bd78"
const oak = "#cf8c45"
const walnut = "#9a5630"
const mahogany = "#b0492f"
const sides = [-1.0, 1.0]

pub fn paint_body(brush: Brush, body: Body) {
  center = balance_of(body.kind.parts()).center
  brush.at(body.position.x, body.position.y, body.angle, () => {
    brush.at(-center.x, -center.y, 0.0, () => paint_upright(brush, body.kind))
  })
}

// The body's solid shape, as a path.
pub fn outline_of(body: Body) -> Text {
  var path = ""
  for part in body.parts {
    corners = part.corners.map(corner => "{corner.x} {corner.y}")
    path.add("M{corners.join(" L")} Z")
  }

  path
}

pub fn paint_upright(brush: Brush, kind: Furniture) {
  match kind {
    :chair => paint_chair(brush)
    :trunk => paint_trunk(brush)
    :ladder => paint_ladder(brush)
    :stepladder => paint_stepladder(brush)
    :dining_table => paint_table(brush)
    :piano => paint_piano(brush)
    :wardrobe => paint_wardrobe(brush)
    :bed => paint_bed(brush)
    :dresser => paint_dresser(brush)
    :clock => paint_clock(brush)
    :lamp => paint_lamp(brush)
  }
}

fn paint_chair(brush: Brush) {
  brush.slab(walnut, 0.25, 0.02, 0.08)
  brush.slab(walnut, 0.25, 0.2, 0.25)
  brush.block(oak, 0.21, 0.0, 0.3, 0.42)
  brush.block(oak, -0.3, 0.0, -0.2, 1.1, radius: 0.03)
  brush.slab(oak, 0.3, 0.36, 0.43)
  brush.block("#d9483b", -0.2, 0.42, 0.3, 0.52, radius: 0.04)
  brush.block("#d9483b", -0.25, 0.66, -0.17, 1.02, radius: 0.04)
}

fn paint_trunk(brush: Brush) {
  brush.slab("#3f66a8", 0.44, 0.0, 0.58, radius: 0.03)
  brush.slab("#2b477c", 0.44, 0.38, 0.42)
  for side in sides {
    brush.block(oak, side * 0.25 - 0.035, 0.0, side * 0.25 + 0.035, 0.58)
    brush.shape(brass, "M{side * 0.44} 0 v0.11 l{-side * 0.11} -0.11 Z")
    brush.shape(brass, "M{side * 0.44} 0.58 v-0.11 l{-side * 0.11} 0.11 Z")
  }

  brush.slab(brass, 0.05, 0.32, 0.46)
  brush.dot(ink, 0.0, 0.38, 0.016)
  brush.at(-0.07, 0.17, 0.2, () => brush.slab(cream, 0.1, -0.06, 0.06))
  brush.disc("#d9483b", 0.1, 0.14, 0.06)
}

fn paint_ladder(brush: Brush) {
  for rung in 0..8 {
    brush.slab(oak, 0.22, 0.025 + F64(rung) * 0.27, 0.085 + F64(rung) * 0.27)
  }

  for side in sides {
    brush.block(pine, side * 0.22 - 0.04, 0.0, side * 0.22 + 0.04, 2.0)
  }
}

fn paint_stepladder(brush: Brush) {
  for step in 0..4 {
    y = 0.02 + F64(step) * 0.29
    brush.slab(cream, 0.42 - y * 0.168, y, y + 0.06)
  }

  for side in sides {
    brush.shape("#7fb88a", "M{side * 0.47} 0 L{side * 0.26} 1.25 H{side * 0.17} L{side * 0.38} 0 Z")
  }

  brush.slab(cream, 0.27, 1.16, 1.25)
}

fn paint_table(brush: Brush) {
  for side in sides {
    brush.at(side * 0.71, 0.0, 0.0, () => {
      brush.slab(oak, 0.055, 0.0, 0.7)
      brush.slab(oak, 0.07, 0.52, 0.72)
      brush.slab(walnut, 0.07, 0.4, 0.47, radius: 0.03)
      brush.slab(walnut, 0.07, 0.0, 0.09, radius: 0.03)
    })
  }

  brush.slab(walnut, 0.87, 0.7, 0.79)
  brush.slab(oak, 0.9, 0.77, 0.85, radius: 0.03)
}

fn paint_piano(brush: Brush) {
  brush.slab("#63303a", 0.7, 0.0, 1.1)
  brush.slab("#4a222c", 0.52, 0.14, 0.44)
  brush.slab("#4a222c", 0.6, 0.72, 1.01)
  brush.slab("#7d4048", 0.72, 1.07, 1.15)
  brush.slab("#7d4048", 0.72, 0.0, 0.08)
  brush.slab("#7d4048", 0.72, 0.49, 0.67)
  brush.slab("#fffaf0", 0.64, 0.53, 0.66)
  for key in 1..21 {
    x = -0.64 + F64(key) * 0.061
    brush.line(ink, 0.006, "M{x} 0.53 V0.66")
    if key % 7 is not 0 | 3 { brush.line(ink, 0.032, "M{x} 0.6 V0.65") }
  }

  brush.slab(cream, 0.17, 0.7, 0.95)
  brush.line(
    ink,
    0.008,
    "M0 0.7 V0.95 M-0.13 0.88 h0.09 m0.08 0 h0.09 M-0.13 0.8 h0.09 m0.08 0 h0.09",
  )
  for side in sides {
    brush.block("#7d4048", side * 0.63 - 0.045, 0.08, side * 0.63 + 0.045, 0.49)
    brush.disc(brass, side * 0.08, 0.08, 0.035)
    brush.disc(brass, side * 0.4, 0.86, 0.05)
  }
}

fn paint_wardrobe(brush: Brush) {
  brush.slab(mahogany, 0.45, 0.0, 1.6)
  brush.slab(walnut, 0.47, 0.0, 0.1)
  brush.slab(walnut, 0.47, 1.53, 1.65)
  brush.slab("#c9613e", 0.38, 0.15, 0.35)
  brush.block("#c9613e", -0.38, 0.41, 0.0, 1.47)
  brush.block("#c9613e", 0.0, 0.41, 0.38, 1.47)
  brush.block(mahogany, -0.31, 0.52, -0.1, 1.38, radius: 0.1)
  brush.block("#bfe3e6", 0.1, 0.52, 0.31, 1.38, radius: 0.1)
  brush.line("#ffffff", 0.02, "M0.15 1.05 l0.1 0.14 M0.15 0.94 l0.1 0.14")
  for side in sides {
    brush.dot(brass, side * 0.045, 0.92, 0.025)
    brush.disc(brass, side * 0.2, 0.25, 0.028)
  }
}

fn paint_bed(brush: Brush) {
  brush.slab(walnut, 0.82, 0.18, 0.29)
  brush.slab("#fffaf0", 0.81, 0.28, 0.5, radius: 0.05)
  for patch in 0..6 {
    left = -0.4 + F64(patch) * 0.2
    colors = ["#e58b8b", cream, "#8fb4dd"]
    brush.block(colors[patch % 3], left, 0.36, left + 0.2, 0.5)
    brush.block(colors[(patch + 2) % 3], left, 0.22, left + 0.2, 0.36)
  }

  brush.block(cream, -0.78, 0.39, -0.45, 0.51, radius: 0.06)
  brush.block(brass, -0.92, 0.0, -0.8, 0.9, radius: 0.04)
  brush.block(brass, 0.8, 0.0, 0.92, 0.68, radius: 0.04)
  brush.line(ink, 0.015, "M-0.92 0.78 h0.12 M0.8 0.56 h0.12 M-0.92 0.1 h0.12 M0.8 0.1 h0.12")
}

fn paint_dresser(brush: Brush) {
  brush.slab("#d9a832", 0.54, 0.0, 0.78)
  brush.slab(walnut, 0.56, 0.73, 0.8)
  brush.slab(walnut, 0.56, 0.0, 0.07)
  for drawer in 0..3 {
    y = 0.11 + F64(drawer) * 0.205
    brush.slab("#f2cd62", 0.47, y, y + 0.17)
    for side in sides { brush.disc(walnut, side * 0.25, y + 0.085, 0.03) }
  }
}

fn paint_clock(brush: Brush) {
  brush.slab(walnut, 0.19, 0.3, 1.25)
  brush.slab("#3b2018", 0.11, 0.45, 1.12, radius: 0.08)
  brush.line(brass, 0.02, "M0 1.1 V0.62")
  brush.disc(brass, 0.0, 0.6, 0.07)
  brush.slab(walnut, 0.28, 0.0, 0.36)
  brush.slab(oak, 0.19, 0.08, 0.28)
  brush.slab(walnut, 0.28, 1.2, 1.72)
  brush.disc(brass, 0.0, 1.46, 0.215)
  brush.disc("#fffaf0", 0.0, 1.46, 0.17)
  brush.line(ink, 0.022, "M-0.03 1.59 L0 1.46 L0.08 1.51")
}

fn paint_lamp(brush: Brush) {
  brush.slab(brass, 0.035, 0.1, 0.95)
  brush.disc(brass, 0.0, 0.5, 0.055)
  brush.shape(brass, "M-0.24 0 H0.24 L0.16 0.14 H-0.16 Z")
  brush.shape("#ffd9c2", "M-0.26 0.9 H0.26 L0.14 1.25 H-0.14 Z")
  brush.line("#e58b8b", 0.018, "M-0.13 0.93 L-0.07 1.22 M0 0.93 V1.22 M0.13 0.93 L0.07 1.22")
  brush.slab("#d9483b", 0.26, 0.9, 0.95)
}
