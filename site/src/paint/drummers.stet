// A drummer, who sits under his drum and strikes upward.
import ./brush { Brush, brass, cream, ink }
import ./hall { floor_level }
import ../pulse { Pulse }
import ../rules/drums { Drum }
import ../rules/geometry { point }

table skin_of(drum: Drum) -> Str {
  :two   => "#f3c9a2"
  :three => "#b57a50"
  :four  => "#e8b088"
  :five  => "#9c6643"
  :six   => "#f0bfa0"
}

pub fn paint_drummer(brush: Brush, pulse: Pulse, coat: Str) {
  // The deeper the drum, the stouter its drummer.
  girth = 0.125 + F64(pulse.drum.period) * 0.016
  crouch = pulse.backswing() * 0.07
  paint_seat(brush)
  brush.at(0.0, -crouch, 0.0, () => {
    brush.slab(coat, girth, -1.64 + crouch, -1.2, radius: 0.1)
    brush.write(ink, "{pulse.drum.period}", 0.0, -1.41, 0.3)
    brush.at(0.0, -1.08, 0.0, () => paint_head(brush, pulse, coat))
    for side in [-1.0, 1.0] { paint_arm(brush, pulse, coat, girth, side) }
  })
}

fn paint_seat(brush: Brush) {
  brush.rod("#9a5630", 0.035, "M-0.1 {floor_level} L-0.06 -1.66 H0.06 L0.1 {floor_level}")
  for side in [-1.0, 1.0] {
    brush.rod(cream, 0.1, "M{side * 0.07} -1.62 L{side * 0.25} -1.66 L{side * 0.22} -1.92")
    brush.line(ink, 0.09, "M{side * 0.2} {floor_level + 0.02} h{side * 0.12}")
  }
}

fn paint_head(brush: Brush, pulse: Pulse, coat: Str) {
  brush.disc(skin_of(pulse.drum), 0.0, 0.0, 0.15)
  brush.shape(coat, "M-0.12 0.1 H0.12 L0.1 0.26 H-0.1 Z")
  brush.slab(brass, 0.13, 0.09, 0.135)
  for side in [-1.0, 1.0] {
    x = side * 0.058
    if pulse.ring() > 0.0 {
      brush.line(ink, 0.016, "M{x * 1.5} 0.045 L{x * 0.5} 0.02 L{x * 1.5} 0")
    } else if pulse.warning() > 0.0 {
      brush.dot("#ffffff", x, 0.025, 0.04)
      brush.dot(ink, x, 0.043, 0.02)
    } else {
      brush.dot(ink, x, 0.02, 0.018)
    }

    has_moustache = pulse.drum.period % 2 == 0
    if has_moustache {
      brush.wash(ink, "M0 -0.02 q{x} 0.01 {x * 2.2} -0.02 q{-x} -0.06 {-x * 2.2} -0.015 Z")
    }
  }

  if pulse.ring() > 0.0 {
    brush.dot(ink, 0.0, -0.085, 0.036)
  } else {
    brush.line(ink, 0.014, "M-0.04 -0.08 Q0 -0.11 0.04 -0.08")
  }
}

fn paint_arm(brush: Brush, pulse: Pulse, coat: Str, girth: F64, side: F64) {
  elbow = point(side * 0.3, -1.2).mix(point(side * 0.26, -1.45), pulse.backswing())
  hand = point(side * 0.3, -1.02).mix(point(side * 0.33, -1.56), pulse.backswing())
  mallet = point(side * 0.22, -0.69).mix(point(side * 0.39, -1.3), pulse.backswing())
  brush.rod(coat, 0.07, "M{side * (girth - 0.02)} -1.28 L{elbow.x} {elbow.y} L{hand.x} {hand.y}")
  brush.rod("#e8bd78", 0.02, "M{hand.x} {hand.y} L{mallet.x} {mallet.y}")
  brush.disc(skin_of(pulse.drum), hand.x, hand.y, 0.048)
  brush.disc("#fffaf0", mallet.x, mallet.y, 0.07)
}
