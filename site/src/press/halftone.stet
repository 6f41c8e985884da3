// Turns a picture into dots of ink, as a newspaper's screen does.
import math { pi }

pub data Dot { x: Int, y: Int, radius: F64 }

// `pixels` has four bytes for each pixel: red, green, blue and opacity. The dots sit on the black
// squares of a checkerboard, each `step` pixels wide, which gives the usual 45° screen.
pub fn halftone(pixels: [u8], width: Int, step: Int) -> List<Dot> {
  var dots = List<Dot>()
  area_per_dot = F64(2 * step * step)
  for row in 0..pixels.size / 4 / width / step {
    for column in row % 2..width / step by 2 {
      (left, top) = (column * step, row * step)
      radius = (darkness(pixels, width, left, top, step) * area_per_dot / pi).sqrt()
      if radius > 0.0 {
        dots.push(Dot { x: left + step / 2, y: top + step / 2, radius })
      }
    }
  }

  dots
}

// How dark a square of the picture looks, from 0 to 1.
fn darkness(pixels: [u8], width: Int, left: Int, top: Int, side: Int) -> F64 {
  var light = 0
  for y in top..top + side {
    for x in left..left + side {
      at = (y * width + x) * 4
      light += 3 * Int(pixels[at]) + 6 * Int(pixels[at + 1]) + Int(pixels[at + 2])
    }
  }

  1.0 - F64(light) / F64(side * side * 10 * 255)
}
