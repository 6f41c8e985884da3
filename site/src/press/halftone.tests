test "the ink covers as much of the page as the picture is dark" (gray: u8) {
  dots = halftone(List.filled(12 * 6 * 4, gray), 12, 3)
  ink = dots.sum(dot => pi * dot.radius * dot.radius)
  expect (ink / 72.0).is_near(1.0 - F64(gray) / 255.0, 1e-9)
}

test "a dot is printed where the picture is dark, and nowhere else" {
  var pixels = List.filled(12 * 6 * 4, u8(255))
  pixels[(4 * 12 + 10) * 4 + 1] = 0
  expect halftone(pixels, 12, 3).map(dot => (dot.x, dot.y)) == [(10, 4)]
}
