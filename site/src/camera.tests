import ./rules/furniture { Furniture }

test "a wide picture is fitted by its height, and a narrow one by its width" {
  expect Camera(2000.0, 800.0, 5.55, 6.0).scale.is_near(100.0, 1e-9)
  expect Camera(300.0, 800.0, 5.55, 6.0).scale == 50.0
}

test "a picture that's wider than 5 by 4 keeps room for the placards" {
  (width, breadth) = each((1000.0, 8.81), (1001.0, 10.5))
  var framing = Framing()
  framing.follow(Show(0), Viewport { width, height: 800.0 }, 0.0)
  view = framing.camera.view()
  expect (view.right - view.left).is_near(breadth, 0.01)
}

test "pixels and meters convert both ways" {
  camera = Camera { width: 1000.0, height: 800.0, scale: 100.0 }
  expect (camera.to_pixel(point(-2.0, 1.0)) - point(300.0, 455.0)).length() < 1e-9
  expect (camera.to_stage(point(300.0, 455.0)) - point(-2.0, 1.0)).length() < 1e-9
}

type Pixels = Int where 0 <= it <= 3000
type Decimeters = Int where -300 <= it <= 300

test "the drums and the furniture in sight fit any clearing, however high or far they go" (
  left: Pixels,
  breadth: Pixels,
  right: Pixels,
  height: Pixels,
  pieces: List<(Furniture, Decimeters, Decimeters)>,
) {
  (from, to) = (F64(left), F64(left + breadth + 40))
  bodies = pieces.map(((kind, x, y)) => Body(kind, point(F64(x), F64(y)) * 0.1, angle: F64(x)))
  wide = Camera(to + F64(right), F64(height + 40), 4.6, 5.5)
  camera = wide.between(from, to, reach_of(bodies))
  in_sight = bodies
    .map(body => body.bounds)
    .filter(it => camera.to_pixel(point(0.0, it.top)).y < wide.height)
  for x in in_sight.flat_map(it => [it.left, it.right]) + [-2.5, 2.5] {
    expect from < camera.to_pixel(point(x, 0.0)).x < to
  }

  expect camera.view().top >= wide.view().top
  expect camera.to_pixel(point(camera.view().left, 0.0)).x.is_near(0.0, 1e-6)
  expect camera.to_pixel(point(camera.view().right, 0.0)).x.is_near(wide.width, 1e-6)
}

test "the camera stays put if there's room, and doesn't follow a piece into the pit" {
  camera = Camera(1200.0, 705.0, 4.6, 10.5)
  fallen = Body(:trunk, point(-9.0, -6.0))
  expect camera.between(330.0, 900.0, reach_of([fallen])) == camera
}
