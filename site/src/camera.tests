test "a wide picture is fitted by its height, and a narrow one by its width" {
  expect Camera(2000.0, 800.0, 5.55, 6.0).scale.is_near(100.0, 1e-9)
  expect Camera(300.0, 800.0, 5.55, 6.0).scale == 50.0
}

test "pixels and meters convert both ways" {
  camera = Camera { width: 1000.0, height: 800.0, scale: 100.0 }
  expect (camera.to_pixel(point(-2.0, 1.0)) - point(300.0, 455.0)).length() < 1e-9
  expect (camera.to_stage(point(300.0, 455.0)) - point(-2.0, 1.0)).length() < 1e-9
}
