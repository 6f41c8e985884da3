import math { pi }

test "a rectangle balances at its middle, with the textbook moment of inertia" {
  balance = balance_of([rectangle(1.0, 2.0, 4.0, 6.0)])
  expect (balance.center - point(2.5, 4.0)).length() < 1e-9
  expect balance.spread.is_near((9.0 + 16.0) / 12.0, 1e-9)
}

test "a larger part pulls the center toward it" {
  balance = balance_of([rectangle(0.0, 0.0, 3.0, 1.0), rectangle(0.0, 1.0, 1.0, 2.0)])
  expect (balance.center - point(1.25, 0.75)).length() < 1e-9
}

test "a polygon is turned before it's shifted" {
  bounds = rectangle(0.0, 0.0, 2.0, 1.0).moved(heading(pi / 2.0), point(5.0, 0.0)).bounds
  expect bounds.left.is_near(4.0, 1e-9) and bounds.right.is_near(5.0, 1e-9)
  expect bounds.bottom.is_near(0.0, 1e-9) and bounds.top.is_near(2.0, 1e-9)
}
