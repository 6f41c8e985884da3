const close_up = Camera { width: 1000.0, height: 800.0, scale: 100.0 }
const right = point(1.0, 0.0)

test "a held arrow glides to the end of the row, and stops when it's released" {
  var hand = Hand()
  hand.press_arrow(right)
  hand.advance(0.1, close_up)
  expect hand.at.x == 0.05
  hand.advance(5.0, close_up)
  expect hand.at.x == 2.5
  hand.release_arrow(right)
  hand.press_arrow(-right)
  hand.release_arrow(-right)
  hand.advance(5.0, close_up)
  expect hand.at.x == 2.45
}

test "the piece stays under the pointer as the camera pulls back, until an arrow is pressed" {
  var hand = Hand()
  hand.follow(point(600.0, 300.0), close_up)
  expect hand.at.x == 1.0
  hand.advance(0.1, Camera { ..close_up, scale: 50.0 })
  expect hand.at.x == 2.0
  hand.press_arrow(right)
  hand.advance(0.1, close_up)
  expect hand.at.x == 2.05
}
