// Fits the stage, which is measured in meters, into a picture, which is measured in pixels.
import page { Rect }
import ./rules/body { Body }
import ./rules/critics { Review }
import ./rules/drums { row_reach }
import ./rules/geometry { Bounds, Point, point }
import ./rules/show { Show }

// The drummers sit below the drums, and the footlights are below them.
const lowest = -2.45

const side_margin = 0.15
const lowest_ceiling = 4.6
const headroom = 2.7

// This leaves room for the words above the critics' line.
const target_headroom = 0.6

// style.css puts the placards beside the stage in a window that's wider than this for its height.
// It has to match the `max-aspect-ratio` there.
const upright_aspect = 5.0 / 4.0

// A wide picture keeps room for a placard on each side.
const wide_breadth = 10.5
const upright_breadth = 5.5

// `scale` is in pixels a meter, and the middle of the row is `shift` pixels right of the picture's.
pub data Camera { width: F64, height: F64, scale: F64, shift: F64 = 0.0 }

// Shows everything up to `ceiling`, and at least `breadth` from side to side.
pub fn Camera.new(width: F64, height: F64, ceiling: F64, breadth: F64) -> Camera {
  Camera { width, height, scale: min(height / (ceiling - lowest), width / breadth) }
}

// Pulls back and moves over, no further than it has to, until all that's within `reach` meters of
// the middle of the row is between these two columns of pixels.
fn Camera.between(self, left: F64, right: F64, reach: F64) -> Camera {
  scale = min(@scale, (right - left) / (2.0 * reach))
  middle = max(min(@width / 2.0, right - reach * scale), left + reach * scale)
  Camera { ..self, scale, shift: middle - @width / 2.0 }
}

// The reach that takes in the drums, and every piece that hasn't dropped out of the picture.
fn reach_of(bodies: [Body]) -> F64 {
  var reach = row_reach
  for body in bodies {
    if body.bounds.top > lowest {
      reach = max(reach, max(-body.bounds.left, body.bounds.right))
    }
  }

  reach + side_margin
}

pub fn Camera.to_stage(self, pixel: Point) -> Point {
  point((pixel.x - @width / 2.0 - @shift) / @scale, (@height - pixel.y) / @scale + lowest)
}

pub fn Camera.to_pixel(self, at: Point) -> Point {
  point(@width / 2.0 + @shift + at.x * @scale, @height - (at.y - lowest) * @scale)
}

pub fn Camera.view(self) -> Bounds {
  corner = @to_stage(point(@width, 0.0))
  Bounds { left: @to_stage(point(0.0, 0.0)).x, bottom: lowest, right: corner.x, top: corner.y }
}

// The size of the picture, and the part of it that the front page leaves free once it's aside.
pub data Viewport { width: F64, height: F64, clearing: Rect? = none }

// Keeps the camera on a show. The ceiling and the reach are how much it takes in, upward and to
// each side, and they ease from one frame to the next.
pub type Framing {
  pub readonly camera: Camera = Camera(1.0, 1.0, lowest_ceiling, 1.0),
  ceiling: F64 = lowest_ceiling,
  reach: F64 = 0.0,
}

pub fn Framing.new() -> Framing { Framing {} }

// Eases toward the show for this long. Even in no time, it takes in whatever has to be in view.
pub fn Framing.follow(edit self, show: Show, viewport: Viewport, seconds: F64) {
  easing = 1.0 - (-3.0 * seconds).exp()
  least = show.next_review().map(ceiling_for) else 0.0
  @ceiling = max(@ceiling + (wanted_ceiling(show) - @ceiling) * easing, least)

  // The camera keeps up with furniture that spreads, and only eases in after it.
  spread = reach_of(show.pile.bodies)
  @reach = max(@reach + (spread - @reach) * easing, spread)

  Viewport { width, height, clearing } = viewport
  breadth = if width > height * upright_aspect { wide_breadth } else { upright_breadth }
  @camera = Camera(width, height, @ceiling, breadth)
  if show.phase() is :falling | :over and clearing is some(free) {
    @camera = @camera.between(free.x, free.x + free.width, @reach)
  }
}

// The camera pulls back as the tower grows. While one of the critics' marks is being settled, it
// starts to make room for their next target.
fn wanted_ceiling(show: Show) -> F64 {
  for_tower = max(F64(show.height) / 100.0 + headroom, lowest_ceiling)
  review = show.next_review() else return for_tower
  max(for_tower, ceiling_for(Review.all.first_where(it => it.count > show.count()) else review))
}

fn ceiling_for(review: Review) -> F64 { F64(review.target) / 100.0 + target_headroom }
