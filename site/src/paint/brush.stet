// Paints flat shapes with an ink outline, in the stage's meters, where y points up.
import browser
import math { tau }
import ../camera { Camera }
import ../rules/geometry { point }

pub const ink = "#1f1114"
pub const cream = "#f7ecd2"
pub const brass = "#e6b450"
pub const serif = "'Times New Roman', 'Liberation Serif', serif"

const outline_width = 0.018
const lettering = "bold 40px {serif}"

pub data Brush { pen: CanvasRenderingContext2D }

// Sets the pen up so that the stage fills its canvas as the camera sees it.
pub fn Brush.new(pen: CanvasRenderingContext2D, camera: Camera) -> Brush {
  density = F64(pen.canvas.width) / camera.width
  origin = camera.to_pixel(point(0.0, 0.0)) * density
  scale = camera.scale * density
  pen.set_transform(scale, 0, 0, -scale, origin.x, origin.y)
  pen.line_cap = :round
  pen.line_join = :round
  Brush { pen }
}

// Paints with the origin moved to (x, y), and turned counterclockwise.
pub fn Brush.at(self, x: F64, y: F64, angle: F64, paint: fn()) {
  @pen.save()
  @pen.translate(x, y)
  @pen.rotate(angle)
  paint()
  @pen.restore()
}

pub fn Brush.faded(self, opacity: F64, paint: fn()) {
  @pen.save()
  @pen.global_alpha = @pen.global_alpha * opacity.clamp(0.0, 1.0)
  paint()
  @pen.restore()
}

pub fn Brush.block(
  self,
  color: Str,
  left: F64,
  bottom: F64,
  right: F64,
  top: F64,
  radius: F64 = 0.015,
) {
  @pen.begin_path()
  @pen.round_rect(left, bottom, right - left, top - bottom, radius)
  @fill_and_outline(color)
}

// A block that's centered on x = 0.
pub fn Brush.slab(self, color: Str, reach: F64, bottom: F64, top: F64, radius: F64 = 0.015) {
  @block(color, -reach, bottom, reach, top, radius: radius)
}

pub fn Brush.disc(self, color: Str, x: F64, y: F64, radius: F64) {
  @pen.begin_path()
  @pen.arc(x, y, radius, 0, tau)
  @fill_and_outline(color)
}

// A disc with no outline.
pub fn Brush.dot(self, color: Str, x: F64, y: F64, radius: F64) {
  @pen.begin_path()
  @pen.arc(x, y, radius, 0, tau)
  @pen.fill_style = color
  @pen.fill()
}

// These three take a path as SVG writes it. A wash is a shape with no outline.
pub fn Brush.shape(self, color: Str, path: Str) {
  @wash(color, path)
  @line(ink, outline_width, path)
}

pub fn Brush.wash(self, color: Str, path: Str) {
  @pen.fill_style = color
  @pen.fill(Path2D(path))
}

pub fn Brush.line(self, color: Str, width: F64, path: Str) {
  @pen.stroke_style = color
  @pen.line_width = width
  @pen.stroke(Path2D(path))
}

// A thick line with an outline, such as an arm or a rail.
pub fn Brush.rod(self, color: Str, width: F64, path: Str) {
  @line(ink, width + 2.0 * outline_width, path)
  @line(color, width, path)
}

// Centers the text on (x, y). Browsers mangle very small fonts, so this scales down a large one.
pub fn Brush.write(
  self,
  color: Str,
  text: Str,
  x: F64,
  y: F64,
  size: F64,
  is_outlined: Bool = false,
) {
  @at(x, y, 0.0, () => {
    @pen.scale(size / 40.0, -size / 40.0)
    @pen.font = lettering
    @pen.text_align = :center
    if is_outlined {
      @pen.stroke_style = ink
      @pen.line_width = 8
      @pen.stroke_text(text, 0, 13)
    }

    @pen.fill_style = color
    @pen.fill_text(text, 0, 13)
  })
}

pub fn Brush.width_of(self, text: Str, size: F64) -> F64 {
  @pen.font = lettering
  @pen.measure_text(text).width * size / 40.0
}

fn Brush.fill_and_outline(self, color: Str) {
  @pen.fill_style = color
  @pen.fill()
  @pen.stroke_style = ink
  @pen.line_width = outline_width
  @pen.stroke()
}
