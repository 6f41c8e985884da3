// A small picture of a piece of furniture.
import browser
import ./camera { Camera }
import ./paint/brush { Brush }
import ./paint/pieces { paint_upright }
import ./rules/furniture { Furniture }
import ./rules/geometry { bounds_of, point }

// It's blank if there's no piece.
pub view Thumbnail(kind: Furniture?) {
  <canvas
    key={kind}
    class="thumbnail"
    width="112"
    height="112"
    aria-hidden="true"
    on.mount={if kind is some(piece) { paint_thumbnail(element, piece) }}
  ></canvas>
}

fn paint_thumbnail(canvas: HTMLCanvasElement, kind: Furniture) {
  pen = canvas.get_context("2d") else return
  bounds = bounds_of(kind.parts())
  close_up = Camera { width: 1.0, height: 1.0, scale: 0.82 / max(2.0 * bounds.right, bounds.top) }
  middle = close_up.to_stage(point(0.5, 0.5))
  brush = Brush(pen, close_up)
  brush.at(0.0, middle.y - bounds.top / 2.0, 0.0, () => paint_upright(brush, kind))
}
