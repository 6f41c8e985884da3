// How high the tower stands, and what's still to come.
import browser
import ./camera { Camera }
import ./paint/brush { Brush }
import ./paint/pieces { paint_upright }
import ./play
import ./rules/drums { Drum }
import ./rules/furniture { Furniture }
import ./rules/geometry { bounds_of, point }
import ./words { meters }

const pieces_shown = 3

pub view Tally() {
  live waiting = play.show.deliveries.waiting.map(arrival => arrival.piece.kind)

  <section class="placard tally">
    <div>
      <p class="eyebrow">"Standing"</p>
      <p class="height">{meters(play.show.height)}</p>
    </div>
    <div>
      <p class="eyebrow to-come">"{@waiting.size.with_noun("piece", "pieces")} to go"</p>
      <ol class="waiting">
        for index, kind in @waiting[..min(@waiting.size, pieces_shown)] key index {
          <li>
            <canvas
              key={kind}
              width="112"
              height="112"
              aria-hidden="true"
              on.mount={paint_thumbnail(element, kind)}
            ></canvas>
            <span>"{kind.label} " <small>"{kind.kilograms} kg"</small></span>
          </li>
        }
      </ol>
    </div>
    <ul class="sr-only loads">
      for drum in Drum.all {
        <li>"Drum {drum.period}: {play.show.loads[Int(drum)]} kg"</li>
      }
    </ul>
  </section>
}

fn paint_thumbnail(canvas: HTMLCanvasElement, kind: Furniture) {
  pen = canvas.get_context("2d") else return
  bounds = bounds_of(kind.parts())
  close_up = Camera { width: 1.0, height: 1.0, scale: 0.82 / max(2.0 * bounds.right, bounds.top) }
  middle = close_up.to_stage(point(0.5, 0.5))
  brush = Brush(pen, close_up)
  brush.at(0.0, middle.y - bounds.top / 2.0, 0.0, () => paint_upright(brush, kind))
}
