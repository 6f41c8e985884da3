// The flash on sixty, and the front page that it makes.
import browser
import ./canvas { fit_to_screen }
import ./play
import ./press/front_page { print_front_page, print_stop_press }
import ./press/story { Facts, printed_stars }
import ./words { stars_out_of_four }

// This is the front page at its full size.
var latest_sheet: HTMLCanvasElement? = none

// This appears while the tower is frozen, and stays until the next show.
pub view Newspaper() {
  var facts = Facts(play.show)
  live notice = printed_stars(play.show).map(it => " The critics give {stars_out_of_four(it)}.")

  <canvas
    class="newspaper"
    class.aside={play.phase != :frozen}
    role="img"
    aria-label="Front page: {@facts.headline()}. {@facts.summary()}.{@notice else ""}"
    on.mount={await go_to_press(element)}
  ></canvas>
  <div class="clearing"></div>
  <div class="flash"></div>
}

fn go_to_press(canvas: HTMLCanvasElement) {
  sheet = document.create_element("canvas")
  sheet.width = 1350
  sheet.height = 1800
  @latest_sheet = sheet
  pen = sheet.get_context("2d") else return
  print_front_page(pen, play.show)
  var shown = (play.phase, 0)
  loop {
    if shown != (play.phase, canvas.client_width) {
      shown = (play.phase, canvas.client_width)
      print_stop_press(pen, play.show)
      shrink_onto(canvas, sheet)
    }

    _ = await Window.next_frame()
  }
}

// CSS would shrink the sheet so crudely that its dots turned into blotches.
fn shrink_onto(canvas: HTMLCanvasElement, sheet: HTMLCanvasElement) {
  _ = fit_to_screen(canvas)
  pen = canvas.get_context("2d") else return
  pen.image_smoothing_quality = :high
  pen.draw_image(sheet, 0, 0, canvas.width, canvas.height)
}

pub fn save_front_page() {
  sheet = @latest_sheet else return
  picture = await sheet.blob("image/png") else return
  Files.download(File([picture], "still-standing-at-sixty.png"))
}
