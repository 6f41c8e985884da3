// The flash on sixty, and the front page that it makes.
import browser
import ./play
import ./press/front_page { print_front_page, print_stop_press }
import ./press/story { Facts }

// This appears while the tower is frozen, and stays until the next show.
pub view Newspaper() {
  var facts = Facts(play.show)

  <canvas
    class="newspaper"
    class.aside={play.phase != :frozen}
    width="1350"
    height="1800"
    role="img"
    aria-label="Front page: {@facts.headline()}. {@facts.summary()}."
    on.mount={await go_to_press(element)}
  ></canvas>
  <div class="flash"></div>
}

fn go_to_press(sheet: HTMLCanvasElement) {
  pen = sheet.get_context("2d") else return
  print_front_page(pen, play.show)
  print_stop_press(pen, play.show)
  await until play.phase == :over
  print_stop_press(pen, play.show)
}
