// Sets the front page in type, on a sheet that's 900 by 1200 units.
import browser
import math { tau }
import ./photograph { photograph }
import ./story { Facts, printed_stars, verdict }
import ../paint/brush { ink, serif }
import ../rules/critics { Review, Stars }
import ../rules/show { Show }
import ../words { meters, stars_out_of_four }

const sheet_width = 900.0
const sheet_height = 1200.0
const newsprint = "#f1e8d2"
const red_ink = "#a8232f"
const gothic = "Impact, 'Arial Narrow', 'Liberation Sans Narrow', sans-serif"

const margin = 36.0
const measure = sheet_width - 2.0 * margin

// The photograph and the column of text sit side by side, below the headline.
const story_top = 366.0
const photo_width = 592
const photo_height = 800
const column_left = 650.0
const column_width = 214.0
const column_middle = column_left + column_width / 2.0
const box_measure = column_width - 24.0
const advertisement_top = 790.0
const advertisement_height = 158.0

pub fn print_front_page(pen: CanvasRenderingContext2D, show: Show) {
  scale = F64(pen.canvas.width) / sheet_width
  pen.scale(scale, scale)
  pen.fill_style = newsprint
  pen.fill_rect(0, 0, sheet_width, sheet_height)
  pen.fill_style = ink
  facts = Facts(show)
  print_masthead(pen)
  print_across(pen, facts.headline().upper_ascii(), "bold 124px {gothic}", 296.0)
  print_across(pen, facts.summary(), "italic 32px {serif}", 344.0)
  print_photograph(pen, show)
  print_column(pen, facts.paragraphs())
  print_advertisement(pen)
}

fn print_masthead(pen: CanvasRenderingContext2D) {
  print_across(pen, "The Evening Thump", "bold 88px {serif}", 106.0)
  pen.fill_rect(margin, 134, measure, 5)
  print_across(pen, "LATE EDITION  ·  WEATHER: HEAVY, FALLING  ·  ONE PENNY", "21px {serif}", 165.0)
  pen.fill_rect(margin, 176, measure, 2)
}

fn print_across(pen: CanvasRenderingContext2D, text: Str, font: Str, baseline: F64) {
  pen.font = font
  pen.text_align = :center
  pen.fill_text(text, sheet_width / 2.0, baseline, max_width: measure)
}

fn print_photograph(pen: CanvasRenderingContext2D, show: Show) {
  for dot in photograph(show, photo_width, photo_height) {
    pen.begin_path()
    pen.arc(margin + F64(dot.x), story_top + F64(dot.y), dot.radius, 0, tau)
    pen.fill()
  }

  pen.line_width = 3
  pen.stroke_style = ink
  pen.stroke_rect(margin, story_top, photo_width, photo_height)
}

fn print_column(pen: CanvasRenderingContext2D, paragraphs: [Text]) {
  pen.font = "24px {serif}"
  pen.text_align = :left
  var baseline = story_top + 22.0
  for paragraph in paragraphs {
    baseline = print_wrapped(pen, paragraph, column_left, baseline, column_width) + 20.0
  }
}

fn print_advertisement(pen: CanvasRenderingContext2D) {
  top = advertisement_top
  pen.stroke_rect(column_left + 1.0, top, column_width - 2.0, advertisement_height)
  pen.text_align = :center
  pen.font = "bold 42px {gothic}"
  pen.fill_text("GRIPE’S GLUE", column_middle, top + 58.0, max_width: box_measure)
  pen.font = "italic 24px {serif}"
  _ = print_wrapped(pen, "Banned in every music hall.", column_middle, top + 100.0, box_measure)
}

// The critics take over the advertisement's box.
fn print_stars(pen: CanvasRenderingContext2D, stars: Stars) {
  top = advertisement_top
  pen.fill_style = newsprint
  pen.fill_rect(column_left + 3.0, top + 2.0, column_width - 6.0, advertisement_height - 4.0)
  pen.fill_style = ink
  pen.text_align = :center
  pen.font = "bold 26px {serif}"
  pen.fill_text("THE CRITICS", column_middle, top + 38.0)
  pen.font = "italic 24px {serif}"
  pen.fill_text(stars_out_of_four(stars), column_middle, top + 136.0, max_width: box_measure)
  pen.fill_style = red_ink
  pen.line_width = 2
  for index in 0..Review.all.size {
    trace_star(pen, column_middle + 48.0 * (F64(index) - 1.5), top + 80.0)
    if index < stars { pen.fill() }
    pen.stroke()
  }
}

fn trace_star(pen: CanvasRenderingContext2D, x: F64, y: F64) {
  pen.begin_path()
  for corner in 0..10 {
    (angle, reach) = (F64(corner) * tau / 10.0, if corner % 2 == 0 { 22.0 } else { 9.5 })
    pen.line_to(x + reach * angle.sin(), y - reach * angle.cos())
  }

  pen.close_path()
}

// Returns the baseline of the line that would come next.
fn print_wrapped(pen: CanvasRenderingContext2D, text: Str, x: F64, top: F64, width: F64) -> F64 {
  var line = "", baseline = top
  for word in text.words() {
    if not line.is_empty() and pen.measure_text(line + word).width > width {
      pen.fill_text(line.trim(), x, baseline)
      baseline += 29.0
      line.clear()
    }

    line.add("{word} ")
  }

  pen.fill_text(line.trim(), x, baseline)
  baseline + 29.0
}

// Fills the box at the foot of the column, over whatever it said before, and adds any stars.
pub fn print_stop_press(pen: CanvasRenderingContext2D, show: Show) {
  top = 966.0
  has_landed = show.phase() == :over
  pen.fill_style = if has_landed { red_ink } else { ink }
  pen.fill_rect(column_left, top, column_width, 202)
  pen.fill_style = newsprint
  pen.text_align = :center
  pen.font = "bold 26px {serif}"
  pen.fill_text("STOP PRESS", column_middle, top + 38.0)
  pen.font = "bold 64px {gothic}"
  news = if has_landed { meters(show.height) } else { "STILL UP" }
  pen.fill_text(news, column_middle, top + 108.0, max_width: box_measure)
  pen.font = "italic 24px {serif}"
  comment = if has_landed {
    verdict(show.height_at_sixty, show.height)
  } else {
    "Experts expect it to come down."
  }

  _ = print_wrapped(pen, comment, column_middle, top + 148.0, box_measure)
  if printed_stars(show) is some(stars) { print_stars(pen, stars) }
}
