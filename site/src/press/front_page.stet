// Sets the front page in type, on a sheet that's 900 by 1200 units.
import browser
import math { tau }
import ./photograph { photograph }
import ./story { Facts, verdict }
import ../paint/brush { ink, serif }
import ../rules/show { Show }
import ../words { meters }

const sheet_width = 900.0
const sheet_height = 1200.0
const newsprint = "#f1e8d2"
const red_ink = "#a8232f"
const gothic = "Impact, 'Arial Narrow', 'Liberation Sans Narrow', sans-serif"

const margin = 36.0
const measure = sheet_width - 2.0 * margin

// The photograph and the column of text sit side by side, below the headline.
const story_top = 366.0
const photo_width = 592
const photo_height = 800
const column_left = 650.0
const column_width = 214.0
const column_middle = column_left + column_width / 2.0
const box_measure = column_width - 24.0

pub fn print_front_page(pen: CanvasRenderingContext2D, show: Show) {
  scale = F64(pen.canvas.width) / sheet_width
  pen.scale(scale, scale)
  pen.fill_style = newsprint
  pen.fill_rect(0, 0, sheet_width, sheet_height)
  pen.fill_style = ink
  facts = Facts(show)
  print_masthead(pen)
  print_across(pen, facts.headline().upper_ascii(), "bold 124px {gothic}", 296.0)
  print_across(pen, facts.summary(), "italic 32px {serif}", 344.0)
  print_photograph(pen, show)
  print_column(pen, facts.paragraphs())
  print_advertisement(pen)
}

fn print_masthead(pen: CanvasRenderingContext2D) {
  print_across(pen, "The Evening Thump", "bold 88px {serif}", 106.0)
  pen.fill_rect(margin, 134, measure, 5)
  print_across(pen, "LATE EDITION  ·  WEATHER: HEAVY, FALLING  ·  ONE PENNY", "21px {serif}", 165.0)
  pen.fill_rect(margin, 176, measure, 2)
}

fn print_across(pen: CanvasRenderingContext2D, text: Str, font: Str, baseline: F64) {
  pen.font = font
  pen.text_align = :center
  pen.fill_text(text, sheet_width / 2.0, baseline, max_width: measure)
}

fn print_photograph(pen: CanvasRenderingContext2D, show: Show) {
  for dot in photograph(show, photo_width, photo_height) {
    pen.begin_path()
    pen.arc(margin + F64(dot.x), story_top + F64(dot.y), dot.radius, 0, tau)
    pen.fill()
  }

  pen.line_width = 3
  pen.stroke_style = ink
  pen.stroke_rect(margin, story_top, photo_width, photo_height)
}

fn print_column(pen: CanvasRenderingContext2D, paragraphs: [Text]) {
  pen.font = "24px {serif}"
  pen.text_align = :left
  var baseline = story_top + 22.0
  for paragraph in paragraphs {
    baseline = print_wrapped(pen, paragraph, column_left, baseline, column_width) + 20.0
  }
}

fn print_advertisement(pen: CanvasRenderingContext2D) {
  top = 790.0
  pen.stroke_rect(column_left + 1.0, top, column_width - 2.0, 158)
  pen.text_align = :center
  pen.font = "bold 42px {gothic}"
  pen.fill_text("GRIPE’S GLUE", column_middle, top + 58.0, max_width: box_measure)
  pen.font = "italic 24px {serif}"
  _ = print_wrapped(pen, "Banned in every music hall.", column_middle, top + 100.0, box_measure)
}

// Returns the baseline of the line that would come next.
fn print_wrapped(pen: CanvasRenderingContext2D, text: Str, x: F64, top: F64, width: F64) -> F64 {
  var line = "", baseline = top
  for word in text.words() {
    if not line.is_empty() and pen.measure_text(line + word).width > width {
      pen.fill_text(line.trim(), x, baseline)
      baseline += 29.0
      line.clear()
    }

    line.add("{word} ")
  }

  pen.fill_text(line.trim(), x, baseline)
  baseline + 29.0
}

// Fills the box at the foot of the column, over whatever it said before.
pub fn print_stop_press(pen: CanvasRenderingContext2D, show: Show) {
  top = 966.0
  has_landed = show.phase() == :over
  pen.fill_style = if has_landed { red_ink } else { ink }
  pen.fill_rect(column_left, top, column_width, 202)
  pen.fill_style = newsprint
  pen.text_align = :center
  pen.font = "bold 26px {serif}"
  pen.fill_text("STOP PRESS", column_middle, top + 38.0)
  pen.font = "bold 64px {gothic}"
  news = if has_landed { meters(show.height) } else { "STILL UP" }
  pen.fill_text(news, column_middle, top + 108.0, max_width: box_measure)
  pen.font = "italic 24px {serif}"
  comment = if has_landed {
    verdict(show.height_at_sixty, show.height)
  } else {
    "Experts expect it to come down."
  }

  _ = print_wrapped(pen, comment, column_middle, top + 148.0, box_measure)
}
