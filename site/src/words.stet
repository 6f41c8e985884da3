// What the page says about the count and the tower.
import ./rules/critics { Mark, Review, Stars }
import ./rules/drums { Drum, last_count, striking_on }
import ./rules/show { Phase }
import ./rules/ticks { ticks_per_count }

pub fn meters(centimeters: Int) -> Text {
  "{centimeters / 100}.{(centimeters % 100).zero_pad(2)} m"
}

pub table stars_out_of_four(stars: Stars) -> Str {
  0 => "no stars out of four"
  1 => "one star out of four"
  2 => "two stars out of four"
  3 => "three stars out of four"
  4 => "four stars out of four"
}

pub fn demand(review: Review) -> Text {
  "{meters(review.target)} {if review is :score { "at the end" } else { "on {review.name}" }}"
}

pub fn announcement(mark: Mark) -> Text {
  "Mark for {mark.review.name}: {meters(mark.height)}. {if mark.has_star() { "A star!" } else { "No star." }}"
}

// This rounds up to a tenth, so a piece in hand never reads as having no time left.
pub fn counts(ticks: Int) -> Text {
  tenths = (ticks * 10).ceil_div(ticks_per_count)
  "{tenths / 10}.{tenths % 10}"
}

pub fn time_left(is_holding: Bool, ticks_left: Int?) -> Text {
  if not is_holding { return "Nothing in hand" }
  if ticks_left is some(ticks) { "{counts(ticks)} counts left" } else { "No deadline" }
}

// What's about to happen.
pub fn prompt(phase: Phase, count: Int) -> Text {
  match phase {
    :ready => "Set down a piece to start the count"
    :building if count == last_count - 1 => "Hush. Next, all five."
    :building => "Next: {named(striking_on(count + 1))}"
    :leaping | :frozen => "Sixty!"
    :falling => "Down it comes"
    :over => "All is still"
  }
}

fn named(drums: [Drum]) -> Text {
  var names = drums.map(drum => "{drum.name}-drum")
  last = names.pop() else return "silence"
  if names.is_empty() { return "the {last}" }
  "the {names.join(", ")} and {last}{if drums.size > 2 { "!" } else { "" }}"
}
