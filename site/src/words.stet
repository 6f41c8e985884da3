// What the page says about the count and the tower.
import ./rules/drums { last_count, striking_on }
import ./rules/show { Phase }

pub fn meters(centimeters: Int) -> Text {
  "{centimeters / 100}.{(centimeters % 100).zero_pad(2)} m"
}

// What's about to happen.
pub fn prompt(phase: Phase, count: Int) -> Text {
  match phase {
    :ready => "Set down a piece to start the count"
    :building if count == last_count - 1 => "Hush. Next, all five."
    :building => "Next: {drummers_on(striking_on(count + 1).size)}"
    :leaping | :frozen => "Sixty!"
    :falling => "Down it comes"
    :over => "All is still"
  }
}

table drummers_on(drums: Int) -> Str {
  0    => "silence"
  1    => "one drum"
  2    => "two drums"
  3    => "three drums!"
  else => "four drums!"
}
