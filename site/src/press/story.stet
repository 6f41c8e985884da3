// What the newspaper says about a show. Heights are in centimeters.
import ../rules/critics { Stars }
import ../rules/drums { Drum }
import ../rules/furniture { Furniture }
import ../rules/show { Show }
import ../words { meters }

// What the reporter saw at the flash.
pub data Facts {
  height: Int,
  // These had their centers above the drumheads, as a hooked piece may.
  aloft: Int,
  // These had reached the pit, which a piece that was hanging or still falling had not.
  in_pit: Int,
  // These had fallen or been withdrawn, and hadn't come back. A rehearsal has no lost property.
  lost_property: Int?,
  topmost: Furniture?,
  most_laden: Drum,
  heaviest_load: Int,
  // This picks among headlines that would all be true.
  whim: Int,
}

pub fn Facts.new(show: Show) -> Facts {
  var aloft = show.pile.bodies.filter(body => body.position.y > 0.0)
  aloft.sort_with((a, b) => a.bounds.top < b.bounds.top)
  most_laden = Drum.all.max_by(drum => show.loads[Int(drum)]) else panic("there are five drums")
  Facts {
    height: show.height_at_sixty,
    aloft: aloft.size,
    in_pit: show.pile.bodies.count(body => body.is_in_pit()),
    lost_property: if show.kind is :opening_night {
      some(show.deliveries.lost_property.size)
    } else {
      none
    },
    topmost: aloft.last()?.kind,
    most_laden,
    heaviest_load: show.loads[Int(most_laden)],
    whim: show.seed,
  }
}

pub fn Facts.headline(self) -> Text {
  piece = @topmost?.label else return "Band plays to bare stage"
  choices: List<Text> = if @height >= 800 {
    ["{piece} nears the moon", "Pilots warned of {piece}", "Roof fears for its life"]
  } else if @in_pit >= 4 {
    ["It's raining furniture", "Orchestra demands helmets", "{piece} survives ordeal"]
  } else if @height >= 400 {
    ["{piece} takes flight", "Household leaves Earth", "Gravity takes night off"]
  } else {
    ["Local {piece} hops", "One small step for {piece}", "Modest heap goes up"]
  }

  choices[@whim.floor_mod(choices.size)]
}

pub fn Facts.summary(self) -> Text {
  if @aloft == 0 { return "Five drums strike as one, and nothing goes up" }
  "{meters(@height)} of furniture leaves the ground as five drums strike as one"
}

pub fn Facts.paragraphs(self) -> List<Text> {
  [
    "On the stroke of sixty last night, witnesses counted {@aloft.with_noun("piece", "pieces")} of furniture in the air.",
    if @lost_property is some(pieces) { lost_property_news(pieces) } else { pit_news(@in_pit) },
    if @heaviest_load == 0 {
      "“Never sounded better,” said the band."
    } else {
      "Drummer No. {@most_laden.period} played on under {@heaviest_load} kilos. “I could hardly hear myself,” he said."
    },
  ]
}

fn lost_property_news(pieces: Int) -> Text {
  if pieces == 0 {
    return "Lost property stood empty, and its clerk was said to be suspicious."
  }

  "Lost property was holding {pieces}, to be called for."
}

fn pit_news(pieces: Int) -> Text {
  if pieces == 0 {
    return "Nothing had fallen on the orchestra, who were said to be suspicious."
  }

  "The orchestra pit had already taken delivery of {pieces}."
}

// The critics have their say once an opening night's curtain has fallen.
pub fn printed_stars(show: Show) -> Stars? {
  if show.kind is :opening_night and show.phase() is :over { show.critics.stars() } else { none }
}

// How the landing went.
pub fn verdict(before: Int, after: Int) -> Str {
  if after == 0 { return "Not a stick left." }
  if after > before + 5 { return "It landed taller!" }
  if after >= before - 5 { return "It stuck the landing." }
  if after * 2 > before { "Most of it held." } else { "It was lovely while it lasted." }
}
