// The furniture: what each piece weighs, its solid shape, and the order in which it arrives.
import random
import ./geometry { Polygon, rectangle, taper }

pub table Furniture | label: Str   | kilograms: Int {
  chair             | "chair"      | 10
  trunk             | "trunk"      | 90
  ladder            | "ladder"     | 14
  stepladder        | "stepladder" | 14
  dining_table      | "table"      | 28
  piano             | "piano"      | 110
  wardrobe          | "wardrobe"   | 50
  bed               | "bed"        | 32
  dresser           | "dresser"    | 36
  clock             | "clock"      | 20
  lamp              | "lamp"       | 6
}

// The solid parts of a piece that stands upright, with the middle of its base at the origin.
pub fn Furniture.parts(self) -> List<Polygon> {
  match self {
    :chair => [rectangle(-0.3, 0.0, 0.3, 0.52), rectangle(-0.3, 0.52, -0.18, 1.1)]
    :trunk => [rectangle(-0.44, 0.0, 0.44, 0.58)]
    :ladder => [rectangle(-0.26, 0.0, 0.26, 2.0)]
    :stepladder => [taper(0.0, 0.47, 1.25, 0.26)]
    :dining_table => [
      rectangle(-0.9, 0.7, 0.9, 0.85),
      rectangle(-0.78, 0.0, -0.64, 0.7),
      rectangle(0.64, 0.0, 0.78, 0.7),
    ]
    :piano => [rectangle(-0.72, 0.0, 0.72, 1.15)]
    :wardrobe => [rectangle(-0.47, 0.0, 0.47, 1.65)]
    :bed => [
      rectangle(-0.8, 0.18, 0.8, 0.5),
      rectangle(-0.92, 0.0, -0.8, 0.9),
      rectangle(0.8, 0.0, 0.92, 0.68),
    ]
    :dresser => [rectangle(-0.56, 0.0, 0.56, 0.8)]
    :clock => [
      rectangle(-0.28, 0.0, 0.28, 0.36),
      rectangle(-0.19, 0.36, 0.19, 1.2),
      rectangle(-0.28, 1.2, 0.28, 1.72),
    ]
    :lamp => [
      taper(0.0, 0.24, 0.14, 0.16),
      rectangle(-0.04, 0.14, 0.04, 0.9),
      taper(0.9, 0.26, 1.25, 0.14),
    ]
  }
}

// Every show has the same pieces, so that scores can be compared. They come in batches, roughly
// from the broad to the spindly, and the seed shuffles each batch.
const batches: List<List<Furniture>> = [
  [:dining_table, :trunk, :piano],
  [:wardrobe, :dresser, :bed, :chair],
  [:trunk, :ladder, :stepladder],
  [:clock, :chair, :lamp],
]

pub fn delivery(seed: Int) -> List<Furniture> {
  var generator = random.new(seed), order = List<Furniture>()
  for batch in batches {
    var shuffled = batch
    generator.shuffle(edit shuffled)
    order.append(shuffled)
  }

  order
}
