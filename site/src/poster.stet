// The tower that stands on the stage before the first show.
import ./rules/body { Body }
import ./rules/lowering { stacked }

pub fn poster_tower() -> List<Body> {
  stacked([
    (:trunk, -2.0),
    (:lamp, -2.0),
    (:piano, -0.65),
    (:dining_table, 1.3),
    (:stepladder, 1.6),
    (:bed, -0.68),
    (:dresser, -0.5),
    (:clock, -0.6),
    (:chair, 1.55),
  ])
}
