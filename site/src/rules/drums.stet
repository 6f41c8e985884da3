// The five drums: where they stand, when they strike, and how hard.

pub const last_count = 60

// The drums stand rim to rim, from left to right, and their heads are at height 0.
pub const drum_width = 1.0
pub const row_reach = 2.5

// A bare kick is the speed of an empty drumhead, in micrometers a second. The drums that strike
// less often strike harder, so that no end of the row is safe.
pub table Drum | period: Int | middle: F64 | bare_kick: Int {
  two          | 2           | -2.0        | 1_500_000
  three        | 3           | -1.0        | 1_700_000
  four         | 4           | 0.0         | 1_900_000
  five         | 5           | 1.0         | 2_100_000
  six          | 6           | 2.0         | 2_300_000
}

// The weight on one drum. All the furniture together comes to about half of this limit.
pub type Kilograms = Int where 0 <= it <= 1000

const halving_load = 120

pub fn Drum.strikes_on(self, count: Int) -> Bool {
  1 <= count <= last_count and count % @period == 0
}

pub fn striking_on(count: Int) -> List<Drum> { Drum.all.filter(drum => drum.strikes_on(count)) }

// Drummers who strike together egg each other on, by 20% for each one after the first.
fn gusto_percent(count: Int) -> Int { 80 + 20 * Drum.all.count(drum => drum.strikes_on(count)) }

// The speed of the drumhead on this count and under this load, in micrometers a second. The unit is
// so small that rounding never hides a kilogram.
pub fn Drum.kick(self, count: Int, load: Kilograms) -> Int {
  claim if @strikes_on(count) { result > 0 } else { result == 0 }

  if not @strikes_on(count) { return 0 }
  @bare_kick / 100 * halving_load / (halving_load + load) * gusto_percent(count)
}

pub proof fn more_weight_always_softens(
  drum: Drum,
  count: Int,
  lighter: Kilograms,
  heavier: Kilograms,
) {
  require drum.strikes_on(count) and lighter < heavier
  claim drum.kick(count, heavier) < drum.kick(count, lighter)
}

pub proof fn all_five_strike_only_on_sixty(count: Int) {
  claim (every drum: Drum { drum.strikes_on(count) }) == (count == 60)
}

claim every drum: Drum { not drum.strikes_on(59) }
