// The tick is the game's smallest step, for the physics and for the count.

pub const ticks_per_second = 240
pub const ticks_per_count = ticks_per_second

// The bare number is a check on the constant, so other claims can use its name.
claim ticks_per_count == 240
