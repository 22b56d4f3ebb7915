// Time passes in ticks. A running siphon or a tipped ladle lets out a spoonful on each one.

pub const ticks_per_second = 15

// How long a spoonful takes to get from one cell to the next.
pub const ticks_per_cell = 3

// The cauldron loses a spoonful this often.
pub const ticks_per_spoonful = 4

// A stream that has been dry for this long counts as stopped, for ladles and guests alike.
pub const lull = 10

// If anyone is still waiting when the gong sounds, the cook gives up and puts the lid on.
pub const gong = 32 * ticks_per_second

pub fn in_seconds(ticks: Int) -> Text { "{(F64(ticks) / F64(ticks_per_second)).to_fixed(1)} s" }
