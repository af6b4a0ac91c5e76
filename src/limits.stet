// The most that a script may ask for.
pub const max_mugs = 100
pub const max_name_chars = 40
pub const max_coats = 50   // On one mug.
pub const max_bands = 200  // In the repeat.

// A step is one sentence happening to one mug, or one round of a repeat.
pub const max_steps = 100_000
