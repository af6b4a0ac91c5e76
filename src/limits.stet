// The most that a script may ask for.
pub const max_mugs = 100
pub const max_name_chars = 40
