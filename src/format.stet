// How the cloth is to be cut for whoever prints it.
import ./band { Turns }

pub const default_turns = 4

// A tile is the repeat just once, with no selvage.
pub data Format { turns: Turns = default_turns, is_tile: Bool = false }
  where not is_tile or turns == 1
