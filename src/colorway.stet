// Which color is printed for each one that a script names.
import ./palette { Color }

pub type Colorway { pairs: Map<Color, Color> }

// The script's own colors.
pub const as_written = Colorway { pairs: Map() }

pub fn Colorway.printed_for(self, color: Color) -> Color { @pairs.get(color) else color }

// Each pair is a script's color, and then the one to print for it.
pub fn Colorway.of_pairs(pairs: [(Color, Color)]) -> Colorway? {
  // It's refused just when one color is on the left of two pairs.
  claim (result is not none) == every later in 0..pairs.size {
    every earlier in 0..later { pairs[earlier].0 != pairs[later].0 }
  }

  // The pairs apply all at once, and a color that's on no pair's left prints as itself.
  claim if result is some(colorway) {
    every pair in pairs { colorway.printed_for(pair.0) == pair.1 }
  }

  claim if result is some(colorway) {
    every color: Color {
      colorway.printed_for(color) == color or any pair in pairs { pair.0 == color }
    }
  }

  var found = Map<Color, Color>()
  for (named, printed) in pairs {
    if found.has(named) { return none }
    found[named] = printed
  }

  Colorway { pairs: found }
}

Colorway is Shown {
  fn text(self) -> Text {
    Color.all.map(color => "{color.name}={@printed_for(color).name}").join(",")
  }
}

pub Colorway is FromText {
  misfit = "must be pairs such as marigold=crimson, with commas between them. Each side is indigo, "
    + "marigold, crimson or cream, and no color can be on the left twice"

  fn read(text: Str) -> Colorway? {
    var pairs = List<(Color, Color)>()
    for pair in text.lower_ascii().split(',') {
      (named, printed) = pair.cut('=')
      pairs.push((try Color.from_name(named), try Color.from_name(try printed)))
    }

    Colorway.of_pairs(pairs)
  }
}
