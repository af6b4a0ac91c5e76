// How the cloth is to be cut and sized for whoever prints it.
import ./band { Turns }
import ./crackle

pub type GirthMm = Int where 50 <= it <= 2000   // One turn's real length, in millimeters.
pub type WidthMm = Int where 100 <= it <= 3000  // Between the selvages, in millimeters.

pub const default_turns = 4

const units_per_turn = crackle.girth  // In the drawing.
const pixels_per_turn = 400

// With no width given, whole repeats are printed until the pattern is at least this wide.
const least_width = 8000

// A tile is the repeat just once, with no selvage.
pub data Format {
  turns: Turns = default_turns,
  is_tile: Bool = false,
  girth_mm: GirthMm? = none,
  width_mm: WidthMm? = none,
}
  where (not is_tile or (turns == 1 and width_mm is none))
    and (width_mm is none or girth_mm is not none)

// How wide the pattern is printed, in the drawing's units.
pub fn Format.pattern_width(self, repeat_width: Size) -> Int {
  require repeat_width > 0

  claim result > 0
  claim if @is_tile { result == repeat_width }
  claim if not @is_tile and @width_mm is none {
    result % repeat_width == 0 and result - repeat_width < 8000 <= result
  }

  // It's within a quarter of a millimeter of a width that's given.
  claim if @width_mm is some(width_mm) and @girth_mm is some(girth_mm) {
    (result * girth_mm - width_mm * 4000).abs() <= 1000
  }

  if @width_mm is some(width_mm) and @girth_mm is some(girth_mm) {
    (width_mm * units_per_turn + girth_mm / 2) / girth_mm
  } else if @is_tile {
    repeat_width
  } else {
    least_width.round_up(repeat_width)
  }
}

// Five places are enough for any number of 4,000ths.
type Length = Decimal(5)

// A length in millimeters, or in pixels if there's no girth.
fn Format.scaled(self, units: Size) -> Length {
  // Nothing is rounded off.
  claim result.units * 4000 == units * (@girth_mm else 400) * 100_000

  Length.units(units * (@girth_mm else pixels_per_turn) * (100_000 / units_per_turn))
}

pub fn Format.number(self, units: Size) -> Text { @scaled(units).text().without_trailing_zeros() }

pub fn Format.unit(self) -> Str {
  if @girth_mm is none { "px" } else { "mm" }
}

// A length as the SVG gives its own size, where pixels go without saying.
pub fn Format.svg_length(self, units: Size) -> Text {
  @number(units) + if @girth_mm is none { "" } else { @unit() }
}

test "a length is exact, with no trailing zeros" {
  expect Format {}.svg_length(16_000) == "1600"
  expect Format { girth_mm: 320 }.svg_length(5200) == "416mm"
  expect Format { girth_mm: 333 }.svg_length(1) == "0.08325mm"
  expect Format { girth_mm: 2000 }.svg_length(4_000_000) == "2000000mm"
}
