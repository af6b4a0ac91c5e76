import random
import ./glaze { Coat }

test "pieces that join are one line, which carries on from the other side of the seam" {
  pieces = [
    Piece { x: 3960, y: 10, dx: 30, dy: 5, width: 8 },
    Piece { x: 3990, y: 15, dx: 30, dy: -5, width: 8 },
    Piece { x: 20, y: 10, dx: 0, dy: 30, width: 8 },
    Piece { x: 20, y: 40, dx: -3, dy: 30, width: 4 },
  ]
  expect draw_cracks(pieces, :crimson).text()
    == `<g fill="none" stroke="#b8172f">`
      + `<path stroke-width="8" d="M3960 10l30 5 30 -5M20 10l0 30"/>`
      + `<path stroke-width="4" d="M20 40l-3 30"/></g>`
}

// The pieces that a drawing's paths would put on the mug.
fn pieces_drawn(svg: Str) -> List<Piece> {
  var pieces = List<Piece>()
  for path in svg.split_text("<path stroke-width=\"").list()[1..] {
    [stroke_width, _, lines, ..] = path.split('"').list() else panic("a path has no lines")
    width = stroke_width.to_int() else panic("a width isn't a number")
    for line in lines.split('M').list()[1..] {
      numbers = line.replace("l", " ").words().map(word => word.to_int() else panic("no number"))
      var x = numbers[0], y = numbers[1]
      for step in numbers[2..].chunks(2) {
        pieces.push(Piece { x, y, dx: step[0], dy: step[1], width })
        x += step[0]
        y += step[1]
      }
    }
  }

  pieces
}

test "the band draws each piece of crack once, in its place and at its width" (seed: u8) {
  var mug = Mug(:cream, 300, random.new(seed))
  mug.glaze.coats.push(Coat { motif: :wave, copies: 3 })
  for dye in [Color.crimson, Color.indigo, Color.crimson] {
    _ = mug.strike(:draft, 25)
    mug.rub(dye)
  }

  drawn = pieces_drawn(draw(mug, 0, 1).text())
  expect drawn.size == mug.crackle.pieces.size > 0
  expect Set.of(drawn) == Set.of(mug.crackle.pieces)
}

test "each generation of cracks has its own dye, with the oldest on top" {
  var mug = Mug(:cream, 800, random.new(1))
  mug.glaze.coats.push(Coat { motif: :spot, copies: 4 })
  for dye in [Color.crimson, Color.marigold] {
    expect mug.strike(:shiver, 30)
    mug.rub(dye)
  }

  expect mug.strike(:shiver, 30)
  [bare, second, first] = crack_layers(mug) else panic("expected three layers")
  expect bare.drawing.text().contains(bare_ink)
  expect second.drawing.text().contains(Color.marigold.hex)
  expect first.drawing.text().contains(Color.crimson.hex)
}

test "the clay is printed first, then each coat in turn, and then the cracks on top" {
  var mug = Mug(:cream, 800, random.new(1))
  mug.glaze.coats.push(Coat { motif: :spot, tint: :indigo })
  expect mug.strike(:shiver, 30)
  mug.rub(:crimson)
  mug.glaze.coats.push(Coat { motif: :leaf, tint: :marigold })
  (definitions, some(picture)) = draw(mug, 0, 2).text().cut_text("</defs>") else panic("no defs")

  var inks = List<Color>()
  for stamp in picture.split_text("<use href=\"#").list()[1..] {
    layer = definitions.cut_text("id=\"{stamp.cut('"').0}\"").1 else panic("no such layer")
    inks.extend(Color.all.filter(color => layer.cut('\n').0.contains(color.hex)))
  }

  inks.dedup()
  expect picture.cut_text("<use").0.contains(Color.cream.hex)
  expect inks == [:indigo, :marigold, :crimson]
}

test "a band is the color of its mug's clay" {
  clay = each(Color.all)
  expect draw(Mug(clay, 800, random.new(1)), 0, 2)
    .text()
    .contains("<rect x=\"-40\" y=\"-40\" width=\"12080\" height=\"880\" fill=\"{clay.hex}\"/>")
}

test "a bare crack is a gray hairline, however wide it gapes" {
  expect draw_cracks([Piece { x: 0, y: 0, dx: 1, dy: 1, width: 40 }], none).text()
    == `<g fill="none" stroke="#85807a"><path stroke-width="6" d="M0 0l1 1"/></g>`
}

test "glaze that hangs over the seam is stamped in from beyond both ends of the cloth" {
  var mug = Mug(:cream, 4000, random.new(1))
  mug.glaze.coats.push(Coat { motif: :fan, tint: :indigo, size: 200 })  // From -4,400 to 8,400.
  svg = draw(mug, 0, 1).into_text()  // With its spare turn, that's two.
  for turn in -2..=3 {
    expect svg.count("<use href=\"#mug0-0\" x=\"{turn * girth}\"/>") == 1
  }

  expect svg.count("<use") == 6
}

test "clear glaze prints nothing by itself" {
  var mug = Mug(:cream, 800, random.new(1))
  mug.glaze.coats.push(Coat { motif: :spot })
  expect not draw(mug, 0, 2).text().contains("<path")
}
