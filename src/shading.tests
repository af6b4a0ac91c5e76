import random
import ./glaze { Coat }

// A letter for each piece: O is on its own color and X is off it. In lower case they're beside an
// edge, and h is too, but would be hidden. The answer has D for deep.
fn shades(letters: Str) -> Text {
  line = letters.char_list().map(letter => Footing {
    is_on_own: letter is 'O' | 'o' | 'h',
    is_hidden: letter is 'O' | 'h',
    is_beside_edge: letter is 'a'..='z',
  })

  steadied(line).map(is_deep => if is_deep { "D" } else { "-" }).join("")
}

test shades {
  ""               => ""
  "OOooxxXX"       => "DDDD----"
  "OXO"            => "D-D"
  "ooxoxooxo"      => "DDDDDDDDD"
  "xxoxoxxox"      => "---------"
  "xxxxxhxxx"      => "DDDDDDDDD"
  "OOooxx"         => "DDDDDD"
  "XXXXooXXXX"     => "----------"
  "XXooooooooooXX" => "--DDDDDDDDDD--"
  "OOoxoxoxXX"     => "DDDDDDD---"
}

test "a line that never leaves an edge has one shade" (pieces: List<Footing>) {
  deep = steadied(pieces.map(piece => Footing { ..piece, is_beside_edge: true }))
  expect deep.all(is_deep => is_deep == deep[0])
}

test "a coat that's painted after the rub decides the shade, and bare cracks are never deep" {
  (clay, tint) = (each(Color.indigo, Color.cream), each(Color.indigo, Color.crimson))
  var mug = Mug(clay, 700, random.new(1))
  mug.glaze.coats.push(Coat { motif: :leaf, copies: 3 })
  expect mug.strike(:draft, 30)
  mug.rub(:indigo)
  dyed = mug.crackle.pieces.size
  expect mug.strike(:draft, 30)

  all = mug.crackle.pieces.size
  expect deep_pieces(mug) == List.filled_by(all, at => at < dyed and clay == :indigo)
  mug.glaze.coats.push(Coat { motif: :spot, tint, copies: 50, size: 200 })  // This covers the mug.
  expect deep_pieces(mug) == List.filled_by(all, at => at < dyed and tint == :indigo)
}
