import random
import ./glaze { Coat }
import ./palette { Color }

// A letter for each piece: O is on its own color and X is off it. In lower case they're astride an
// edge, and h is too, but would be hidden. The answer has D for deep.
fn shades(letters: Str) -> Text {
  line = letters.char_list().map(letter => Footing {
    is_on_own: letter is 'O' | 'o' | 'h',
    is_hidden: letter is 'O' | 'h',
    edge: if letter is 'a'..='z' { :astride } else { :clear },
  })

  steadied(line).map(is_deep => if is_deep { "D" } else { "-" }).join("")
}

test shades {
  ""               => ""
  "OOooxxXX"       => "DDDD----"
  "OXO"            => "D-D"
  "ooxoxooxo"      => "DDDDDDDDD"
  "xxoxoxxox"      => "---------"
  "xxxxxhxxx"      => "DDDDDDDDD"
  "OOooxx"         => "DDDDDD"
  "XXXXooXXXX"     => "----------"
  "XXooooooooooXX" => "--DDDDDDDDDD--"
  "OOoxoxoxXX"     => "DDDDDDD---"
}

// A letter for each piece, which is three pixels long: t touches its own color, a is only along its
// edge, n is only near it, and X is clear. The answer has D for deep.
fn shades_beside(letters: Str) -> Text {
  line = letters.char_list().map(letter => Footing {
    is_touching: letter == 't',
    edge: if letter == 'X' { :clear } else if letter == 'n' { :near } else { :along },
    length: 30,
  })

  shade_line(line, 0, following(line)).map(is_deep => if is_deep { "D" } else { "-" }).join("")
}

test shades_beside {
  "t"           => "D"
  "aaaaa"       => "-----"
  "nnatann"     => "DDDDDDD"
  "XtttX"       => "-----"
  "XXttt"       => "-----"
  "XnataanX"    => "--DDDD--"
  "tXaaaa"      => "------"
  "ttttXaaaaXt" => "DDDD-DDDD--"
}

test "a crack that grows both ways along an edge is measured from one tip to the other" {
  pieces = [(100, 30), (130, 30), (160, 30), (100, -30), (70, -30), (40, -30)].map(
    ((x, dx)) => Piece { x, y: 0, dx, dy: 0 }
  )
  (along, clear) = (Footing { edge: :along, length: 30 }, Footing { length: 30 })
  expect followers(pieces, [along, along, clear, along, along, clear])
    == [true, true, false, true, true, false]
}

test "a line that never leaves an edge has one shade" (pieces: List<Footing>) {
  deep = steadied(pieces.map(piece => Footing { ..piece, edge: :astride }))
  expect deep.all(is_deep => is_deep == deep[0])
}

test "a coat that's painted after the rub decides the shade, and bare cracks are never deep" {
  (clay, tint) = (each(Color.indigo, Color.cream), each(Color.indigo, Color.crimson))
  var mug = Mug(clay, 700, random.new(1))
  mug.glaze.coats.push(Coat { motif: :leaf, copies: 3 })
  expect mug.strike(:draft, 30)
  mug.rub(:indigo)
  dyed = mug.crackle.pieces.size
  expect mug.strike(:draft, 30)

  all = mug.crackle.pieces.size
  expect deep_pieces(mug) == List.filled_by(all, at => at < dyed and clay == :indigo)
  mug.glaze.coats.push(Coat { motif: :spot, tint, copies: 50, size: 200 })  // This covers the mug.
  expect deep_pieces(mug) == List.filled_by(all, at => at < dyed and tint == :indigo)
}
