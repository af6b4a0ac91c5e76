import random
import ./glaze { Coat }

fn spelled(deep: [Bool]) -> Text {
  deep.map(is_deep => if is_deep { "D" } else { "-" }).join("")
}

// A letter for each piece: O is on its own color and X is off it. In lower case they're astride an
// edge, and h is too, but would be hidden. The answer has D for deep.
fn shades(letters: Str) -> Text {
  footings = letters.char_list().map(letter => Footing {
    is_on_own: letter is 'O' | 'o' | 'h',
    is_hidden: letter is 'O' | 'h',
    edge: if letter is 'a'..='z' { :astride } else { :clear },
  })

  spelled(lying_on_own(footings))
}

test shades {
  ""               => ""
  "OOooxxXX"       => "DDDD----"
  "OXO"            => "D-D"
  "ooxoxooxo"      => "DDDDDDDDD"
  "xxoxoxxox"      => "---------"
  "xxxxxhxxx"      => "DDDDDDDDD"
  "OOooxx"         => "DDDDDD"
  "XXXXooXXXX"     => "----------"
  "XXooooooooooXX" => "--DDDDDDDDDD--"
  "OOoxoxoxXX"     => "DDDDDDD---"
}

// A letter for each piece, which is three pixels long: t touches its own color, a is only along its
// edge, n is only near it, and X is clear. The answer has D for deep.
fn shades_beside(letters: Str) -> Text {
  footings = letters.char_list().map(letter => Footing {
    is_touching: letter == 't',
    edge: if letter == 'X' { :clear } else if letter == 'n' { :near } else { :along },
    length: 30,
  })

  spelled(shade(footings, lying_on_own(footings), Crack { first_arm: footings }.follows_edge()))
}

test shades_beside {
  "t"           => "D"
  "aaaaa"       => "-----"
  "nnatann"     => "DDDDDDD"
  "XtttX"       => "-----"
  "XXttt"       => "-----"
  "XnataanX"    => "--DDDD--"
  "tXaaaa"      => "------"
  "ttttXaaaaXt" => "DDDD-DDDD--"
}

test "a crack that grows both ways along an edge is measured from one tip to the other" {
  var crackle = Crackle()
  for (x, dx) in [(100, 30), (130, 30), (160, 30), (100, -30), (70, -30), (40, -30)] {
    expect crackle.add(Piece { x, y: 0, dx, dy: 0 })
  }

  crackle.rub(:indigo)
  crack = crack_at(crackle, 0, 6, (piece, _) => Footing {
    edge: if piece.x is 40 | 160 { :clear } else { :along },
    length: 30,
  })

  expect crack.follows_edge() == [true, true, false, true, true, false]
}

test "a line that never leaves an edge has one shade" (pieces: List<Footing>) {
  deep = lying_on_own(pieces.map(piece => Footing { ..piece, edge: :astride }))
  expect deep.all(is_deep => is_deep == deep[0])
}

test "a coat that's painted after the rub decides the shade, and bare cracks are never deep" {
  (clay, tint) = (each(Color.indigo, Color.cream), each(Color.indigo, Color.crimson))
  var mug = Mug(clay, 700, random.new(1))
  mug.glaze.coats.push(Coat { motif: :leaf, copies: 3 })
  expect mug.strike(:draft, 30)
  mug.rub(:indigo)
  dyed = mug.crackle.pieces.size
  expect mug.strike(:draft, 30)

  all = mug.crackle.pieces.size
  expect deep_pieces(mug) == List.filled_by(all, at => at < dyed and clay == :indigo)
  mug.glaze.coats.push(Coat { motif: :spot, tint, copies: 50, size: 200 })  // This covers the mug.
  expect deep_pieces(mug) == List.filled_by(all, at => at < dyed and tint == :indigo)
}
