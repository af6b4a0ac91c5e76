// The scripts in showpieces/, as they are and when they're damaged.
import ./format { Format }
import ./main { digest_of }
import ./potter
import ./script
import ./studio { print_cloth, shelf_after }

const showpieces: [(Str, [u8])] = embed "../showpieces/"

test "every showpiece prints, with cracks on every mug and dye in every crack" {
  expect showpieces.size == 6
  for slot in shelf_after(showpieces[each(0..6)].1).slots {
    crackle = slot.mug.crackle
    expect crackle.pieces.size > 100 and crackle.dye(crackle.pieces.size - 1) is not none
  }
}

// Somebody may have kept a seed for its cloth. If a change is meant to alter the cloth, look at the
// showpieces again, and put their new digests here.
test "each showpiece prints the cloth that's on record, byte for byte" {
  (file, digest) = each(
    ("bare-bones.mugs", "a4088ef20c4f5c5b"),
    ("fan-dance.mugs", "66f63091742e9191"),
    ("first-crack.mugs", "b3c58e422a851f03"),
    ("market-day.mugs", "e98ac4e219f1c642"),
    ("night-draft.mugs", "283dd5bbc732abbd"),
    ("one-sneeze.mugs", "5f2a9ad7b24f7e96"),
  )
  (_, source) = showpieces.first_where(showpiece => showpiece.0 == file) else panic("no such file")
  expect digest_of(print_cloth(source, none, Format {})) == digest
}

test "a damaged showpiece is read or explained" (which: u8, position: u16, new_byte: u8?) {
  var source = copy showpieces[Int(which) % showpieces.size].1
  at = Int(position) % source.size
  if new_byte is some(byte) { source[at] = byte } else { source.truncate(at) }
  parsed = script.parse(source) catch complaint {
    expect potter.explain(complaint, "x", source).starts_with("x:{complaint.spot.line}:")
    return
  }

  expect not parsed.blocks.is_empty()
}
