import ./band { Turns }
import ./palette { Color }
import ./potter { Trouble, complaint_from }

const three_eggcups =
  "shelve eggcup Ann; shelve eggcup Bo; shelve eggcup Cy; paint all with 4 spots\n"

fn after(lines: Str) -> Studio { perform(three_eggcups + lines, 1) }

// For the tests in other files, which can't call `perform`.
pub fn shelf_after(source: [u8]) -> Shelf { perform(source, none).shelf }

// The dyes in one mug, from its oldest cracks to its newest.
fn Studio.dyes(self, place: Place) -> List<Color?> {
  crackle = @shelf.slots[place].mug.crackle
  var dyes = List.filled_by(crackle.pieces.size, at => crackle.dye(at))
  dyes.dedup()
  dyes
}

test "dye between mishaps colors the cracks so far, in the mugs that are named" {
  studio = after("rub cream; open window; rub indigo; drop spoon; rub crimson into Ann; sneeze")
  expect studio.dyes(0) == [some(:indigo), some(:crimson), none]
  expect studio.dyes(1) == [some(:indigo), none]
}

test "'it' is the mug that was shelved last, and 'all' is those shelved so far" {
  studio = after("shelve Di; paint it with fans; shelve Ed")
  expect studio.shelf.slots.map(slot => Int(slot.mug.glaze.coats.size)) == [1, 1, 1, 1, 0]
}

test "the same script and seed give the same cloth, and another seed doesn't" (seed: Seed) {
  source = three_eggcups + "open window; rub indigo"
  svg = print_cloth(source, seed, Format { turns: 1 })
  expect svg == print_cloth(source + "\nseed {seed}", none, Format { turns: 1 })
  expect svg == print_cloth(source + "\nseed 5", seed, Format { turns: 1 })
  expect svg.cut_text("GUARANTEED").0
    != print_cloth(source, seed ^ 1, Format { turns: 1 }).cut_text("GUARANTEED").0
}

// The picture alone, since the selvage tells a named mishap from one that's written out.
fn cloth_of(lines: Str) -> Text {
  studio = after(lines)
  cloth.unroll(
    studio.shelf.slots.map(slot => slot.mug),
    studio.rolled,
    Label { title: "", seed: 1, story: [] },
    Format { turns: 1 },
  )
}

test "named, repeated and nested mishaps do just what they'd do if written out" {
  expect cloth_of("repeat 2 \{ tap Bo; repeat 2 \{ tap } }; repeat 0 \{ sneeze }")
    == cloth_of("tap Bo; tap Ann; tap Ann; tap Bo; tap Ann; tap Ann")
  named = """
    mishap stir \{ drop spoon; rub crimson into it }
    mishap tea-break \{ stir at Cy; repeat 1 \{ stir } }
    tea-break at Bo and Ann
    """
  written_out = """
    drop spoon in Cy; rub crimson into Cy; drop spoon in Bo; rub crimson into Bo
    drop spoon in Cy; rub crimson into Cy; drop spoon in Ann; rub crimson into Ann
    """
  expect cloth_of(named) == cloth_of(written_out)
}

test "mishaps nest to any depth" {
  depth = 20_000
  expect cloth_of("repeat 1 \{".repeat(depth) + "tap" + "}".repeat(depth)) == cloth_of("tap")
}

test "a trap springs once, as soon as its mug next cracks" {
  expect cloth_of(
    "tap Cy; when Cy cracks \{ drop spoon }; rub indigo; tap Ann; rub crimson; tap Cy"
  ) == cloth_of("tap Cy; rub indigo; tap Ann; drop spoon in Cy; rub crimson; tap Cy")
}

test "traps spring in the order that their mugs cracked, and can set each other off" {
  traps = """
    when Bo cracks \{ rub crimson; drop spoon in Ann }
    when Ann cracks \{ rub indigo into it; when it cracks \{ sneeze } }
    tap Ann
    """
  expect cloth_of(traps)
    == cloth_of("tap Ann; rub indigo into Ann; rub crimson; drop spoon in Ann; sneeze at Ann")
}

test "a trap waits while its mug holds, and is never sprung by a cold one" {
  // With this seed, Bo holds the third time that he's startled.
  source = """
    shelve eggcup Ann; shelve eggcup Bo; shelve eggcup Cy; muffle Cy
    repeat 2 \{ tap Ann }
    when Bo cracks \{ rub crimson into it }
    repeat 2 \{ tap Ann }
    repeat 4 \{ open the window on Cy }
    when Cy cracks \{ rub indigo }
    tap Cy
    """
  expect perform(source, 1).story() == [
    "[1] Somebody tapped Ann → the ping startled Bo, 2 times over.",
    "[2] Somebody tapped Ann → the ping startled Bo, who held.",
    "[3] Somebody tapped Ann → the ping startled Bo.",
    "[4] In went crimson, for Bo.",
    "[5] A draft from the window caught Cy, 4 times over.",
    "[6] Somebody tapped Cy, who was too cold to care.",
  ]
}

test "the story has every disaster, in order" {
  lines = """
    mishap fright \{ drop spoon }
    when Cy cracks \{ rub crimson into Cy and Bo; sneeze at Bo }
    fright at Ann and Cy
    rub indigo
    """
  expect after(lines).story() == [
    "[1] Ann was in for “fright”.",
    "[2] A cold spoon fell into Ann → the ping startled Bo → the ping startled Cy.",
    "[3] In went crimson, for Cy, Bo.",
    "[4] A sneeze blew the handle off Bo → it hit Cy.",
    "[5] Cy was in for “fright”.",
    "[6] A cold spoon fell into Cy.",
    "[7] In went indigo, all round.",
  ]
}

test "the same disaster again is counted, and a quiet day is remarked on" {
  expect after("repeat 1000 \{ open the window on Cy }").story() == [
    "[1] A draft from the window caught Cy, 4 times over.",
    "[2] A draft from the window caught Cy, who was too cold to care, 996 times over.",
  ]
  expect after("").story() == ["Nothing went wrong. The potter is suspicious."]
}

test "a roll adds a band for each mug that it names, in order, from inside any braces" {
  lines = """
    roll Cy and Ann and Cy
    mishap border \{ roll it }
    when Bo cracks \{ roll it; repeat 2 \{ border at Ann } }
    roll all; tap Bo; shelve Di; roll it
    """
  expect after(lines).rolled.map(band => Int(band.place)) == [2, 0, 2, 0, 1, 2, 1, 0, 0, 3]
}

test "if no roll happens, the cloth is as if there were none" {
  expect cloth_of("tap Bo; when Ann cracks \{ roll it }; repeat 0 \{ roll Bo }")
    == cloth_of("tap Bo")
}

test "a band shows the finished mug, and a roll isn't in the story" {
  expect cloth_of("roll Bo; tap; paint Bo with a crimson fan; rub indigo")
    == cloth_of("tap; paint Bo with a crimson fan; rub indigo; roll Bo")
  expect after("repeat 2 \{ tap; roll Bo }").story() == after("repeat 2 \{ tap }").story()
}

test "the 201st band ranks with the 51st coat, and steps come first on a tie" {
  (lines, line, trouble): (Str, Int, Trouble) = each(
    ("repeat 200 \{ roll Bo }\nrepeat 1 \{\nroll Cy }", 4, :too_many_bands),
    ("repeat 201 \{\npaint Bo with spots\nroll Ann and Bo and all }", 4, :too_many_bands),
    ("repeat 201 \{\npaint Bo with spots\nroll all }", 3, :too_many_coats("Bo")),
    ("repeat 200 \{ roll Bo }; repeat 99595 \{ }\nrepeat 1 \{\nroll all }", 4, :too_many_bands),
    ("repeat 200 \{ roll Bo }; repeat 99596 \{ }\nrepeat 1 \{\nroll all }", 3, :too_many_steps),
  )
  complaint = complaint_from(() => after(lines))
  expect (complaint.spot.line, complaint.trouble) == (line, trouble)
}

test "the title, the seed and the story reach the cloth" {
  svg = print_cloth(three_eggcups + "title \"Tea\"; tap Cy; rub cream", 9, Format {})
  expect svg.contains(">TEA · GUARANTEED REAL ACCIDENTS · SEED 9<")
  expect svg.contains(">[1] Somebody tapped Cy. [2] In went cream, all round.<")
}

// Scraps of script, which make sense in some orders and not in others.
table Scrap | text: Str {
  shelve    | "shelve eggcup Bo\n"
  paint     | "paint it with 50 waves, size 1, up 100\n"
  paint_all | "paint all with crimson fans, size 200, up 0, tilt 360\n"
  spoon     | "drop spoon, up 0, turn 100\n"
  sneeze    | "sneeze at all\n"
  tap       | "tap it "
  roll      | "roll all and it, turn 100, mirrored, upturned\n"
  rub       | "rub indigo;"
  name      | "mishap oops \{"
  named     | "mishap oops \{ when it cracks \{ open window; rub cream into it } }\n"
  cause     | "oops\n"
  repeat    | "repeat 2 \{"
  when      | "when all cracks \{"
  close     | "}"
  number    | " 7 "
}

test "any script makes a cloth or is explained" (scraps: [Scrap; 6], has_mug: Bool) {
  source =
    (if has_mug { "shelve eggcup Ann\n" } else { "" }) + scraps.map(scrap => scrap.text).join("")
  svg = print_cloth(source, none, Format { turns: 1 }) catch complaint {
    expect 1 <= complaint.spot.line <= source.lines().size
    expect potter.explain(complaint, "x", source).lines().size == 4
    return
  }

  expect svg.ends_with("</svg>\n")
}

test "with no roll, a cloth is just as it is with 'roll all' at its end" (
  scraps: [Scrap; 3],
  turns: Turns,
  sized: Format,
) {
  lines = scraps.filter(scrap => scrap is :paint | :paint_all | :spoon | :sneeze | :rub)
  source =
    "shelve an indigo eggcup Ann; shelve eggcup Bo\n" + lines.map(scrap => scrap.text).join("")
  for format in [Format { turns }, sized] {
    expect print_cloth(source, none, format) == print_cloth(source + "roll all", none, format)
  }
}
