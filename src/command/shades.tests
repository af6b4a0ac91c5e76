// Dye that prints on its own color, or along it.
import server/scenarios { run_command }
import /src/colorway { Colorway }
import /src/format { Format }
import /src/main { digest_of, with_tool }
import /src/palette { Color }
import /src/studio { print_cloth }

test "outlines in the clay's color are deep, so small spots aren't lost" with scenarios {
  input = """
    shelve an indigo eggcup called Pip
    paint Pip with 3 cream spots, size 9
    tap Pip; rub indigo
    """
  with_tool(() => {
    ran = run_command("- --tile", input: input)
    expect ran.exit_code == 0 and not ran.stdout.contains(`stroke="#1b2563"`)
    expect digest_of(ran.stdout) == "e9941fc35ade50bf"
  })
}

test "an outline under a later coat, and veins along a wave, keep their shades" with scenarios {
  outline = """
    shelve an indigo eggcup called Pip
    paint Pip with a fan, size 37, turn 50
    tap Pip; rub indigo
    paint Pip with a cream fan, size 37, turn 50
    """
  veins = """
    shelve a cream eggcup called Pip
    open the window; rub crimson
    paint Pip with 2 thin crimson waves, size 50
    """
  (input, digest) = each((outline, "13a9bd945bc8b035"), (veins, "771ff128fe0bc1e1"))
  with_tool(() => {
    ran = run_command("- --tile", input: input)
    expect ran.exit_code == 0 and digest_of(ran.stdout) == digest
  })
}

test "a crack is deep where a colorway prints it on its own color" {
  source = "shelve a marigold eggcup called Pip; tap; rub crimson"
  colorway = Colorway.read(each("marigold=crimson", "marigold=indigo,crimson=indigo"))
    else panic("no colorway")
  svg = print_cloth(source, none, Format { turns: 1 }, colorway)
  expect svg.count(`<g fill="none"`) == 1
  expect svg.contains("stroke=\"{colorway.printed_for(:crimson).deep_hex}\"")
}

test "narrow spirals aren't wiped out by dye that prints like the clay" {
  (dye, pairs) = each(("indigo", "indigo=indigo"), ("crimson", "crimson=indigo"))
  source = "shelve an indigo eggcup Pip; paint Pip with 6 cream spirals; tap Pip; rub {dye}"
  svg = print_cloth(source, none, Format {}, Colorway.read(pairs) else panic("no colorway"))
  outlines = svg.split_text(`<g fill="none" `).filter(group => group.contains(`stroke-width="52"`))
  expect not outlines.is_empty()
  expect outlines.all(group => group.starts_with("stroke=\"{Color.indigo.deep_hex}\""))
}
