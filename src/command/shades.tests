// Dye that prints on its own color, or along it.
import server/scenarios { run_command }
import /src/main { digest_of, with_tool }

test "outlines in the clay's color are deep, so small spots aren't lost" with scenarios {
  input = """
    shelve an indigo eggcup called Pip
    paint Pip with 3 cream spots, size 9
    tap Pip; rub indigo
    """
  with_tool(() => {
    ran = run_command("- --tile", input: input)
    expect ran.exit_code == 0 and not ran.stdout.contains(`stroke="#1b2563"`)
    expect digest_of(ran.stdout) == "e9941fc35ade50bf"
  })
}

test "an outline under a later coat, and veins along a wave, keep their shades" with scenarios {
  outline = """
    shelve an indigo eggcup called Pip
    paint Pip with a fan, size 37, turn 50
    tap Pip; rub indigo
    paint Pip with a cream fan, size 37, turn 50
    """
  veins = """
    shelve a cream eggcup called Pip
    open the window; rub crimson
    paint Pip with 2 thin crimson waves, size 50
    """
  (input, digest) = each((outline, "13a9bd945bc8b035"), (veins, "771ff128fe0bc1e1"))
  with_tool(() => {
    ran = run_command("- --tile", input: input)
    expect ran.exit_code == 0 and digest_of(ran.stdout) == digest
  })
}
