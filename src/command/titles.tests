// Which titles are accepted, and how they're printed.
import server/scenarios { read_file, run_command }
import /src/main { with_tool }

test "a title that isn't in straight quotes is refused, on its line" with scenarios {
  (input, options, line) = each(
    ("title The Sneeze\nshelve Bo\n", "-o old.svg", 1),
    ("title A Cold Spoon\nshelve Bo\n", "-o old.svg", 1),
    ("shelve Bo\ntitle “No#5”\n", "--tile", 2),
    ("seed 3\nshelve Bo\ntitle Tea\n", "--measure", 3),
  )
  with_tool(() => {
    ran = run_command("- {options}", input: input)
    expect ran.exit_code == 1 and ran.stdout.is_empty() and read_file("old.svg") == "old"
    expect ran.stderr.starts_with("-:{line}:") and ran.stderr.contains("straight quotes")
  })
}

test "a title in straight quotes may hold curly ones" with scenarios {
  with_tool(() => {
    ran = run_command("- --tile", input: "title \"The “Sneeze” #5\"\nshelve Bo\n")
    expect ran.exit_code == 0 and ran.stdout.contains("<title>The “Sneeze” #5</title>")
  })
}

test "a title of twenty hearts wraps after twelve, on the shortest cloth" with scenarios {
  heart = "\u{2764}\u{fe0f}"
  input = "title \"{heart.repeat(20)}\"\nshelve a tankard called Bo\nroll Bo\n"
  lines = """
    <text x="930" y="316">{heart.repeat(12)}</text>
    <text x="930" y="582">{heart.repeat(8)} ·</text>
    <text x="930" y="848">GUARANTEED REAL</text>
    <text x="930" y="1114">ACCIDENTS · SEED 1</text>
    """
  with_tool(() => {
    ran = run_command("- --turns 1", input: input)
    expect ran.exit_code == 0 and ran.stdout.contains(lines)
    expect ran.stdout.contains(`viewBox="0 0 4000 9710"`)
  })
}
