// Scripts that reach the limits, or pass them.
import server/scenarios { CommandResult, read_file, run_command }
import /src/main { with_tool }

fn eggcups(count: Int) -> Text {
  List.filled_by(count, at => "shelve an eggcup called M{at + 1}\n").join("")
}

// Its 106 lines have 100 mugs, a name of 40 characters, 50 coats on one mug and 100,000 steps.
const at_every_limit = eggcups(99) + """
  shelve an eggcup called É{"e".repeat(39)}
  mishap fuss \{ tap it }
  repeat 50 \{ paint M1 with a spot }
  repeat 951 \{ fuss at M1 and M2; rub indigo }
  when M1 cracks \{ repeat 1000000000 \{ tap } }
  repeat 0 \{ tap }
  repeat 43 \{ }

  """

test "a script may reach every limit" with scenarios {
  set_time_limit(120s)
  with_tool(() => {
    expect run_command("- -o tea.svg", input: at_every_limit) == CommandResult {}
    expect read_file("tea.svg") is some(svg) and svg.ends_with("</svg>\n")
  })
}

test "the potter gives the limit that a script passes, and nothing is saved" with scenarios {
  set_time_limit(120s)
  (source, line, limit) = each(
    (eggcups(101), 101, "100 mugs"),
    ("shelve Otto\nrepeat 200000 \{ tap }\nmishap {"o".repeat(41)} \{ tap }\n", 3, "40 characters"),
    ("shelve an eggcup called Otto\nrepeat 51 \{\n  paint Otto with a spot\n}\n", 3, "50 coats"),
    (
      "shelve Otto\nshelve Pip\nrepeat 100 times \{ roll all }\nrepeat 1 \{\n  roll Pip\n}\n",
      5,
      "200 bands",
    ),
    ("shelve Otto\nshelve Pip\nrepeat 99999 \{ }\nroll Otto and Pip\n", 4, "100,000 steps"),
    (at_every_limit + "muffle M1\n", 107, "100,000 steps"),
  )
  with_tool(() => {
    ran = run_command("- -o old.svg", input: source)
    expect ran.exit_code == 1 and ran.stdout.is_empty()
    expect ran.stderr.starts_with("-:{line}:") and ran.stderr.contains(limit)
    expect read_file("old.svg") == "old"
  })
}

test "a coat or a band too many is the fault, though a later mug would run out of steps"
    with scenarios {
  (lines, limit) = each(
    (
      "repeat 50 \{ paint Ann with a spot }\nrepeat 99899 \{ }\npaint all with a spot\n",
      "50 coats",
    ),
    ("repeat 100 \{ roll all }\nrepeat 99699 \{ }\nroll all\n", "200 bands"),
  )
  with_tool(() => {
    ran = run_command("- --measure", input: "shelve Ann\nshelve Bo\n" + lines)
    expect ran.exit_code == 1 and ran.stdout.is_empty()
    expect ran.stderr.starts_with("-:5:") and ran.stderr.contains(limit)
  })
}
