// These tests run the real main on a simulated machine.
import server/scenarios { CommandResult, check_all_or_nothing, read_file, run_command }

const good = "shelve an eggcup called Otto\ntap Otto\nrub indigo\n"

fn with_tool(scene: fn()) {
  files: [(Str, [u8])] = [("good", good), ("bad", "shelve Otto\ntap Oto\n"), ("old.svg", "old")]
  scenarios.run(main, autostart: false, files: files, scene)
}

test "the cloth is printed or saved" with scenarios {
  with_tool(() => {
    svg = studio.print_cloth(good, none, Format {})
    expect run_command("good") == CommandResult { stdout: svg }
    expect run_command("-", input: good) == CommandResult { stdout: svg }
    expect run_command("good -o old.svg") == CommandResult {}
    expect read_file("old.svg") == svg
    expect run_command("good --seed 9 --turns 2").stdout
      == studio.print_cloth(good, 9, Format { turns: 2 })
  })
}

test "the potter explains a faulty script, and the old cloth is kept" with scenarios {
  with_tool(() => {
    stderr = """
      bad:2:5: The potter rubs her eyes.
          tap Oto
              ^
      "I've looked everywhere for 'Oto'. Did you mean 'Otto'?"

      """
    expect run_command("bad -o old.svg") == CommandResult { exit_code: 1, stderr }
    expect read_file("old.svg") == "old"
  })
}

test "a wrong command line exits with 2, and a failed save with 3" with scenarios {
  with_tool(() => {
    expect run_command("x")
      == CommandResult { exit_code: 2, stderr: "mugcloth: \"x\": no such file or folder\n" }
    for arguments in ["", "good --turns 0", "good --seed=-1", "good -o ./good"] {
      expect run_command(arguments).exit_code == 2
    }

    expect read_file("good") == good
    expect run_command("good -o nowhere/cloth.svg").exit_code == 3
  })
}

test "options that are out of range or wrong together exit with 2, and are named" with scenarios {
  (arguments, named) = each(
    ("--tile --turns 4", "--turns"),
    ("--turns 1 --tile", "--tile"),
    ("--tile --girth 320 --width 500", "--width"),
    ("--width 500", "--girth"),
    ("--measure", "--out"),
    ("--girth 49", "--girth"),
    ("--girth 2001", "--girth"),
    ("--girth 320.5", "--girth"),
    ("--girth 320 --width 99", "--width"),
    ("--girth 320 --width 3001", "--width"),
  )
  with_tool(() => {
    ran = run_command("good {arguments} -o old.svg")
    expect ran.exit_code == 2 and ran.stdout.is_empty() and ran.stderr.contains(named)
    expect read_file("old.svg") == "old"
  })
}

const half_drop = """
  shelve a marigold mug called Ama
  paint Ama with a crimson fan, tilt 20
  roll Ama
  roll Ama, turn 50, mirrored
  tap Ama; rub indigo

  """

test "a tile and a bolt are saved at their real size" with scenarios {
  with_tool(() => {
    expect run_command("- --tile --girth 320 -o tile.svg", input: half_drop) == CommandResult {}
    expect read_file("tile.svg") is some(tile) and tile.contains(`width="320mm" height="416mm"`)

    // Its 14,500 units are five bands and 120 mm of a sixth, between selvages of 500 and 410.
    expect run_command("- --girth 320 --width 1160 --turns 3 -o bolt.svg", input: half_drop)
      == CommandResult {}
    bolt = read_file("bolt.svg") else panic("nothing was saved")
    expect bolt.contains(`width="960mm" height="1232.8mm" viewBox="0 0 12000 15410"`)
    expect bolt.count(`<use href="#mug0" `) == 6 and bolt.contains("translate(0 15000)")
  })
}

test "--measure prints the repeat, whatever the cloth's cut" with scenarios {
  stdout = "Ama 208 mm\nAma 208 mm, turn 50, mirrored\nRepeat: 320 x 416 mm\n"
  cut = each("", " --tile", " --turns 9", " --width 100")
  with_tool(() => {
    expect run_command("- --measure --girth 320{cut}", input: half_drop) == CommandResult { stdout }
  })
}

test "--measure gives the whole shelf if no roll happens, and pixels if there's no girth"
    with scenarios {
  input = """
    shelve a tankard called Otto
    shelve an eggcup called Pip
    shelve a cup called Dot
    when Dot cracks \{ roll it }
    """
  stdout = "Otto 400 px\nPip 70 px\nDot 150 px\nRepeat: 400 x 620 px\n"
  with_tool(() => {
    expect run_command("- --measure", input: input) == CommandResult { stdout }
  })
}

test "--measure gives names as shelved, exact numbers and settings in order" with scenarios {
  input = """
    shelve a tankard called Otto
    shelve an eggcup called Pip
    shelve a cup called Dot
    shelve a mug called Spare
    when Pip cracks \{ roll it upturned, turn 100 }
    roll dot MIRRORED
    tap Otto
    repeat 2 times \{ roll Pip and Otto, upturned, mirrored, turn 25 }
    """
  stdout = """
    Dot 124.875 mm, mirrored
    Pip 58.275 mm, upturned
    Pip 58.275 mm, turn 25, mirrored, upturned
    Otto 333 mm, turn 25, mirrored, upturned
    Pip 58.275 mm, turn 25, mirrored, upturned
    Otto 333 mm, turn 25, mirrored, upturned
    Repeat: 333 x 965.7 mm

    """
  with_tool(() => {
    expect run_command("- --measure --girth 333", input: input) == CommandResult { stdout }
  })
}

test "--measure refuses the scripts and options that a cloth does" with scenarios {
  with_tool(() => {
    input = "shelve Otto\nshelve Pip\nrepeat 99999 \{ }\nroll Otto and Pip\n"
    ran = run_command("- --measure", input: input)
    expect ran.exit_code == 1 and ran.stdout.is_empty() and ran.stderr.starts_with("-:4:")
    expect run_command("good --measure {each("--tile --turns 4", "--width 500")}").exit_code == 2
  })
}

test "whatever fails, the saved cloth is the old one or the new one" with scenarios {
  with_tool(() => check_all_or_nothing("good -o old.svg"))
}

fn eggcups(count: Int) -> Text {
  List.filled_by(count, at => "shelve an eggcup called M{at + 1}\n").join("")
}

// Its 106 lines have 100 mugs, a name of 40 characters, 50 coats on one mug and 100,000 steps.
const at_every_limit = eggcups(99) + """
  shelve an eggcup called É{"e".repeat(39)}
  mishap fuss \{ tap it }
  repeat 50 \{ paint M1 with a spot }
  repeat 951 \{ fuss at M1 and M2; rub indigo }
  when M1 cracks \{ repeat 1000000000 \{ tap } }
  repeat 0 \{ tap }
  repeat 43 \{ }

  """

test "a script may reach every limit" with scenarios {
  set_time_limit(120s)
  with_tool(() => {
    expect run_command("- -o tea.svg", input: at_every_limit) == CommandResult {}
    expect read_file("tea.svg") is some(svg) and svg.ends_with("</svg>\n")
  })
}

test "the potter gives the limit that a script passes, and nothing is saved" with scenarios {
  set_time_limit(120s)
  (source, line, limit) = each(
    (eggcups(101), 101, "100 mugs"),
    ("shelve Otto\nrepeat 200000 \{ tap }\nmishap {"o".repeat(41)} \{ tap }\n", 3, "40 characters"),
    ("shelve an eggcup called Otto\nrepeat 51 \{\n  paint Otto with a spot\n}\n", 3, "50 coats"),
    (
      "shelve Otto\nshelve Pip\nrepeat 100 times \{ roll all }\nrepeat 1 \{\n  roll Pip\n}\n",
      5,
      "200 bands",
    ),
    ("shelve Otto\nshelve Pip\nrepeat 99999 \{ }\nroll Otto and Pip\n", 4, "100,000 steps"),
    (at_every_limit + "muffle M1\n", 107, "100,000 steps"),
  )
  with_tool(() => {
    ran = run_command("- -o old.svg", input: source)
    expect ran.exit_code == 1 and ran.stdout.is_empty()
    expect ran.stderr.starts_with("-:{line}:") and ran.stderr.contains(limit)
    expect read_file("old.svg") == "old"
  })
}
