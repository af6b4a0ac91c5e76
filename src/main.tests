// These tests run the real main on a simulated machine. So do those in command/, which has a file
// for each subject, and uses the helpers here.
import codec
import sha256
import server/scenarios { CommandResult, read_file, run_command }

pub const good = "shelve an eggcup called Otto\ntap Otto\nrub indigo\n"

// The machine has a good script, a bad one, and a cloth that was saved earlier.
pub fn with_tool(scene: fn()) {
  files: [(Str, [u8])] = [("good", good), ("bad", "shelve Otto\ntap Oto\n"), ("old.svg", "old")]
  scenarios.run(main, autostart: false, files: files, scene)
}

// Enough of an output's hash to hold it to the very same bytes.
pub fn digest_of(output: Str) -> Text { codec.hex(sha256.sha256(output)[..8]) }

test "a wrong command line exits with 2, and a failed save with 3" with scenarios {
  with_tool(() => {
    expect run_command("x")
      == CommandResult { exit_code: 2, stderr: "mugcloth: \"x\": no such file or folder\n" }
    for arguments in ["", "good --turns 0", "good --seed=-1", "good -o ./good"] {
      expect run_command(arguments).exit_code == 2
    }

    expect read_file("good") == good
    expect run_command("good -o nowhere/cloth.svg").exit_code == 3
  })
}

test "options that are out of range or wrong together exit with 2, and are named" with scenarios {
  (arguments, named) = each(
    ("--tile --turns 4", "--turns"),
    ("--turns 1 --tile", "--tile"),
    ("--tile --girth 320 --width 500", "--width"),
    ("--width 500", "--girth"),
    ("--measure", "--out"),
    ("--girth 49", "--girth"),
    ("--girth 2001", "--girth"),
    ("--girth 320.5", "--girth"),
    ("--girth 320 --width 99", "--width"),
    ("--girth 320 --width 3001", "--width"),
  )
  with_tool(() => {
    ran = run_command("good {arguments} -o old.svg")
    expect ran.exit_code == 2 and ran.stdout.is_empty() and ran.stderr.contains(named)
    expect read_file("old.svg") == "old"
  })
}

const three_clays = """
  shelve a marigold cup called Ama
  shelve a crimson eggcup called Pip
  shelve an indigo eggcup called Hem
  """

const swapped_tile: Str = embed "command/golden/swapped-tile.svg"

test "a colorway's pairs apply all at once" with scenarios {
  pairs = each("marigold=crimson,crimson=marigold", "crimson=marigold,marigold=crimson")
  with_tool(() => {
    expect run_command("- --tile --colorway {pairs}", input: three_clays)
      == CommandResult { stdout: swapped_tile }
  })
}

const recolored_bolt: Str = embed "command/golden/recolored-bolt.svg"

test "a clear or plain mug counts as cream, and the selvages keep their colors and words"
    with scenarios {
  input = """
    title "Plain"
    shelve a clear cup called Dot
    shelve an eggcup called Pip
    shelve an indigo eggcup called Hem
    rub cream
    """
  with_tool(() => {
    arguments = "- --girth 100 --width 100 --turns 1 --colorway CREAM=Marigold,indigo=indigo"
    expect run_command(arguments, input: input) == CommandResult { stdout: recolored_bolt }
  })
}

test "glaze and both shades of dye follow a colorway, and a bare crack stays gray" with scenarios {
  input = """
    shelve a marigold eggcup called Pip
    paint Pip with a crimson spot
    roll Pip, turn 25, mirrored
    tap Pip; rub crimson
    tap Pip; rub indigo
    tap Pip
    """
  with_tool(() => {
    pairs = "crimson=indigo,indigo=marigold,marigold=crimson"
    ran = run_command("- --tile --colorway {pairs}", input: input)
    expect ran.exit_code == 0 and ran.stdout.contains("[2] In went crimson, all round.")
    expect ran.stdout.contains(`<path fill="#1b2563"`)
    for ink in ["#1b2563", "#060a26", "#f5a915", "#85807a"] {
      expect ran.stdout.contains("<g fill=\"none\" stroke=\"{ink}\">")
    }

    expect digest_of(ran.stdout) == "689e016f3572bda1"
  })
}

test "outlines in the clay's color are deep, so small spots aren't lost" with scenarios {
  input = """
    shelve an indigo eggcup called Pip
    paint Pip with 3 cream spots, size 9
    tap Pip; rub indigo
    """
  with_tool(() => {
    ran = run_command("- --tile", input: input)
    expect ran.exit_code == 0 and not ran.stdout.contains(`stroke="#1b2563"`)
    expect digest_of(ran.stdout) == "e9941fc35ade50bf"
  })
}

test "an outline under a later coat, and veins along a wave, keep their shades" with scenarios {
  outline = """
    shelve an indigo eggcup called Pip
    paint Pip with a fan, size 37, turn 50
    tap Pip; rub indigo
    paint Pip with a cream fan, size 37, turn 50
    """
  veins = """
    shelve a cream eggcup called Pip
    open the window; rub crimson
    paint Pip with 2 thin crimson waves, size 50
    """
  (input, digest) = each((outline, "13a9bd945bc8b035"), (veins, "771ff128fe0bc1e1"))
  with_tool(() => {
    ran = run_command("- --tile", input: input)
    expect ran.exit_code == 0 and digest_of(ran.stdout) == digest
  })
}

test "a colorway makes no difference to --measure" with scenarios {
  stdout = "Ama 120 mm\nPip 56 mm\nHem 56 mm\nRepeat: 320 x 232 mm\n"
  with_tool(() => {
    expect run_command("- --measure --girth 320 --colorway indigo=cream", input: three_clays)
      == CommandResult { stdout }
  })
}

test "a wrong colorway exits with 2 and is named, even with --measure" with scenarios {
  value = each("", "crimson", "crimson=cream,", "crimson=clear", "crimson=cream,Crimson=cream")
  others = each("", "--measure", "-o tea.svg", "-o old.svg")
  with_tool(() => {
    ran = run_command("good --colorway={value} {others}".trim())
    expect ran.exit_code == 2 and ran.stdout.is_empty() and ran.stderr.contains("--colorway")
    expect read_file("tea.svg") is none and read_file("old.svg") == "old"
  })
}

test "a space in a colorway exits with 2, in quotes or not" with scenarios {
  (pairs, message) = each(
    ("'indigo=cream, cream=indigo'", "must be pairs"),
    ("indigo=cream, cream=indigo", "too many arguments for SCRIPT"),
  )
  with_tool(() => {
    ran = run_command("good --colorway {pairs}")
    expect ran.exit_code == 2 and ran.stdout.is_empty() and ran.stderr.contains(message)
  })
}

test "only the last --colorway counts, and one that does nothing leaves the very same cloth"
    with scenarios {
  with_tool(() => {
    expect run_command("good --colorway cream=crimson --colorway indigo=indigo")
      == run_command("good")
  })
}
