// What --colorway changes, and what it leaves alone.
import server/scenarios { CommandResult, read_file, run_command }
import /src/main { digest_of, with_tool }

const three_clays = """
  shelve a marigold cup called Ama
  shelve a crimson eggcup called Pip
  shelve an indigo eggcup called Hem
  """

const swapped_tile: Str = embed "golden/swapped-tile.svg"

test "a colorway's pairs apply all at once" with scenarios {
  pairs = each("marigold=crimson,crimson=marigold", "crimson=marigold,marigold=crimson")
  with_tool(() => {
    expect run_command("- --tile --colorway {pairs}", input: three_clays)
      == CommandResult { stdout: swapped_tile }
  })
}

const recolored_bolt: Str = embed "golden/recolored-bolt.svg"

test "a clear or plain mug counts as cream, and the selvages keep their colors and words"
    with scenarios {
  input = """
    title "Plain"
    shelve a clear cup called Dot
    shelve an eggcup called Pip
    shelve an indigo eggcup called Hem
    rub cream
    """
  with_tool(() => {
    arguments = "- --girth 100 --width 100 --turns 1 --colorway CREAM=Marigold,indigo=indigo"
    expect run_command(arguments, input: input) == CommandResult { stdout: recolored_bolt }
  })
}

test "glaze and both shades of dye follow a colorway, and a bare crack stays gray" with scenarios {
  input = """
    shelve a marigold eggcup called Pip
    paint Pip with a crimson spot
    roll Pip, turn 25, mirrored
    tap Pip; rub crimson
    tap Pip; rub indigo
    tap Pip
    """
  with_tool(() => {
    pairs = "crimson=indigo,indigo=marigold,marigold=crimson"
    ran = run_command("- --tile --colorway {pairs}", input: input)
    expect ran.exit_code == 0 and ran.stdout.contains("[2] In went crimson, all round.")
    expect ran.stdout.contains(`<path fill="#1b2563"`)
    for ink in ["#1b2563", "#060a26", "#f5a915", "#85807a"] {
      expect ran.stdout.contains("<g fill=\"none\" stroke=\"{ink}\">")
    }

    expect digest_of(ran.stdout) == "689e016f3572bda1"
  })
}

test "a colorway makes no difference to --measure" with scenarios {
  stdout = "Ama 120 mm\nPip 56 mm\nHem 56 mm\nRepeat: 320 x 232 mm\n"
  with_tool(() => {
    expect run_command("- --measure --girth 320 --colorway indigo=cream", input: three_clays)
      == CommandResult { stdout }
  })
}

test "a wrong colorway exits with 2 and is named, even with --measure" with scenarios {
  value = each("", "crimson", "crimson=cream,", "crimson=clear", "crimson=cream,Crimson=cream")
  others = each("", "--measure", "-o tea.svg", "-o old.svg")
  with_tool(() => {
    ran = run_command("good --colorway={value} {others}".trim())
    expect ran.exit_code == 2 and ran.stdout.is_empty() and ran.stderr.contains("--colorway")
    expect read_file("tea.svg") is none and read_file("old.svg") == "old"
  })
}

test "a space in a colorway exits with 2, in quotes or not" with scenarios {
  (pairs, message) = each(
    ("'indigo=cream, cream=indigo'", "must be pairs"),
    ("indigo=cream, cream=indigo", "too many arguments for SCRIPT"),
  )
  with_tool(() => {
    ran = run_command("good --colorway {pairs}")
    expect ran.exit_code == 2 and ran.stdout.is_empty() and ran.stderr.contains(message)
  })
}

test "only the last --colorway counts, and one that does nothing leaves the very same cloth"
    with scenarios {
  with_tool(() => {
    expect run_command("good --colorway cream=crimson --colorway indigo=indigo")
      == run_command("good")
  })
}
