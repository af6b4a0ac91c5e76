// Cloths, tiles and bolts, and the sizes that --measure gives for them.
import server/scenarios { CommandResult, read_file, run_command }
import /src/main { digest_of, with_tool }

const plain_cloth: Str = embed "golden/plain-cloth.svg"

test "a cloth with no roll and no options is made of the same bands as any other" with scenarios {
  input = "shelve a cream tankard called Otto\nshelve a crimson eggcup called Pip\n"
  with_tool(() => {
    expect run_command("- --turns 2", input: input) == CommandResult { stdout: plain_cloth }
  })
}

const half_drop = """
  shelve a marigold mug called Ama
  paint Ama with a crimson fan, tilt 20
  roll Ama
  roll Ama, turn 50, mirrored
  tap Ama; rub indigo

  """

test "a tile and a bolt are saved at their real size" with scenarios {
  with_tool(() => {
    expect run_command("- --tile --girth 320 -o tile.svg", input: half_drop) == CommandResult {}
    expect read_file("tile.svg") is some(tile) and tile.contains(`width="320mm" height="416mm"`)

    // Its 14,500 units are five bands and 120 mm of a sixth, between selvages of 500 and 410.
    expect run_command("- --girth 320 --width 1160 --turns 3 -o bolt.svg", input: half_drop)
      == CommandResult {}
    bolt = read_file("bolt.svg") else panic("nothing was saved")
    expect bolt.contains(`width="960mm" height="1232.8mm" viewBox="0 0 12000 15410"`)
    expect bolt.count(`<use href="#mug0" `) == 6 and bolt.contains("translate(0 15000)")
  })
}

test "a tile has its title, the seed that was used and the story, and only the rolled band"
    with scenarios {
  input = """
    title "Tea & <Co>"
    seed 7
    shelve a crimson eggcup called שרה
    shelve an indigo cup called Bo
    mishap dip \{ rub cream into it }
    dip at all
    roll Bo, upturned, turn 25
    """
  with_tool(() => {
    ran = run_command("- --tile --girth 100 --seed 9", input: input)
    expect ran.exit_code == 0
      and ran.stdout.contains("<desc>Seed 9. [1] \u{2067}שרה\u{2069} was in")
    expect digest_of(ran.stdout) == "5d34f7f7e34fccf4"
  })
}

test "--measure prints the repeat, whatever the cloth's cut" with scenarios {
  stdout = "Ama 208 mm\nAma 208 mm, turn 50, mirrored\nRepeat: 320 x 416 mm\n"
  cut = each("", " --tile", " --turns 9", " --width 100")
  with_tool(() => {
    expect run_command("- --measure --girth 320{cut}", input: half_drop) == CommandResult { stdout }
  })
}

test "--measure gives the whole shelf if no roll happens, and pixels if there's no girth"
    with scenarios {
  input = """
    shelve a tankard called Otto
    shelve an eggcup called Pip
    shelve a cup called Dot
    when Dot cracks \{ roll it }
    """
  stdout = "Otto 400 px\nPip 70 px\nDot 150 px\nRepeat: 400 x 620 px\n"
  with_tool(() => {
    expect run_command("- --measure", input: input) == CommandResult { stdout }
  })
}

test "--measure gives names as shelved, exact numbers and settings in order" with scenarios {
  input = """
    shelve a tankard called Otto
    shelve an eggcup called Pip
    shelve a cup called Dot
    shelve a mug called Spare
    when Pip cracks \{ roll it upturned, turn 100 }
    roll dot MIRRORED
    tap Otto
    repeat 2 times \{ roll Pip and Otto, upturned, mirrored, turn 25 }
    """
  stdout = """
    Dot 124.875 mm, mirrored
    Pip 58.275 mm, upturned
    Pip 58.275 mm, turn 25, mirrored, upturned
    Otto 333 mm, turn 25, mirrored, upturned
    Pip 58.275 mm, turn 25, mirrored, upturned
    Otto 333 mm, turn 25, mirrored, upturned
    Repeat: 333 x 965.7 mm

    """
  with_tool(() => {
    expect run_command("- --measure --girth 333", input: input) == CommandResult { stdout }
  })
}

test "--measure takes --seed over the script's, which can decide whether a trap rolls a band"
    with scenarios {
  input = """
    shelve an eggcup called Ann
    shelve an eggcup called Bo
    repeat 2 \{ tap Ann }
    when Bo cracks \{ roll it, mirrored }
    tap Ann
    seed 1
    """
  with_tool(() => {
    expect run_command("- --measure --seed 3", input: input)
      == CommandResult { stdout: "Bo 70 px, mirrored\nRepeat: 400 x 70 px\n" }
    expect run_command("- --measure", input: input)
      == CommandResult { stdout: "Ann 70 px\nBo 70 px\nRepeat: 400 x 140 px\n" }
  })
}

test "--measure lists the bands that a named mishap rolls at each mug in turn" with scenarios {
  input = """
    shelve a cup called Ann
    shelve an eggcup called Bo
    shelve a tankard called Cy
    mishap hem \{ repeat 2 \{ roll it, turn 10 }; roll Bo, upturned }
    hem at Cy and all
    """
  bands = ["Cy 400", "Ann 150", "Bo 70", "Cy 400"].map(
    victim => "{victim} px, turn 10\n".repeat(2) + "Bo 70 px, upturned\n"
  )
  with_tool(() => {
    expect run_command("- --measure", input: input)
      == CommandResult { stdout: bands.join("") + "Repeat: 400 x 2320 px\n" }
  })
}

test "--measure refuses the scripts and options that a cloth does" with scenarios {
  with_tool(() => {
    input = "shelve Otto\nshelve Pip\nrepeat 99999 \{ }\nroll Otto and Pip\n"
    ran = run_command("- --measure", input: input)
    expect ran.exit_code == 1 and ran.stdout.is_empty() and ran.stderr.starts_with("-:4:")
    expect run_command("good --measure {each("--tile --turns 4", "--width 500")}").exit_code == 2
  })
}
