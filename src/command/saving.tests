// Where the cloth goes, and what becomes of an older one.
import server/scenarios { CommandResult, check_all_or_nothing, read_file, run_command }
import /src/main { good, with_tool }
import /src/format { Format }
import /src/studio

test "the cloth is printed or saved" with scenarios {
  with_tool(() => {
    svg = studio.print_cloth(good, none, Format {})
    expect run_command("good") == CommandResult { stdout: svg }
    expect run_command("-", input: good) == CommandResult { stdout: svg }
    expect run_command("good -o old.svg") == CommandResult {}
    expect read_file("old.svg") == svg
    expect run_command("good --seed 9 --turns 2").stdout
      == studio.print_cloth(good, 9, Format { turns: 2 })
  })
}

test "the potter explains a faulty script, and the old cloth is kept" with scenarios {
  with_tool(() => {
    stderr = """
      bad:2:5: The potter rubs her eyes.
          tap Oto
              ^
      "I've looked everywhere for 'Oto'. Did you mean 'Otto'?"

      """
    expect run_command("bad -o old.svg") == CommandResult { exit_code: 1, stderr }
    expect read_file("old.svg") == "old"
  })
}

test "whatever fails, the saved cloth is the old one or the new one" with scenarios {
  with_tool(() => check_all_or_nothing("good -o old.svg"))
}
