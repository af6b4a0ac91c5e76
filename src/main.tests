// These tests run the real main on a simulated machine. So do those in command/, which has a file
// for each subject, and uses the helpers here.
import codec
import sha256
import server/scenarios { CommandResult, read_file, run_command }

pub const good = "shelve an eggcup called Otto\ntap Otto\nrub indigo\n"

// The machine has a good script, a bad one, and a cloth that was saved earlier.
pub fn with_tool(scene: fn()) {
  files: [(Str, [u8])] = [("good", good), ("bad", "shelve Otto\ntap Oto\n"), ("old.svg", "old")]
  scenarios.run(main, autostart: false, files: files, scene)
}

// Enough of an output's hash to hold it to the very same bytes.
pub fn digest_of(output: Str) -> Text { codec.hex(sha256.sha256(output)[..8]) }

test "a wrong command line exits with 2, and a failed save with 3" with scenarios {
  with_tool(() => {
    expect run_command("x")
      == CommandResult { exit_code: 2, stderr: "mugcloth: \"x\": no such file or folder\n" }
    for arguments in ["", "good --turns 0", "good --seed=-1", "good -o ./good"] {
      expect run_command(arguments).exit_code == 2
    }

    expect read_file("good") == good
    expect run_command("good -o nowhere/cloth.svg").exit_code == 3
  })
}

test "options that are out of range or wrong together exit with 2, and are named" with scenarios {
  (arguments, named) = each(
    ("--tile --turns 4", "--turns"),
    ("--turns 1 --tile", "--tile"),
    ("--tile --girth 320 --width 500", "--width"),
    ("--width 500", "--girth"),
    ("--measure", "--out"),
    ("--girth 49", "--girth"),
    ("--girth 2001", "--girth"),
    ("--girth 320.5", "--girth"),
    ("--girth 320 --width 99", "--width"),
    ("--girth 320 --width 3001", "--width"),
  )
  with_tool(() => {
    ran = run_command("good {arguments} -o old.svg")
    expect ran.exit_code == 2 and ran.stdout.is_empty() and ran.stderr.contains(named)
    expect read_file("old.svg") == "old"
  })
}
