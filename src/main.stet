// The command, which is the only part of the program that touches files.
import cli
import io
import ./band { Turns }
import ./colorway { Colorway, as_written }
import ./format { Format, GirthMm, WidthMm, default_turns }
import ./potter
import ./script { Seed }
import ./studio

// Cracks a shelf of mugs as SCRIPT says, and prints the cloth that they make as SVG.
data Options {
  script: cli.FileOrDash,  // the script, or - for standard input
  out: cli.File?,          // save the cloth here, and don't print it
  seed: Seed?,             // use this seed in place of the script's
  turns: Turns?,           // how many times each mug rolls along the cloth, or else 4
  tile: Bool,              // print the repeat just once, one turn long, with no selvage
  girth: GirthMm?,         // one turn's real length, in millimeters
  width: WidthMm?,         // the pattern's width between the selvages, in millimeters
  measure: Bool,           // print the repeat's bands and size in place of the SVG

  // print each pair's left color as its right, so marigold=crimson,crimson=marigold swaps those
  // two. The colors are indigo, marigold, crimson and cream
  colorway: Colorway?,
}
  where not tile or turns is none, "--tile is one turn long, so it can't have --turns",
    not tile or width is none, "--tile is one repeat wide, so it can't have --width",
    width is none or girth is not none, "--width needs --girth",
    not measure or out is none, "--measure only prints, so it can't have --out"

Options is cli.Cli {
  script as "SCRIPT",
  out as "-o --out FILE",
  seed as "--seed N",
  turns as "--turns N",
  girth as "--girth MM",
  width as "--width MM",
  colorway as "--colorway PAIRS"
}

fn Options.format(self) -> Format {
  turns = if @tile { 1 } else { @turns else default_turns }
  Format { turns, is_tile: @tile, girth_mm: @girth, width_mm: @width }
}

// All that the command is going to print or save.
fn make_output(source: [u8], options: Options) -> Text {
  // Whichever is asked for, a fault in the script is never hidden.
  claim if studio.print_cloth failed _ or studio.measure_repeat failed _ { fails }
  claim if succeeds {
    if options.measure { studio.measure_repeat returned _ } else { studio.print_cloth returned _ }
  }

  if options.measure {
    studio.measure_repeat(source, options.seed, options.format())
  } else {
    studio.print_cloth(source, options.seed, options.format(), options.colorway else as_written)
  }
}

// `replaced` is what the cloth is going to be saved over, if anything.
fn read_script(script: Path?, replaced: io.Stat?) -> List<u8> {
  if replaced is some(output) and output.kind == :file {
    // io.open_stdin won't do here, since it skips a file that's partly read or open for writing.
    if io.stat(script else "/dev/stdin") is some(input) and input.is_same_file(output) {
      fail cli.invalid("mugcloth", "--out would overwrite the script")
    }
  }

  io.reader_or_stdin(script).read_all()
}

fn main() -> u8 {
  // Nothing is saved until the whole cloth is made, so a faulty script can't spoil an older one.
  claim before io.save_or_print(_) { make_output returned _ }
  claim never uses files except [files.read, io.save_or_print]

  // A faulty script is explained, and neither it nor a lost cloth is taken for success.
  claim if make_output failed _ { result == 1 }
  claim not make_output failed _ or (potter.explain called and io.print_error called)
  claim if io.save_or_print failed _ { result == 3 }

  options = cli.read<Options>("mugcloth") catch e { return cli.report(e) }
  replaced = (if options.out is some(out) { io.stat(out.path()) } else { none }) catch e {
    return io.report(3, "mugcloth: the cloth can't be saved: {e}")
  }

  source = read_script(options.script.path(), replaced) catch e {
    return match e {
      cli.Error(misuse) => cli.report(misuse)
      io.Error(reason) => io.report(2, "mugcloth: {reason}")
    }
  }

  output = make_output(source, options) catch complaint {
    io.print_error(potter.explain(complaint, options.script.text(), source))
    return 1
  }

  io.save_or_print(options.out?.path(), add => add(output)) catch e {
    return io.report(3, "mugcloth: the cloth was lost: {e}")
  }

  0
}
