// The command line. This is the only module that reads or prints anything.
import cli
import io
import ./listing
import ./naming { Style }
import ./report { Report }

// Spells out chord symbols.
data Options {
  style: Style = :standard,  // standard writes Cm7 and Cmaj7, and jazz writes C-7 and CΔ7
  command: Command,
}

type Command =
  | spell(symbols: Symbols)  // list the notes of these symbols

type Symbols = List<Text> where it.size > 0

Options is cli.Cli { style as "-s --style", command as "COMMAND" }

const exit_marked: u8 = 1
const exit_output_lost: u8 = 3

fn run(options: Options) -> Report {
  match options.command {
    :spell(symbols) => listing.list(symbols, options.style)
  }
}

fn main() -> u8 {
  options = cli.read<Options>("chords") catch e { return cli.report(e) }
  report = run(options)
  io.with_stdout(print => print(report.output)) catch e {
    return io.report(exit_output_lost, "chords: the output is incomplete: {e}")
  }

  if report.has_marks { exit_marked } else { 0 }
}
