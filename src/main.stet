// readable FILE [--show few|failing|all]
//
// Checks that the text in a design file is readable in every theme, state and nesting.
import cli
import io
import system
import ./design
import ./report { Show, Tally }

// Checks that the text in a design file is readable in every theme, state and nesting.
// Exits with 0 if it all is, 1 if some pair fails, and 2 if something couldn't be checked.
data Options {
  file: cli.File,
  show: Show = :few,  // which pairs to list in full
}

Options is cli.Cli { file as "FILE", show as "--show" }

const exit_readable: u8 = 0
const exit_failing: u8 = 1
const exit_unchecked: u8 = 2
const exit_output_lost: u8 = 3

fn exit_code(tally: Tally) -> u8 {
  if tally.errors > 0 {
    exit_unchecked
  } else if tally.failing > 0 {
    exit_failing
  } else {
    exit_readable
  }
}

fn main() -> u8 {
  options = cli.read<Options>("readable") catch e { return cli.report(e) }
  text = io.read_text(options.file.path()) catch e {
    return io.report(exit_unchecked, "readable: {e}")
  }

  parsed = design.parse(text) catch mistake {
    return io.report(
      exit_unchecked,
      "readable: {options.file}: {system.unquoted_line(mistake.text())}",
    )
  }

  var tally = Tally {}
  io.with_stdout(add => { tally = report.write(parsed, options.show, add) }) catch e {
    return io.report(exit_output_lost, "readable: the report is incomplete: {e}")
  }

  exit_code(tally)
}
