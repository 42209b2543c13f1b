// readable FILE [--show few|failing|all]
//
// Checks that the text in a design file is readable in every theme, state and nesting.
import cli
import io
import system
import ./design
import ./meaning { can_show_unreadable_text, is_sound, outcome }
import ./report { Show, Tally }

// Checks that the text in a design file is readable in every theme, state and nesting.
// Exits with 0 if it all is, 1 if some pair fails, and 2 if something couldn't be checked.
data Options {
  file: cli.File,
  show: Show = :few,  // which pairs to list in full
}

Options is cli.Cli { file as "FILE", show as "--show" }

const exit_readable: u8 = 0
const exit_failing: u8 = 1
const exit_unchecked: u8 = 2
const exit_output_lost: u8 = 3

fn exit_code(tally: Tally) -> u8 {
  if tally.errors > 0 {
    exit_unchecked
  } else if tally.failing > 0 {
    exit_failing
  } else {
    exit_readable
  }
}

fn main() -> u8 {
  // The design is what the file on the command line holds.
  claim before design.parse(source) {
    any cli.read<Options>(_, _, _, _, _) returned given {
      any io.read_text(path, _) returned contents {
        path == given.file.path() and source == contents
      }
    }
  }

  // Once a design is read, the exit code is the one that it means, unless the report was lost.
  claim every design.parse(_) returned checked {
    result == if io.with_stdout returned _ { outcome(checked) } else { 3 }
  }

  // With no design it's 2. A wrong command line and `--help` are left to `cli.report`.
  claim cli.read<Options> failed _ or design.parse returned _ or result == 2

  // It never succeeds while a theme is unsound or text can be unreadable, and never fails a design
  // for a background that can't occur.
  claim every design.parse(_) returned checked {
    if result == 0 or result == 1 {
      every _, tokens in checked.themes { is_sound(checked.variants, tokens) }
        and can_show_unreadable_text(checked) == (result == 1)
    }
  }

  // It never succeeds while a theme has a token that overrides no common one and that nothing uses.
  claim every design.parse(_) returned checked {
    if result == 0 { not meaning.has_stray_token(checked) }
  }

  options = cli.read<Options>("readable") catch e { return cli.report(e) }
  text = io.read_text(options.file.path()) catch e {
    return io.report(exit_unchecked, "readable: {e}")
  }

  parsed = design.parse(text) catch mistake {
    return io.report(
      exit_unchecked,
      "readable: {options.file}: {system.unquoted_line(mistake.text())}",
    )
  }

  var tally = Tally {}
  io.with_stdout(add => { tally = report.write(parsed, options.show, add) }) catch e {
    return io.report(exit_output_lost, "readable: the report is incomplete: {e}")
  }

  proof meaning.failure_is_unreadable_text(parsed)
  exit_code(tally)
}
