// readable FILE [--show few|failing|all] [--mend COLORS]
//
// Checks that the text in a design file is readable in every theme, state and nesting.
import cli
import io
import system
import ./advice
import ./assessment
import ./design
import ./meaning { can_show_unreadable_text, is_sound, outcome }
import ./mend
import ./report { Show, Tally }

// Checks that the text in a design file is readable in every theme, state and nesting.
// Exits with 0 if it all is, 1 if some pair fails, and 2 if something couldn't be checked.
data Options {
  file: cli.File,
  show: Show = :few,  // which pairs to list in full
  mend: ColorList?,   // say how these colors, joined by commas, could mend failing text
}

Options is cli.Cli { file as "FILE", show as "--show", mend as "--mend COLORS" }

type ColorList = Text where is_color_list(it), "can't have an empty or repeated name"

fn is_color_list(list: Str) -> Bool {
  names = names_in(list)
  not names.has("") and Set.of(names).size == names.size
}

fn names_in(list: Str) -> List<Text> { list.split(',').map(name => "{name}") }

const exit_readable: u8 = 0
const exit_failing: u8 = 1
const exit_unchecked: u8 = 2
const exit_output_lost: u8 = 3

fn exit_code(tally: Tally) -> u8 {
  if tally.errors > 0 {
    exit_unchecked
  } else if tally.failing > 0 {
    exit_failing
  } else {
    exit_readable
  }
}

fn main() -> u8 {
  // The design is what the file on the command line holds.
  claim before design.parse(source) {
    any cli.read<Options>(_, _, _, _, _) returned given {
      any io.read_text(path, _) returned contents {
        path == given.file.path() and source == contents
      }
    }
  }

  // Once a design is read, the exit code is the one that it means, unless the output was lost, or
  // `--mend` names a color that no theme has.
  claim every design.parse(_) returned checked {
    result
      == if mend.plan failed _ {
        2
      } else if io.with_stdout returned _ {
        outcome(checked)
      } else {
        3
      }
  }

  // Nothing is mended without `--mend`, or in a design that has an error.
  claim before mend.plan(checked, _, _, _) {
    outcome(checked) != 2
      and any cli.read<Options>(_, _, _, _, _) returned given { given.mend is not none }
  }

  // With no design it's 2. A wrong command line and `--help` are left to `cli.report`.
  claim cli.read<Options> failed _ or design.parse returned _ or result == 2

  // It never succeeds while a theme is unsound or text can be unreadable, and never fails a design
  // for a background that can't occur.
  claim every design.parse(_) returned checked {
    if result == 0 or result == 1 {
      every _, tokens in checked.themes { is_sound(checked.variants, tokens) }
        and can_show_unreadable_text(checked) == (result == 1)
    }
  }

  // It never succeeds while a theme has a token that overrides no common one and that nothing uses.
  claim every design.parse(_) returned checked {
    if result == 0 { not meaning.has_stray_token(checked) }
  }

  options = cli.read<Options>("readable") catch e { return cli.report(e) }
  text = io.read_text(options.file.path()) catch e {
    return io.report(exit_unchecked, "readable: {e}")
  }

  parsed = design.parse(text) catch mistake {
    return io.report(
      exit_unchecked,
      "readable: {options.file}: {system.unquoted_line(mistake.text())}",
    )
  }

  proof meaning.failure_is_unreadable_text(parsed)

  // A design with an error gets its report, even with `--mend`.
  if options.mend is some(colors) and assessment.assess_themes(parsed) is some(themes) {
    plan = mend.plan(parsed, themes, :every_theme, names_in(colors)) catch unknown {
      name = system.unquoted_line(unknown.name)
      return io.report(exit_unchecked, "readable: {options.file}: no theme has a color `{name}`")
    }

    io.with_stdout(add => advice.write(plan, parsed.variants, add)) catch e {
      return io.report(exit_output_lost, "readable: the list of changes is incomplete: {e}")
    }

    proof assessment.failing_gives_outcome(themes, parsed)
    is_readable = plan.before.all((_, theme) => theme.failing.is_empty())
    return if is_readable { exit_readable } else { exit_failing }
  }

  var tally = Tally {}
  io.with_stdout(add => {
    tally = report.write(parsed, :every_theme, options.show, add)
  }) catch e {
    return io.report(exit_output_lost, "readable: the report is incomplete: {e}")
  }

  exit_code(tally)
}
