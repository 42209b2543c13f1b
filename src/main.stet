// readable FILE [--show few|failing|all] [--mend COLORS] [--theme NAME]
//
// Checks that the text in a design file is readable in every theme, state and nesting.
import cli
import io
import system
import ./advice
import ./assessment { Themes }
import ./design { Design }
import ./meaning { can_show_unreadable_text, has_error, is_sound, outcome }
import ./mend
import ./report { Show, Tally }
import ./scope { Scope }

// Checks that the text in a design file is readable in every theme, state and nesting.
// Exits with 0 if it all is, 1 if some pair fails, and 2 if something couldn't be checked.
// With --theme, 0 and 1 are about just that theme, but an error in any theme still gets 2.
data Options {
  file: cli.File,
  show: Show = :few,    // which pairs to list in full
  mend: ColorList?,     // say how these colors, joined by commas, could mend failing text
  theme: cli.AnyText?,  // report or mend just this theme
}

Options is cli.Cli {
  file as "FILE", show as "--show", mend as "--mend COLORS", theme as "--theme NAME"
}

fn Options.scope(self) -> Scope {
  if @theme?.text() is some(name) { :only(name) } else { :every_theme }
}

type ColorList = Text where is_color_list(it), "can't have an empty or repeated name"

fn is_color_list(list: Str) -> Bool {
  names = names_in(list)
  not names.has("") and Set.of(names).size == names.size
}

fn names_in(list: Str) -> List<Text> { list.split(',').map(name => "{name}") }

const exit_readable: u8 = 0
const exit_failing: u8 = 1
const exit_unchecked: u8 = 2
const exit_output_lost: u8 = 3

// `failing` may count pairs or texts, since it only matters whether there are any.
fn exit_code(errors: Int, failing: Int) -> u8 {
  if errors > 0 { exit_unchecked } else if failing > 0 { exit_failing } else { exit_readable }
}

// `lack` says what the design doesn't have, up to its name.
fn refuse_name(file: cli.File, lack: LogLine, name: Str) -> u8 {
  io.report(exit_unchecked, "readable: {file}: {lack} `{system.unquoted_line(name)}`")
}

fn color_lack(scope: Scope) -> LogLine {
  match scope {
    :every_theme => "no theme has a color"
    :only(theme) => "theme `{system.unquoted_line(theme)}` has no color"
  }
}

spec fn scope_of(given: Options) -> Scope {
  if given.theme is some(name) { :only(name.text()) } else { :every_theme }
}

spec fn names_unknown_theme(given: Options, checked: Design) -> Bool {
  given.theme is some(name) and not checked.themes.has(name.text())
}

fn main() -> u8 {
  // The design is what the file on the command line holds.
  claim before design.parse(source) {
    any cli.read<Options>(_, _, _, _, _) returned given {
      any io.read_text(path, _) returned contents {
        path == given.file.path() and source == contents
      }
    }
  }

  // Once a design is read, the exit code is the one that it means, unless the output was lost, or
  // `--theme` or `--mend` names something that isn't there.
  claim every cli.read<Options>(_, _, _, _, _) returned given {
    every design.parse(_) returned checked {
      result
        == if mend.plan failed _
            or (names_unknown_theme(given, checked) and not has_error(checked)) {
              2
            } else if io.with_stdout returned _ {
              outcome(checked, scope_of(given))
            } else {
              3
            }
    }
  }

  // Nothing is mended without `--mend`, or in a design that has an error, and just the themes that
  // were asked for are.
  claim before mend.plan(checked, _, mended, _) {
    not has_error(checked) and any cli.read<Options>(_, _, _, _, _) returned given {
      given.mend is not none and mended == scope_of(given)
    }
  }

  // The report has the themes that were asked for, or all of them if any has an error.
  claim before report.write(checked, reported, _, _) {
    any cli.read<Options>(_, _, _, _, _) returned given {
      reported == if has_error(checked) { Scope.every_theme } else { scope_of(given) }
    }
  }

  // With no design it's 2. A wrong command line and `--help` are left to `cli.report`.
  claim cli.read<Options> failed _ or design.parse returned _ or result == 2

  // It never succeeds while any theme is unsound, or text can be unreadable in one that was asked
  // for, and never fails a design for a background that can't occur.
  claim every cli.read<Options>(_, _, _, _, _) returned given {
    every design.parse(_) returned checked {
      if result == 0 or result == 1 {
        every _, tokens in checked.themes { is_sound(checked.variants, tokens) }
          and can_show_unreadable_text(checked, scope_of(given)) == (result == 1)
      }
    }
  }

  // It never succeeds while a theme has a token that overrides no common one and that nothing uses.
  claim every design.parse(_) returned checked {
    if result == 0 { not meaning.has_stray_token(checked) }
  }

  options = cli.read<Options>("readable") catch e { return cli.report(e) }
  text = io.read_text(options.file.path()) catch e {
    return io.report(exit_unchecked, "readable: {e}")
  }

  parsed = design.parse(text) catch mistake {
    return io.report(
      exit_unchecked,
      "readable: {options.file}: {system.unquoted_line(mistake.text())}",
    )
  }

  proof meaning.failure_is_unreadable_text(parsed, scope_of(options))

  // The plain report finds a design's errors as it goes, so its themes aren't assessed beforehand.
  if options.theme is none and options.mend is none {
    return print_report(parsed, :every_theme, options.show)
  }

  // A design with an error in any theme gets its whole report, even with `--theme` or `--mend`.
  themes =
    assessment.assess_themes(parsed) else return print_report(parsed, :every_theme, options.show)

  scope = options.scope()
  if scope is :only(name) and not themes.has(name) {
    return refuse_name(options.file, "there is no theme", name)
  }

  match options.mend {
    some(colors) => print_advice(options.file, parsed, themes, scope, names_in(colors))
    none => print_report(parsed, scope, options.show)
  }
}

fn print_report(checked: Design, scope: Scope, show: Show) -> u8 {
  var tally = Tally {}
  io.with_stdout(add => { tally = report.write(checked, scope, show, add) }) catch e {
    return io.report(exit_output_lost, "readable: the report is incomplete: {e}")
  }

  exit_code(tally.errors, tally.failing)
}

// The exit code is that of the file as written, however much could be mended.
fn print_advice(
  file: cli.File,
  checked: Design,
  themes: Themes,
  scope: Scope,
  colors: [Text],
) -> u8 {
  proved require assessment.assesses(themes, checked)

  plan = mend.plan(checked, themes, scope, colors) catch unknown {
    return refuse_name(file, color_lack(scope), unknown.name)
  }

  io.with_stdout(add => advice.write(plan, checked.variants, add)) catch e {
    return io.report(exit_output_lost, "readable: the list of changes is incomplete: {e}")
  }

  proof assessment.failing_gives_outcome(plan.before, checked, scope)
  exit_code(errors: 0, failing: assessment.count_failing(plan.before, scope))
}
