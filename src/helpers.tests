// Helpers that the tests of several modules share.
import io
import ./advice
import ./aliases { Paint }
import ./assessment
import ./color { Percent, Rgb, Rgba }
import ./design { Design }
import ./mend
import ./report { Show, Tally }
import ./scope { Scope }

pub const lender: [u8] = embed "../examples/lender.tokens"

pub fn rgba(digits: Str) -> Rgba {
  color.from_hex(digits) else panic("a test names a real color")
}

pub fn rgb(digits: Str) -> Rgb { rgba(digits).rgb }

pub fn alias(name: Str, opacity: Percent = 100) -> Paint {
  Paint { source: :alias(name), opacity, line: 1 }
}

// The contrast ratio of WCAG 2.
pub const wcag = """
  formula linear(v) = if v <= 0.04045 then v / 12.92 else ((v + 0.055) / 1.055) ^ 2.4
  formula luminance(c: color) =
    0.2126 * linear(c.red / 255) + 0.7152 * linear(c.green / 255) + 0.0722 * linear(c.blue / 255)
  formula ratio(a, b) = (max(a, b) + 0.05) / (min(a, b) + 0.05)
  formula contrast(text: color, background: color) = ratio(luminance(text), luminance(background))
  """

// Returns the message that a design is refused with, or "no mistake".
pub fn mistake_in(source: Str) -> Text {
  _ = design.parse(source) catch mistake { return mistake.text() }
  "no mistake"
}

fn output_of(write: fn(fn([u8]) fails io.Error) fails io.Error) -> Text {
  var written = List<u8>()
  write(piece => written.extend(piece))
  written.into_text() else panic("the program writes text")
}

pub data Report { text: Text, tally: Tally }

pub fn report_of(checked: Design, show: Show = :few, scope: Scope = :every_theme) -> Report {
  var tally = Tally {}
  text = output_of(add => { tally = report.write(checked, scope, show, add) })
  Report { text, tally }
}

// Returns what `--mend` prints for a design that has no error. `colors` are joined by commas.
pub fn advice_for(source: Str, colors: Str, scope: Scope = :every_theme) -> Text {
  checked = design.parse(source)
  themes = assessment.assess_themes(checked) else panic("it has no error")
  plan = mend.plan(checked, themes, scope, colors.split(',').map(name => "{name}"))
  output_of(add => advice.write(plan, checked.variants, add))
}
