import ./design
import ./formula_parser { Formulas }
import ./helpers { rgb, rgba }
import ./nesting { Surface }
import ./reader { Reader }

fn formula_of(expression: Str) -> Formula {
  source = "contrast(t: color, b: color) = {expression}"
  var input = Reader(source), formulas = Formulas()
  formulas.read(edit input)
  formulas.finish()
}

// A white page, and a gray veil that may be laid over it any number of times.
fn veiled_page() -> Backgrounds {
  Backgrounds([
    Surface { fill: rgba("FFF"), is_root: true, children: [1] },
    Surface { fill: rgba("00000080"), is_root: false, children: [1] },
  ])
}

test "text that just reaches its threshold is readable" {
  pairs = judge(veiled_page(), 1, rgba("000"), formula_of("b.red - t.red"), 31.0)
  expect pairs.map(pair => pair.contrast) == [127.0, 63.0, 31.0, 15.0, 7.0, 3.0, 1.0, 0.0]
  expect pairs.filter(pair => pair.is_readable).map(pair => pair.contrast) == [127.0, 63.0, 31.0]
}

test "translucent text is judged as it is seen" {
  expect judge(veiled_page(), 0, rgba("00000040"), formula_of("b.red - t.red"), 100.0)
    == [Pair { text: rgb("BFBFBF"), background: rgb("FFF"), contrast: 64.0, is_readable: false }]
}

test "text has no verdict if the formula has no value on one of its backgrounds" {
  expect judge(veiled_page(), 1, rgba("FFF"), formula_of("t.red / b.red"), 1.0) fails Unjudged {
    background: rgb("000"),
    reason: :not_finite("contrast"),
  }
}

const readme: [u8] = embed "../README.md"

// Judges text on a plain page by the design in README.md, which designers will copy.
fn is_readable_in_readme(text: Rgb, background: Rgb) -> Bool {
  sample = design.parse(readme.utf8_lossy().split_text("```")[1])
  page = Backgrounds([
    Surface { fill: Rgba { rgb: background, alpha: 255 }, is_root: true, children: [] },
  ])
  minimum = sample.themes["light"].thresholds["body"]
  judge(page, 0, Rgba { rgb: text, alpha: 255 }, sample.formula, minimum)[0].is_readable
}

test "the README's formula passes text that's exactly at its threshold" {
  // Each channel differs by 125, so the brightness does too.
  expect is_readable_in_readme(rgb("221041"), rgb("9F8DBE"))
}

fn thousandths_of_brightness(c: Rgb) -> Int {
  299 * Int(c.red) + 587 * Int(c.green) + 114 * Int(c.blue)
}

// Only pairs at the threshold or next to it can show a rounding error, so those are drawn.
type Dark = u8 where it <= 129
type Step = u8 where 124 <= it <= 126

test "the README's formula gives the verdicts of exact arithmetic" (dark: [Dark; 3], step: Step) {
  darker = Rgb { red: dark[0], green: dark[1], blue: dark[2] }
  lighter = Rgb { red: dark[0] + 125, green: dark[1] + 125, blue: dark[2] + step }
  is_readable = thousandths_of_brightness(lighter) - thousandths_of_brightness(darker) >= 125_000
  expect is_readable_in_readme(darker, lighter) == is_readable
  expect is_readable_in_readme(lighter, darker) == is_readable
}
