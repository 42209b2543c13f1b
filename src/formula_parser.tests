import ./color { Rgb }
import ./formula { Undefined }
import ./helpers { mistake_in, rgb, wcag }

fn parse(text: Str) -> Formula {
  var input = Reader(text), formulas = Formulas()
  while input.peek() is not none {
    input.need_keyword("formula")
    formulas.read(edit input)
  }

  formulas.finish()
}

fn value_of(expression: Str) -> F64 {
  parse("formula contrast(t: color, b: color) = {expression}")
    .contrast(rgb("010203"), rgb("0A141E"))
}

// All that a design needs apart from its formulas, which may follow on the same line.
const rest_of_design = `theme light  component screen { root  text a = #000 needs body }`

test "operators bind as they do in mathematics" {
  expect value_of("1 + 2 * 3") == 7.0 and value_of("(1 + 2) * 3") == 9.0
  expect value_of("8 - 4 - 2") == 2.0 and value_of("8 / 4 / 2") == 1.0
  expect value_of("2 ^ 3 ^ 2") == 512.0 and value_of("-2 ^ 2") == -4.0 and value_of("2 ^ -1") == 0.5
  expect value_of("abs(1 - 3) + min(1, 2) * max(10, 20)") == 22.0
}

test "each channel of each color can be read" {
  expect value_of("t.red * 100 + t.green * 10 + t.blue") == 123.0
  expect value_of("b.red * 100 + b.green * 10 + b.blue") == 1230.0
}

// Returns the red of one parameter, for a text whose red is 1 on a background whose red is 10.
fn red_of(name: Str, first: Str, second: Str) -> F64? {
  source = "formula contrast({first}: color, {second}: color) = {name}.red"
  parse(source).value(rgb("010203"), rgb("0A141E")) catch _ { none }
}

test "a parameter of `contrast` that's named for the text or the background is never the other" {
  first = each("text", "background", "x")
  second = each("text", "background", "y")
  if red_of("text", first, second) is some(red) { expect red == 1.0 }
  if red_of("background", first, second) is some(red) { expect red == 10.0 }
}

test "`contrast` gets the text and then the background, under names that don't mislead" {
  first = each("text", "x")
  second = each("background", "y")
  expect red_of(first, first, second) == 1.0 and red_of(second, first, second) == 10.0
}

test "each comparison chooses its branch" {
  for (comparison, answers) in [("<", "100"), ("<=", "110"), (">", "001"), (">=", "011")] {
    found = [1, 2, 3].map(n => "{value_of("if {n} {comparison} 2 then 1 else 0")}")
    expect found.join("") == answers
  }
}

test "the WCAG formula gives the published ratios" {
  ratio = parse(wcag)
  expect ratio.contrast(rgb("000"), rgb("FFF")) == 21.0
  expect ratio.contrast(rgb("777"), rgb("FFF")).to_fixed(2) == "4.48"
  expect ratio.contrast(rgb("FFF"), rgb("767676")).to_fixed(2) == "4.54"
  expect ratio.contrast(rgb("00F"), rgb("FFF")).to_fixed(2) == "8.59"
  expect ratio.contrast(rgb("F00"), rgb("FFF")).to_fixed(2) == "4.00"
}

test "a step with no finite value is never hidden" {
  expression = each("1 / 0", "min(1 / 0, 5)", "if 0 / 0 < 1 then 1 else 2", "(-1) ^ 0.5", "9 ^ 999")
  expect value_of(expression) fails Undefined.not_finite("contrast")
}

test "the branch that isn't chosen isn't worked out" {
  expect value_of("if 0 < 1 then 5 else 1 / 0") == 5.0
}

test "a formula that is too deep is refused" {
  body = each("(".repeat(600), "1" + " + 1".repeat(500))
  expect mistake_in("formula f(x) = {body}") == "line 1: formula `f` is nested too deeply"
  expect value_of("1" + " + 1".repeat(499)) == 500.0
}

test "each mistake in a formula is explained" {
  for (text, message) in [
    ("f(x) = 1", "there is no `formula contrast`"),
    ("f(x) = y", "line 1: there is no parameter named `y`"),
    ("f(x) = f(x)", "line 1: no formula named `f` is declared above this one"),
    ("f(x) = 1 formula f(x) = 2", "line 1: formula `f` is declared twice"),
    ("f(x, x) = 1", "line 1: parameter `x` is declared twice"),
    ("min(x) = 1", "line 1: `min` can't be a formula's name"),
    ("f(c: color) = c", "line 1: `c` is a color, so it needs .red, .green or .blue"),
    ("f(c: color) = c.alpha", "line 1: `c` is a color, so it needs .red, .green or .blue"),
    ("f(c: color) = 1 formula g(x) = f(x)", "line 1: `x` isn't a color parameter"),
    ("f(x) = min(x)", "line 1: expected `,`, but found `)`"),
    ("f(x) = 1.2.3", "line 1: `1.2.3` isn't a number"),
    ("f(x) = if x then 1 else 2", "line 1: expected <, <=, > or >=, but found `then`"),
    ("f(x) = 1 +", "line 1: expected a number, a name or `(`, but found the end of the file"),
    ("contrast(a, b) = 1", "line 1: `contrast` has to take (text: color, background: color)"),
  ] {
    expect mistake_in("{rest_of_design} formula {text}") == message
  }
}

// The claims take the formula's value as given, so this compares it with plain arithmetic.
table Sign | symbol: Str | strength: Int {
  plus     | "+"         | 1
  minus    | "-"         | 1
  times    | "*"         | 2
  over     | "/"         | 2
}

type Term =
  | number(u8)
  | text_green
  | background_blue
  | negative(Term)
  | squared(Term)
  | joined(Term, Sign, Term)
  | helper(Term, Term)

// Its parameters are of both kinds, and no two of them could be swapped unnoticed.
const helper = "formula helper(x, c: color, y, d: color) = x - 2 * y + c.blue * d.red"

// Has parentheses only if it binds less tightly than its place needs.
fn Term.source(self, needed: Int = 0) -> Text {
  (text, strength): (Text, Int) = match self {
    :number(n) => ("{n}", 5)
    :text_green => ("t.green", 5)
    :background_blue => ("b.blue", 5)
    :helper(x, y) => ("helper({x.source()}, b, {y.source()}, t)", 5)
    :squared(base) => ("{base.source(5)} ^ 2", 4)
    :negative(inner) => ("-{inner.source(3)}", 3)
    :joined(left, sign, right) =>
      ("{left.source(sign.strength)}{sign.symbol}{right.source(sign.strength + 1)}", sign.strength)
  }

  if strength < needed { "({text})" } else { text }
}

fn Term.value(self, t: Rgb, b: Rgb) -> F64? {
  value = match self {
    :number(n) => F64(n)
    :text_green => F64(t.green)
    :background_blue => F64(b.blue)
    :helper(x, y) => try x.value(t, b) - 2.0 * try y.value(t, b) + F64(b.blue) * F64(t.red)
    :squared(base) => (try base.value(t, b)).pow(2.0)
    :negative(inner) => -(try inner.value(t, b))
    :joined(x, :plus, y) => try x.value(t, b) + try y.value(t, b)
    :joined(x, :minus, y) => try x.value(t, b) - try y.value(t, b)
    :joined(x, :times, y) => try x.value(t, b) * try y.value(t, b)
    :joined(x, :over, y) => try x.value(t, b) / try y.value(t, b)
  }

  if value.is_finite() { value } else { none }
}

test "a generated formula has the value that arithmetic gives" (term: Term, t: Rgb, b: Rgb) {
  source = "{helper} formula contrast(t: color, b: color) = {term.source()} formula unused(x) = x"
  expect parse(source).value(t, b) == term.value(t, b)
}

// Each place that one expression can have in another, and how many levels that adds. No pair
// reaches the skipped branches.
table Wrapper  | form: Str                | levels: Int {
  parentheses  | "(#)"                    | 0
  negated      | "-(#)"                   | 1
  absolute     | "abs(#)"                 | 1
  left         | "(#) * 1"                | 1
  right        | "1 - (#)"                | 1
  base         | "(#) ^ 1"                | 1
  exponent     | "1 ^ (#)"                | 1
  smaller      | "min(#, 1)"              | 1
  larger       | "max(1, #)"              | 1
  tested       | "if # < 1 then 1 else 2" | 1
  bound        | "if 1 < # then 1 else 2" | 1
  taken_then   | "if 1 < 2 then # else 2" | 1
  taken_else   | "if 2 < 1 then 1 else #" | 1
  skipped_then | "if 2 < 1 then # else 2" | 1
  skipped_else | "if 1 < 2 then 1 else #" | 1
  first        | "add(#, 1)"              | 1
  second       | "add(1, #)"              | 1
}

type Wrappers = List<Wrapper> where it.size <= 4

// The first formula wraps a long sum, and each of the others wraps a call of the one before. Every
// length of sum that's near the limit is tried.
test "the first formula over 500 levels is refused, and with none, contrast has a value" (
  formulas: [Wrappers; 3],
  is_called: Bool,
) {
  for terms in 484..=501 {
    var lines: List<Text> = ["formula add(a, b) = a + b"], refusals = List<Text>()
    var body = "x" + " + 1".repeat(terms - 1), depth = terms
    for n, wrappers in formulas {
      for wrapper in wrappers { body = wrapper.form.replace("#", body) }
      depth += wrappers.sum(wrapper => wrapper.levels)
      lines.push("formula f{n}(x) = {body}")
      if depth > 500 {
        refusals.push("line {lines.size}: formula `f{n}` is nested too deeply")
      }

      body = "f{n}(1)"
      depth += 1
    }

    lines.push("formula contrast(t: color, b: color) = {if is_called { body } else { "1" }}")
    if is_called and depth > 500 {
      refusals.push("line 5: formula `contrast` is nested too deeply")
    }

    source = lines.join("\n")
    expect mistake_in("{rest_of_design} {source}") == (refusals.first() else "no mistake")
    if refusals.is_empty() {
      expect parse(source).value(rgb("000"), rgb("FFF")) is not none
    }
  }
}
