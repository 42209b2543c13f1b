// Named colors and thresholds, and how a theme overrides them.
import ./aliases { Paint, Palette, Source }
import ./color { Percent }
import ./reader { Mistake, Reader }

pub data Tokens { colors: Palette = Map(), thresholds: Map<Text, F64> = Map() }

// A color and a threshold may have the same name.
pub type Kind = color | threshold
pub data Token { kind: Kind, name: Text }

pub fn Tokens.has(self, token: Token) -> Bool {
  match token.kind {
    :color => @colors.has(token.name)
    :threshold => @thresholds.has(token.name)
  }
}

// Whether `merged` has each token of `overrides`, the rest of those of `inherited`, and no others.
pub spec fn is_override(merged: Tokens, inherited: Tokens, overrides: Tokens) -> Bool {
  every name: Text {
    merged.colors.get(name) == (overrides.colors.get(name) else inherited.colors.get(name))
      and identical(
        merged.thresholds.get(name),
        overrides.thresholds.get(name) else inherited.thresholds.get(name),
      )
  }
}

// Whether two themes have the same thresholds, and the same colors apart from `changed`.
pub spec fn differs_only_in(after: Tokens, before: Tokens, changed: [Text]) -> Bool {
  identical(after.thresholds, before.thresholds) and every name: Text {
    changed.has(name) or after.colors.get(name) == before.colors.get(name)
  }
}

// Returns these tokens with one color's definition pasted in.
pub fn Tokens.with_color(self, name: Text, paint: Paint) -> Tokens {
  claim result.colors.get(name) == paint and differs_only_in(result, self, [name])

  var pasted = self
  pasted.colors[name] = paint
  pasted
}

// Aliases stay unresolved here, so one that is inherited follows its target's override.
pub fn Tokens.overridden_by(self, overrides: Tokens) -> Tokens {
  claim is_override(result, self, overrides)

  var merged = self
  for name, paint in overrides.colors { merged.colors[name] = paint }
  for name, minimum in overrides.thresholds { merged.thresholds[name] = minimum }
  merged
}

// Reads a `color` or a `threshold` if one comes next, and returns which token it declares.
pub fn Tokens.eat_declaration(edit self, edit input: Reader, theme: Str?) -> Token? {
  line = input.line()
  if input.eat_keyword("color") {
    name = input.name("a color's name")
    if @colors.has(name) { fail reader.declared_twice("color", name, line) }
    input.need("=")
    @colors[name] = Paint { ..read_paint(edit input), theme }
    Token { kind: :color, name }
  } else if input.eat_keyword("threshold") {
    name = input.name("a threshold's name")
    if @thresholds.has(name) { fail reader.declared_twice("threshold", name, line) }
    input.need("=")
    @thresholds[name] = input.number()
    Token { kind: :threshold, name }
  } else {
    none
  }
}

pub fn read_paint(edit input: Reader) -> Paint {
  line = input.line()
  source = read_source(edit input)
  opacity = if input.eat_keyword("at") { read_percent(edit input) } else { 100 }
  Paint { source, opacity, line }
}

fn read_source(edit input: Reader) -> Source {
  line = input.line()
  if not input.eat("#") {
    return :alias(input.name("a color's name, or a color such as #1A2B3C"))
  }

  digits = input.name("hex digits")
  literal = color.from_hex(digits)
    else fail Mistake { line, message: "`#{digits}` doesn't have 3, 4, 6 or 8 hex digits" }
  :literal(literal)
}

fn read_percent(edit input: Reader) -> Percent {
  line = input.line()
  digits = input.name("a percentage")
  input.need("%")
  if digits.parse_digits(10) is some(number) and Percent.of(number) is some(percent) {
    return percent
  }

  fail Mistake { line, message: "`{digits}%` isn't a whole percentage from 0 to 100" }
}
