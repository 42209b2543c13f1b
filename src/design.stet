// Reads a whole design file.
import ./component_parser
import ./components { Variant }
import ./formula { Formula }
import ./formula_parser { Formulas }
import ./meaning { has_stray_token, is_stray }
import ./reader { Mistake, Reader }
import ./tokens { Token, Tokens, is_override }
import ./usage

// `common` has the tokens that are declared outside every theme. `themes` has all of each theme's
// tokens, including those that it inherits. `parents` has the theme that each one extends, if any.
pub data Design {
  formula: Formula,
  common: Tokens,
  themes: Map<Text, Tokens>,
  parents: Map<Text, Text>,
  variants: List<Variant>,
}

// `lines` has the line of each token in `overrides`, in the order of the file.
type Theme { parent: Text?, overrides: Tokens, lines: Map<Token, Int> }
  claim every token: Token { @lines.has(token) == @overrides.has(token) }

// Fails with the first Mistake. Aliases aren't followed yet, since they depend on the theme.
pub fn parse(text: Str) -> Design {
  // A design can't pass just because it has nothing to check.
  claim if succeeds {
    result.themes.size > 0 and any variant in result.variants { variant.labels.size > 0 }
  }

  claim if succeeds { not has_stray_token(result) }

  source = reader.with_plain_line_ends(text)
  var input = Reader(source)
  var formulas = Formulas(), common = Tokens {}, themes = Map<Text, Theme>()
  var component_names = Set<Text>(), variants = List<Variant>()
  while input.peek() is not none {
    start = input.offset()
    if input.eat_keyword("formula") {
      read_formula(edit input, start, edit formulas)
    } else if input.eat_keyword("theme") {
      read_theme(edit input, edit themes)
    } else if input.eat_keyword("component") {
      variants.append(read_component(edit input, edit component_names))
    } else if common.eat_declaration(edit input, none) is none {
      fail input.expected("`color`, `threshold`, `theme`, `formula` or `component`")
    }
  }

  if themes.is_empty() {
    fail Mistake { line: none, message: "there is no `theme` to check" }
  }

  formula = formulas.finish()
  components.check_nesting(variants)
  if variants.all(variant => variant.labels.is_empty()) {
    fail Mistake { line: none, message: "there is no `text` to check" }
  }

  parents = Map.of_pairs(themes.filter_map((name, theme) => (name, try theme.parent)))
  parsed = Design { formula, themes: inherit(common, themes), parents, common, variants }
  check_overrides(parsed, themes)
  parsed
}

// Fails if a misspelled override would leave a theme with the value that it meant to replace.
fn check_overrides(parsed: Design, themes: Map<Text, Theme>) {
  proved require has_declared_tokens(parsed.themes, parsed.common, themes)
  claim fails == has_stray_token(parsed)

  colors = usage.used_colors(parsed)
  thresholds = usage.used_thresholds(parsed)
  for name, theme in themes {
    invariant every done, each in themes {
      _rest.has(done) or every token, _ in each.lines { not is_stray(parsed, token) }
    }

    for token, line in theme.lines {
      used = if token.kind is :color { colors } else { thresholds }
      prove is_stray(parsed, token) == not (parsed.common.has(token) or used.has(token.name))
      if parsed.common.has(token) or used.has(token.name) { continue }
      stray = "{token.kind.name} `{token.name}` in theme `{name}`"
      fail Mistake { line, message: "{stray} overrides no common one, and nothing uses it" }
    }
  }
}

// `start` is the offset of the word `formula`, which has been read.
fn read_formula(edit input: Reader, start: Size, edit formulas: Formulas) {
  formulas.read(edit input) catch mistake {
    // A comment may be the cause, as when it hides the parenthesis in `(x // 2)`.
    input.refuse_dividing_comments(start)
    fail mistake
  }

  input.refuse_dividing_comments(start)
}

fn read_component(edit input: Reader, edit names: Set<Text>) -> List<Variant> {
  line = input.line()
  name = input.name("a component's name")
  if not names.add(name) { fail reader.declared_twice("component", name, line) }
  component_parser.read_variants(edit input, name, line)
}

fn read_theme(edit input: Reader, edit themes: Map<Text, Theme>) {
  line = input.line()
  name = input.name("a theme's name")
  if themes.has(name) { fail reader.declared_twice("theme", name, line) }

  parent: Text? = if input.eat_keyword("extends") {
    read_extended(edit input, themes)
  } else {
    none
  }

  var overrides = Tokens {}, lines = Map<Token, Int>()
  if input.eat("\{") {
    while not input.eat("}") {
      start = input.line()
      token = overrides.eat_declaration(edit input, name)
        else fail input.expected("`color`, `threshold` or `}`")
      lines[token] = start
    }
  }

  themes[name] = Theme { parent, overrides, lines }
}

fn read_extended(edit input: Reader, themes: Map<Text, Theme>) -> Text {
  line = input.line()
  name = input.name("a theme's name")
  if not themes.has(name) {
    fail Mistake { line, message: "no theme named `{name}` is declared above this one" }
  }

  name
}

// Whether a theme has its own tokens over those of the theme that it extends, or the common ones.
spec fn inherits(complete: Map<Text, Tokens>, common: Tokens, name: Text, theme: Theme) -> Bool {
  merged = complete.get(name) else return false
  parent = theme.parent else return is_override(merged, common, theme.overrides)
  complete.get(parent) is some(extended) and is_override(merged, extended, theme.overrides)
}

// Whether the themes' tokens, apart from the common ones, are just those that some theme declares.
spec fn has_declared_tokens(
  complete: Map<Text, Tokens>,
  common: Tokens,
  themes: Map<Text, Theme>,
) -> Bool {
  every token: Token {
    if not common.has(token) {
      (any _, tokens in complete { tokens.has(token) })
        == any _, theme in themes { theme.overrides.has(token) }
    }
  }
}

fn inherit(common: Tokens, themes: Map<Text, Theme>) -> Map<Text, Tokens> {
  claim result.keys() == themes.keys()
  claim every name, theme in themes { inherits(result, common, name, theme) }
  claim has_declared_tokens(result, common, themes)

  var complete = Map<Text, Tokens>()
  for name, theme in themes {
    invariant complete.keys() == themes.keys()[..themes.size - _rest.size()]
    invariant every at in 0..complete.size {
      inherits(complete, common, themes.key_at(at), themes.value_at(at))
    }

    invariant every _, tokens in complete {
      every token: Token {
        if tokens.has(token) {
          common.has(token) or any _, each in themes { each.overrides.has(token) }
        }
      }
    }

    inherited = if theme.parent is some(parent) { complete[parent] } else { common }
    complete[name] = inherited.overridden_by(theme.overrides)
  }

  complete
}
