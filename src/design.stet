// Reads a whole design file.
import ./formula { Formula }
import ./formula_parser { Formulas }
import ./reader { Mistake, Reader }
import ./tokens { Tokens }

// `themes` has all of each theme's tokens, including those that it inherits.
pub data Design { formula: Formula, themes: Map<Text, Tokens> }

data Theme { parent: Text?, overrides: Tokens }

// Fails with the first Mistake. Aliases aren't followed yet, since they depend on the theme.
pub fn parse(text: Str) -> Design {
  var input = Reader(text.trim_prefix("\u{FEFF}"))
  var formulas = Formulas(), common = Tokens {}, themes = Map<Text, Theme>()
  while input.peek() is not none {
    if input.eat_keyword("formula") {
      formulas.read(edit input)
    } else if input.eat_keyword("theme") {
      read_theme(edit input, edit themes)
    } else if not common.eat_declaration(edit input, none) {
      fail input.expected("`color`, `threshold`, `theme` or `formula`")
    }
  }

  if themes.is_empty() {
    fail Mistake { line: none, message: "there is no `theme` to check" }
  }

  Design { formula: formulas.finish(), themes: inherit(common, themes) }
}

fn read_theme(edit input: Reader, edit themes: Map<Text, Theme>) {
  line = input.line()
  name = input.name("a theme's name")
  if themes.has(name) { fail reader.declared_twice("theme", name, line) }

  parent: Text? = if input.eat_keyword("extends") { input.name("a theme's name") } else { none }
  if parent is some(extended) and not themes.has(extended) {
    fail Mistake { line, message: "no theme named `{extended}` is declared above this one" }
  }

  var overrides = Tokens {}
  if input.eat("\{") {
    while not input.eat("}") {
      if not overrides.eat_declaration(edit input, name) {
        fail input.expected("`color`, `threshold` or `}`")
      }
    }
  }

  themes[name] = Theme { parent, overrides }
}

fn inherit(common: Tokens, themes: Map<Text, Theme>) -> Map<Text, Tokens> {
  var complete = Map<Text, Tokens>()
  for name, theme in themes {
    inherited = if theme.parent is some(parent) { complete[parent] } else { common }
    complete[name] = inherited.overridden_by(theme.overrides)
  }

  complete
}
