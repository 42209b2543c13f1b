import ./helpers { alias, mistake_in }
import ./aliases

const any_formula = "formula contrast(t: color, b: color) = 1"
const any_screen = `component screen { root  text a = #000 needs body }`

fn Design.hex_of(self, theme: Str, name: Str) -> Text {
  aliases.resolve(@themes[theme].colors, alias(name)).color.hex()
}

test "a theme overrides what it inherits, and inherited aliases follow" {
  design = parse("""
    {any_formula} {any_screen}
    theme light
    theme dark \{ color ink = #FFF  threshold body = 5 }
    theme outdoor extends dark \{ threshold body = 7 }

    // What is common to all themes may come after them.
    color text.muted = ink at 60%
    color ink = #101828
    threshold body = 4.5
    """)

  expect design.hex_of("light", "text.muted") == "#10182899"
  expect design.hex_of(each("dark", "outdoor"), "text.muted") == "#FFFFFF99"
  expect design.themes.map((_, tokens) => tokens.thresholds["body"]) == [4.5, 5.0, 7.0]
  expect design.themes["outdoor"].colors["ink"].theme == "dark"
}

test "a file from Windows is read" {
  design =
    parse("\u{FEFF}// Owó\r\ntheme light\r\ncolor a = #123\r\n{any_formula} {any_screen}\r\n")
  expect design.hex_of("light", "a") == "#112233"
}

test "a comment hides no text below it, however the lines end" {
  lines = [any_formula, "theme light", "// Screens", any_screen]
  design = parse(lines.join(each("\n", "\r\n", "\r")))
  expect design.variants[0].labels["a"].line == 4
}

// The characters after which a line has to break: classes BK, CR, LF and NL of Unicode's UAX 14.
const mandatory_breaks = [0x0A, 0x0B, 0x0C, 0x0D, 0x85, 0x2028, 0x2029]

test "a comment hides just what every editor shows on its line, or is refused" {
  start = "{any_formula} theme light {any_screen}\n"
  for code in 0..=0xFFFF {
    char = Char.of(u32(code)) else continue
    expected: List<Text>? = match char {
      '\n' | '\r' => ["light", "dark"]
      _ if mandatory_breaks.has(code) => none
      else => ["light"]
    }

    themes: List<Text>? = parse("{start}// a{char}theme dark").themes.keys() catch _ { none }
    expect (code, themes) == (code, expected)
  }
}

test "each mistake in a token or a theme is explained, with its line" {
  for (text, message) in [
    ("", "there is no `theme` to check"),
    ("theme a", "there is no `formula contrast`"),
    ("color a = #123\n\ncolor a = #456", "line 3: color `a` is declared twice"),
    ("threshold a = 1\nthreshold a = 2", "line 2: threshold `a` is declared twice"),
    ("theme a\ntheme a", "line 2: theme `a` is declared twice"),
    ("theme a extends a", "line 1: no theme named `a` is declared above this one"),
    ("theme a \{\n", "line 2: expected `color`, `threshold` or `}`, but found the end of the file"),
    ("color a = #12345", "line 1: `#12345` doesn't have 3, 4, 6 or 8 hex digits"),
    ("color a = b at 101%", "line 1: `101%` isn't a whole percentage from 0 to 100"),
    ("color a = b at 2.5%", "line 1: `2.5%` isn't a whole percentage from 0 to 100"),
    ("color a = b at 50", "line 1: expected `%`, but found the end of the file"),
    ("threshold a = -1", "line 1: expected a number, but found `-1`"),
    ("threshold a = high", "line 1: expected a number, but found `high`"),
    (
      "colour",
      "line 1: expected `color`, `threshold`, `theme`, `formula` or `component`, but found `colour`",
    ),
  ] {
    expect mistake_in(text) == message
  }
}

fn with_components(text: Str) -> Text { "{any_formula} theme light\n{text}" }

// Lists each variant with those that may sit inside it.
fn Design.outline(self) -> List<Text> {
  var lines = List<Text>()
  for at, children in components.children_of_each(@variants) {
    names = children.sorted().map(child => @variants[child].name())
    lines.push("{@variants[at].name()} [{names.join(" ")}]")
  }

  lines
}

test "a component sits inside every state of a parent, unless it names one" {
  design = parse(with_components("""
    component badge \{ inside card:overdue }
    component tip \{ inside card:default, badge }
    component card \{ inside screen  state overdue \{} }
    component icon \{ inside card  state alarmed \{ inside badge } }
    {any_screen}
    """))

  expect design.outline() == [
    "badge [tip icon:alarmed]",
    "tip []",
    "card [tip icon]",
    "card:overdue [badge icon]",
    "icon []",
    "icon:alarmed []",
    "screen [card card:overdue]",
  ]
}

test "a state keeps whatever it doesn't change" {
  design = parse(with_components("""
    component screen \{
      state late \{ text due = red needs large  text fee = red needs body }
      state dim \{ background = gray }
      root
      background = white
      text title = ink needs large
      text due = ink needs body
    }
    """))

  [_, late, dim] = design.variants else panic("there are three states")
  expect late.is_root and late.background?.source == :alias("white")
  expect late.labels.map((name, label) => "{name} {label.threshold}")
    == ["title large", "due large", "fee body"]
  expect dim.background?.source == :alias("gray")
  expect dim.labels == design.variants[0].labels
}

test "each mistake in a component is explained, with its line" {
  for (text, message) in [
    (`component a { root }`, "there is no `text` to check"),
    (`component a { root } component a { root }`, "line 2: component `a` is declared twice"),
    (`component a { state b {} state b {} }`, "line 2: state `b` is declared twice"),
    (`component a { text b = c needs d text b = c needs d }`, "line 2: text `b` is declared twice"),
    (`component a { background = b background = b }`, "line 2: `background` is declared twice"),
    (`component a { text b = c }`, "line 2: expected `needs`, but found `}`"),
    (`component a { inside b }`, "line 2: `a` is inside `b`, which isn't declared"),
    (`component a { root inside a:b }`, "line 2: `a` is inside `a:b`, which isn't declared"),
    (
      `component a { inside a }`,
      "line 2: `a` isn't a `root`, and no `inside` leads from it to one",
    ),
    (
      `component a { root state b { inside a:b } }`,
      "line 2: `a:b` isn't a `root`, and no `inside` leads from it to one",
    ),
    (
      `component a { state default {} }`,
      "line 2: `default` is the state that the component's own lines describe",
    ),
    (
      `component a { state b { state c {} } }`,
      "line 2: expected `root`, `inside`, `background`, `text` or `}`, but found `state`",
    ),
  ] {
    expect mistake_in(with_components(text)) == message
  }
}

// Reads a design whose own lines start on line 2.
fn mistake_among(lines: [Text]) -> Text { mistake_in(with_components(lines.join("\n"))) }

test "a theme's own color may be used from anywhere, above or below" {
  own = `theme dark { color x = #000 }`
  user = each(
    `color y = x at 50%`,
    `theme other { color y = x }  color y = #000`,
    `component a { root  background = x }`,
    `component a { root  text b = x needs body }`,
    `component a { root  state on { background = x } }`,
    `component a { root  state on { text b = x needs body } }`,
  )

  expect mistake_among([any_screen, own, user]) == "no mistake"
  expect mistake_among([any_screen, user, own]) == "no mistake"
}

test "an alias that every theme overrides still uses its target" {
  source = `color ink = x  theme dark { color ink = #FFF  color x = #000 }`
  expect mistake_in("{any_formula} {any_screen} {source}") == "no mistake"
}

test "a theme's own threshold may be needed by just one state" {
  user = `component a { root  state on { text b = #000 needs x } }`
  expect mistake_among([`theme dark { threshold x = 1 }`, user]) == "no mistake"
}

test "the first stray token in the file is refused, at the line where its declaration starts" {
  for (text, start) in [
    (`theme a { threshold x = 1  color y = #000 }`, "line 2: threshold `x` in theme `a`"),
    (`theme a { color y = #000  threshold x = 1 }`, "line 2: color `y` in theme `a`"),
    (
      `theme b { threshold x = 1 } theme a { color y = #000 }`,
      "line 2: threshold `x` in theme `b`",
    ),
    ("theme a \{\ncolor x =\n#000 }", "line 3: color `x` in theme `a`"),
    // A token of the theme that it extends isn't a common one.
    (
      `theme a { color x = #000 } theme b extends a { color x = #111 }`,
      "line 2: color `x` in theme `a`",
    ),
    // Nor does a name of the other kind count, whether it's common or used.
    (`theme a { threshold x = 1 }  color x = x`, "line 2: threshold `x` in theme `a`"),
    (`theme a { color body = #000 }`, "line 2: color `body` in theme `a`"),
    // Broken aliases don't come first, and the last of a chain is the one that isn't used.
    (`color y = y  theme a { color x = nothing }`, "line 2: color `x` in theme `a`"),
    (`theme a { color x = #000  color y = x }`, "line 2: color `y` in theme `a`"),
  ] {
    expect mistake_among([text, any_screen])
      == "{start} overrides no common one, and nothing uses it"
  }
}

// A valid design, in which `$` marks each name that has to be declared whatever the theme.
const with_references = """
  formula red ( c : color , n ) = $c . red + $n
  formula contrast ( t : color , b : color ) = $red ( $t , 1 ) - $red ( $b , 2 )
  theme light theme outdoor extends $light
  component screen \{ root text a = #000 needs body state dim \{ } }
  component card \{
  state late \{ inside $screen : $dim , $card }
  inside $screen , $screen : $default inside $card : $late
  }
  """

table Gap | text: Str {
  space   | " "
  line    | "\n"
  comment | " // A note.\n\n"
}

test "an undeclared name is reported on its own line, however the file is laid out" (
  gaps: [Gap; 7],
) {
  words = with_references.words().list()
  for misspelled, reference in words {
    name = reference.strip_prefix("$") else continue
    var source = "", line = 0
    for at, word in words {
      if at == misspelled { line = source.count("\n") + 1 }
      source.add(if at == misspelled { "{name}x" } else { word.trim_prefix("$") })
      source.add(gaps[at % gaps.size].text)
    }

    mistake = mistake_in(source)
    expect mistake.contains("{name}x")
    expect (name, mistake.cut(':').0) == (name, "line {line}")
  }
}

// A valid design, a declaration at a time.
const declarations: List<Text> = [
  `formula level ( c : color , n ) = if c . red <= n then - 1 else ( c . green + 2 ) ^ 2 / n`,
  `formula contrast ( t : color , b : color ) = abs ( level ( t , 1 ) - 2 * level ( b , 1 ) )`,
  `color formula = #000 at 50 %`,
  `formula half ( v ) = v / 2`,
  `theme light { threshold body = 1 }`,
  `component screen { root text a = formula needs body }`,
  `formula same ( v ) = v`,
]

table Comment | text: Str       | starts_with_digit: Bool {
  tight       | "//4 - 1"       | true
  spaced      | " // 1000"      | true
  tabbed      | "\t// \t0 to 9" | true
  empty       | " // "          | false
  word        | " // scale"     | false
  second      | " // not // 9"  | false
  third_slash | " /// 9"        | false
  fraction    | " // .5"        | false
}

test "a comment is refused just if it starts with a digit, right after part of a formula" {
  comment = each(Comment.all)
  line_end = each("\n", "\r\n", "\r")
  is_on_own_line = each(false, true)
  space = each(" ", line_end)
  words = declarations.flat_map(text => {
    text.words().map(word => (word, text.starts_with("formula")))
  })

  for at, (_, is_in_formula) in words {
    above = words[..at + 1].map(word => word.0).join(space)
    below = words[at + 1..].map(word => word.0).join(space)

    // A `/` that touched the comment would become part of it.
    gap = if is_on_own_line { line_end } else if above.ends_with("/") { " " } else { "" }
    start = above + gap + comment.text
    if not (is_in_formula and comment.starts_with_digit) or is_on_own_line {
      expect mistake_in(start + line_end + below) == "no mistake"
      continue
    }

    // It's blamed even if it hides the rest of the formula, or of the file.
    refusal = "line {above.count(line_end) + 1}: `//` starts a comment"
    for rest in [line_end + below, "{line_end}theme dark", ""] {
      expect mistake_in(start + rest).cut(',').0 == refusal
    }
  }
}

test "of a mistaken comment and another mistake, the one that's read first is reported" {
  expect mistake_in("formula f(x) = y\n + x // 2") == "line 1: there is no parameter named `y`"
  expect mistake_in("formula contrast(\nx) // 2\n = 1")
    .starts_with("line 1: `contrast` has to take")
  expect mistake_in("formula f(x) = x // 2\n + y // 3").starts_with("line 1: `//` starts a comment")
}
