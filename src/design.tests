import ./aliases { Paint }

const any_formula = "formula contrast(t: color, b: color) = 1"

fn Design.hex_of(self, theme: Str, name: Str) -> Text {
  aliases.resolve(@themes[theme].colors, Paint { source: :alias(name), line: 1 }).color.hex()
}

fn mistake_in(text: Str) -> Text {
  _ = parse(text) catch mistake { return "{mistake.line else 0}: {mistake.message}" }
  "no mistake"
}

test "a theme overrides what it inherits, and inherited aliases follow" {
  design = parse("""
    {any_formula}
    theme light
    theme dark \{ color ink = #FFF  threshold body = 5 }
    theme outdoor extends dark \{ threshold body = 7 }

    // What is common to all themes may come after them.
    color text.muted = ink at 60%
    color ink = #101828
    threshold body = 4.5
    """)

  expect design.hex_of("light", "text.muted") == "#10182899"
  expect design.hex_of(each("dark", "outdoor"), "text.muted") == "#FFFFFF99"
  expect design.themes.map((_, tokens) => tokens.thresholds["body"]) == [4.5, 5.0, 7.0]
  expect design.themes["outdoor"].colors["ink"].theme == "dark"
}

test "a file from Windows is read" {
  design = parse("\u{FEFF}// Owó\r\ntheme light\r\ncolor a = #123\r\n{any_formula}\r\n")
  expect design.hex_of("light", "a") == "#112233"
}

test "each mistake in a token or a theme is explained, with its line" {
  for (text, message) in [
    ("", "0: there is no `theme` to check"),
    ("theme a", "0: there is no `formula contrast`"),
    ("color a = #123\n\ncolor a = #456", "3: color `a` is declared twice"),
    ("threshold a = 1\nthreshold a = 2", "2: threshold `a` is declared twice"),
    ("theme a\ntheme a", "2: theme `a` is declared twice"),
    ("theme a extends a", "1: no theme named `a` is declared above this one"),
    ("theme a \{\n", "2: expected `color`, `threshold` or `}`, but found the end of the file"),
    ("color a = #12345", "1: `#12345` doesn't have 3, 4, 6 or 8 hex digits"),
    ("color a = b at 101%", "1: `101%` isn't a whole percentage from 0 to 100"),
    ("color a = b at 2.5%", "1: `2.5%` isn't a whole percentage from 0 to 100"),
    ("color a = b at 50", "1: expected `%`, but found the end of the file"),
    ("threshold a = high", "1: expected a number, but found `high`"),
    ("colour a = b", "1: expected `color`, `threshold`, `theme` or `formula`, but found `colour`"),
  ] {
    expect mistake_in(text) == message
  }
}
