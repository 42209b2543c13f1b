import ./design

// Returns each theme's mistakes. The text starts on line 1.
fn mistakes_by_theme(text: Str) -> List<Text> {
  parsed = design.parse("{text}\nformula contrast(t: color, b: color) = 1  threshold body = 1")
  var lines = List<Text>()
  for theme, tokens in parsed.themes {
    _ = Scene(parsed.variants, tokens) catch unusable {
      for mistake in unusable.mistakes {
        lines.push("{theme} {mistake.line else 0}: {mistake.message}")
      }
    }
  }

  lines
}

const screen = `component screen { root  background = #FFF  text title = ink needs body }`

test "a missing alias is an error in each theme that doesn't supply it" {
  expect mistakes_by_theme("""
    color ink = brand
    theme light
    theme dark \{ color brand = #000 }
    theme outdoor extends light
    {screen}
    """)
    == [
      "light 1: missing alias: there is no color `brand`",
      "outdoor 1: missing alias: there is no color `brand`",
    ]
}

test "a circle that an override closes is an error in that theme and those that extend it" {
  expect mistakes_by_theme("""
    color ink = brand
    color brand = #000
    theme light
    theme dark \{ color brand = ink }
    theme night extends dark
    theme outdoor extends dark \{ color ink = #000 }
    {screen}
    """)
    == [
      "dark 4: circular alias: brand (dark) -> ink -> brand",
      "night 4: circular alias: brand (dark) -> ink -> brand",
    ]
}

test "every mistake is reported, even in a color that nothing uses" {
  expect mistakes_by_theme("""
    color spare = spare
    color unused = nothing at 0%
    theme light
    {screen}
    component card \{ inside screen  state late \{ background = red  text a = #000 needs huge } }
    """)
    == [
      "light 1: circular alias: spare -> spare",
      "light 2: missing alias: there is no color `nothing`",
      "light 4: missing alias: there is no color `ink`",
      "light 5: missing alias: there is no color `red`",
      "light 5: there is no threshold `huge`",
    ]
}

test "a root has to be opaque in every theme and state" {
  expect mistakes_by_theme("""
    component page \{ root  background = paper  text a = #000 needs body
      state loading \{ background = #FFF8 } }
    color paper = #FFF
    theme light
    theme dark \{ color paper = #000 at 99% }
    """)
    == [
      "light 2: root `page:loading` needs an opaque background, but has #FFFFFF88",
      "dark 1: root `page` needs an opaque background, but has paper (dark) -> #000000 at 99%",
      "dark 2: root `page:loading` needs an opaque background, but has #FFFFFF88",
    ]

  expect mistakes_by_theme(`theme light  component page { root  text a = #000 needs body }`)
    == ["light 1: root `page` needs an opaque background, but has none"]
}
