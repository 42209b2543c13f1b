import ./helpers { alias, rgba }

fn literal(digits: Str) -> Paint { Paint { source: :literal(rgba(digits)), line: 1 } }

test "a chain leads from a paint to its literal" {
  palette: Palette = Map.of_pairs([("text", alias("ink")), ("ink", literal("123"))])
  expect resolve(palette, alias("text"))
    == Chain { links: [alias("text"), alias("ink"), literal("123")], color: rgba("123") }
}

test "each alias fades the rounded color of its target" {
  palette: Palette = Map.of_pairs([("half", alias("ink", 50)), ("ink", literal("000"))])

  // 255 at 50% is 128, which at 30% is 38. The other order would give 77 and then 39.
  expect resolve(palette, alias("half", 30)).color.alpha == 38
}

test "a missing name is blamed on the alias that uses it" {
  palette: Palette = Map.of_pairs([("text", alias("ink"))])
  expect resolve(palette, alias("text")) fails Broken.missing(alias("ink"))
}

test "a circle is reported without the aliases that lead into it" {
  palette: Palette =
    Map.of_pairs([("text", alias("a")), ("a", alias("b")), ("b", alias("a")), ("me", alias("me"))])

  expect resolve(palette, alias("text")) fails Broken.circular([alias("b"), alias("a")])
  expect resolve(palette, alias("me")) fails Broken.circular([alias("me")])
}

test "a chain is described with its opacities and overrides" {
  links = [alias("muted"), alias("ink", 60), Paint { ..literal("FFF"), theme: "dark" }]
  expect describe(links) == "muted -> ink (dark) at 60% -> #FFFFFF"
}
