import ./helpers { alias, rgba }

fn palette_of(names: Str) -> Palette {
  gray = Paint { source: :literal(rgba("808080")), opacity: 80, line: 1 }
  var palette = Palette()
  for name in names.words() { palette[name] = gray }
  palette
}

expect opacities(100).is_empty()
expect opacities(70)[..5] == [70, 71, 69, 72, 68]
expect opacities(99)[..4] == [99, 100, 98, 97]
expect opacities(0) == List.filled_by(100, n => Percent(n + 1))

fn siblings_among(names: Str, source: Str) -> Text {
  siblings(palette_of(names), alias(source)).join(" ")
}

test siblings_among {
  "r110 r100 r90 r105 r2", "r100"             => "r105 r110 r90 r2"
  "red- red-5 red5 Red-6 dark-red-6", "red-5" => ""
  "red red1", "red"                           => ""
  "r51 r50 r050 r0050", "r50"                 => "r0050 r050 r51"
  "a1.5 a2.5 a1.9", "a1.5"                    => "a1.9"
  "7 -8 9", "7"                               => "9"
}

test "final digits may be more than an Int holds" {
  (near, source, far) = ("r{"9".repeat(30)}", "r1{"0".repeat(30)}", "r1{"0".repeat(29)}2")
  expect siblings_among("r1 {far} {source} {near}", source) == "{near} {far} r1"
}

test "percentages come first, then siblings, then shades that keep the source's alpha" {
  tried = alternatives(palette_of("gray-1 gray-2"), alias("gray-1", 50))
    .map(paint => aliases.describe([paint]))
  expect tried.size == 301
  expect tried[99..103] == ["gray-1", "gray-2 at 50%", "#7E7E7ECC at 50%", "#818181CC at 50%"]
  expect tried[299..] == ["#000000CC at 50%", "#FFFFFFCC at 50%"]
}
