// The formula has no value on a background whose green is 1.
fn design_with(themes: Str) -> Design {
  design.parse("""
    formula contrast(t: color, b: color) = abs(t.green - b.green) + 0 / (b.green - 1)
    threshold body = 125  color paper = #FFF  color ink = #505050
    component page \{ root  background = paper  text title = ink needs body }
    component card \{ inside page  background = #000 at 20% }
    component row \{ inside page, card  text sum = #000 needs body  text fee = ink needs body }
    {themes}
    """)
}

test "each text gets its lowest value, and fails if any of its pairs does" {
  checked = design_with(`theme light  theme lax { threshold body = 124 }`)
  themes = assess_themes(checked) else panic("it has no error")
  expect themes["light"].lowest.values() == [175.0, 204.0, 124.0]
  expect themes["light"].failing.keys() == [TextId { surface: 2, position: 1 }]
  expect themes["lax"].failing.is_empty()
}

test "a theme with any kind of error has no assessment" {
  mistake = each("ink = inc", "ink = ink", "paper = #FFF at 99%", "paper = #000100")
  checked = design_with("theme light  theme dark \{ color {mistake} }")
  expect assess(checked, checked.themes["light"]) is not none
  expect assess(checked, checked.themes["dark"]) is none
  expect assess_themes(checked) is none
}
