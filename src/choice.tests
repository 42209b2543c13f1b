// Chooses for the color `c`, in a design whose page has these lines. With `inherited`, the theme's
// parent offers that color's definition for `c`.
fn chosen(colors: Str, page: Str, inherited: Str? = none, must_keep_source: Bool = false) -> Text {
  checked = design.parse("""
    formula contrast(t: color, b: color) = abs(t.green - b.green) + 0 / (t.red - 1)
    threshold body = 125  theme light  {colors}
    component page \{ root  {page} }
    """)
  tokens = checked.themes["light"]
  before = assess(checked, tokens) else panic("it has no error")
  offered = inherited.map(name => tokens.colors[name])
  best = choose(checked, before, Question { theme: "light", color: "c", must_keep_source }, offered)
  "{best.action.name} {aliases.describe([best.after.tokens.colors["c"]])}"
}

const on_white = "background = #FFF  text fee = c needs body"

test "the earliest of the candidates that mend the most is chosen" {
  expect chosen("color c = #000", on_white) == "leave #000000"
  expect chosen("color c = #969696", on_white) == "replace #818181"
  expect chosen("color c = #000 at 10%", on_white) == "replace #000000 at 49%"
  expect chosen("color c = #000 at 10%", "{on_white}  text hint = c at 50% needs body")
    == "replace #000000 at 98%"
}

test "an inherited change is kept unless it does harm" {
  expect chosen("color c = #333  color new = #444", on_white, "new") == "leave #444444"
  expect chosen("color c = #333  color new = #EEE", on_white, "new") == "shield #333333"
  expect chosen("color c = #333  color new = c", on_white, "new") == "shield #333333"
}

test "a text that was ok isn't given up, even for two that fail" {
  page =
    "background = c  text a = #000 needs body  text b = #EEE needs body  text d = #EEE needs body"
  expect chosen("color c = #808080", page) == "leave #808080"
}

test "a candidate that makes a circle, or gives the formula no value, is passed over" {
  colors = "color c = g1  color g1 = #EEE  color g2 = {each("c", "#010000")}  color g3 = #222"
  expect chosen(colors, on_white) == "replace g3"
}

test "a candidate that makes a root see-through is passed over" {
  colors = "color c = g1  color g1 = #111  color g2 = #FFFE  color g3 = #DDD"
  expect chosen(colors, "background = c  text fee = #000 needs body") == "replace g3"
}

test "only the percentage may change if the source has to stay" {
  expect chosen("color c = g  color g = #999", on_white, must_keep_source: true) == "leave g"
  expect chosen("color c = g at 9%  color g = #000", on_white, must_keep_source: true)
    == "replace g at 49%"
}
