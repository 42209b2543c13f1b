import ./helpers { advice_for }
import ./scope { Scope }

const basics = """
  formula contrast(t: color, b: color) = abs(t.green - b.green)
  threshold body = 125  color paper = #FFF
  component page \{ root  background = paper  text fee = ink needs body }
  """

fn advice_lines(colors: Str, declarations: Str, scope: Scope = :every_theme) -> List<Text> {
  advice_for("{basics}\n{declarations}", colors, scope).lines().map(line => "{line}")
}

test "the totals come even if nothing failed" {
  expect advice_lines("ink", "color ink = #000  theme light")
    == ["Changes: 0. Failing texts: 0 before, 0 after."]
}

test "the color that's given first does the mending" {
  declarations = "color ink = #999  theme dark \{ color paper = #222 }"
  expect advice_lines("ink,paper", declarations)[0] == "theme dark: color ink = #9F9F9F"
  expect advice_lines("paper,ink", declarations)[0] == "theme dark: color paper = #1C1C1C"
}

test "a change doesn't reach past a theme that has its own definition" {
  expect advice_lines(
    "ink",
    """
      color ink = #969696  theme light
      theme own extends light \{ color ink = #969696 }
      theme heir extends own
      """,
  ).filter(line => not line.starts_with(" "))
    == [
      "theme light: color ink = #818181",
      "theme own: color ink = #818181",
      "Changes: 2. Failing texts: 3 before, 0 after.",
    ]
}

test "a theme is shielded from a change that would be a circle there" {
  expect advice_lines(
    "ink",
    """
      color ink = gray-1  color gray-1 = #EEE  color gray-2 = #222  theme light
      theme dark extends light \{ color paper = #000  color gray-2 = ink }
      """,
  )
    == [
      "theme light: color ink = gray-2",
      "  mends page / fee: lowest 17.00 -> 221.00",
      "theme dark: color ink = gray-1  // as before",
      "Changes: 2. Failing texts: 1 before, 0 after.",
    ]
}

test "the last use of a theme's own color stays, counting the changes before it" {
  expect advice_lines(
    "ink",
    """
      theme noon \{ color sun = #969696  color ink = sun }
      theme heir extends noon
      theme dusk \{ color sun = #969696  color ink = sun }
      theme late extends dusk \{ color paper = #000 }
      """,
  )
    == [
      "theme noon: color ink = #818181",
      "  mends page / fee: lowest 105.00 -> 126.00",
      "still fails in dusk: page / fee: lowest 105.00",
      "Changes: 1. Failing texts: 3 before, 1 after.",
    ]
}

test "a shield is a use, so a later theme may give up its own" {
  expect advice_lines(
    "ink",
    """
      theme noon \{ color sun = #969696  color ink = sun }
      theme night extends noon \{ color paper = #101010 }
      theme dusk \{ color sun = #969696  color ink = sun }
      """,
  ).filter(line => line.starts_with("theme"))
    == [
      "theme noon: color ink = #818181",
      "theme night: color ink = sun  // as before",
      "theme dusk: color ink = #818181",
    ]
}

test "a use that an earlier color gave up no longer counts" {
  expect advice_lines(
    "link,ink",
    """
      component row \{ inside page  text more = link needs body }
      theme noon \{ color sun = #969696  color ink = sun  color link = sun }
      """,
  )
    == [
      "theme noon: color link = #818181",
      "  mends row / more: lowest 105.00 -> 126.00",
      "still fails in noon: page / fee: lowest 105.00",
      "Changes: 1. Failing texts: 2 before, 1 after.",
    ]
}

test "a common alias stays a use when every theme overrides it" {
  expect advice_lines(
    "ink",
    "color ink = sun  theme noon \{ color sun = #969696  color ink = sun }",
  )[0] == "theme noon: color ink = #818181"
}

test "a threshold isn't a color" {
  expect advice_lines("ink,body,x", "color ink = #000  theme light") fails mend.UnknownColor {
    name: "body",
  }
}

test "other themes are neither mended nor listed, and a parent's change isn't assumed" {
  themes = "color ink = #969696  theme light  theme print extends light  theme plain"
  theme = each("light", "print", "plain")
  expect advice_lines("ink", themes, :only(theme)) == [
    "theme {theme}: color ink = #818181",
    "  mends page / fee: lowest 105.00 -> 126.00",
    "Changes: 1. Failing texts: 1 before, 0 after.",
  ]
}

test "the themes that extend the one being mended are shielded, however far below" {
  expect advice_lines(
    "ink",
    """
      color ink = gray-1  color gray-1 = #EEE  color gray-2 = #222  theme light
      theme print extends light
      theme dark extends print \{ color paper = #000 }
      theme night extends dark
      theme loop extends light \{ color gray-2 = ink }
      """,
    :only("light"),
  )
    == [
      "theme light: color ink = gray-2",
      "  mends page / fee: lowest 17.00 -> 221.00",
      "theme dark: color ink = gray-1  // as before",
      "theme loop: color ink = gray-1  // as before",
      "Changes: 3. Failing texts: 1 before, 0 after.",
    ]
}

// In `print`, the badge has `ink` on `tint`. The card's text decides which way `tint` is mended.
fn changes_in_light(colors: Str, tint: Str, card_text: Str, minimum: Int) -> List<Text> {
  declarations = """
    component card \{ inside page  background = tint  text sum = {card_text} needs body }
    component badge \{ inside page  background = badge  text new = mark needs body }
    color ink = #969696  color tint = {tint}  color badge = #FFF  color mark = #000
    theme light
    theme print extends light \{ color badge = tint  color mark = ink  threshold body = {minimum} }
    """
  advice_lines(colors, declarations, :only("light")).filter(line => line.starts_with("theme"))
}

test "two changes that only harm another theme together get one shield" {
  expect changes_in_light("ink,tint", "#505050", "#000", 25) == [
    "theme light: color ink = #818181",
    "theme light: color tint = #7D7D7D",
    "theme print: color tint = #505050  // as before",
  ]
}

test "a shield follows the change that it's for" {
  expect changes_in_light("tint,ink", "#505050", "#000", 40) == [
    "theme light: color tint = #7D7D7D",
    "theme print: color tint = #505050  // as before",
    "theme light: color ink = #818181",
  ]
}

// The badge's contrast goes from 100 to 79 with the new `ink`, and then to 99 with the new `tint`.
test "another theme gets no shield if a later change undoes the harm" {
  expect changes_in_light("ink", "#323232", "#9B9B9B", 90)
    == ["theme light: color ink = #818181", "theme print: color ink = #969696  // as before"]
  expect changes_in_light("ink,tint", "#323232", "#9B9B9B", 90)
    == ["theme light: color ink = #818181", "theme light: color tint = #1E1E1E"]
}

test "with one theme to mend, a use in another counts, but not one that it inherits" {
  noon = "theme noon \{ color sun = #969696  color ink = sun }  theme heir extends noon"
  dusk = "theme dusk \{ color sun = #969696  color ink = sun }"
  expect advice_lines("ink", noon, :only("noon"))[0]
    == "still fails in noon: page / fee: lowest 105.00"
  expect advice_lines("ink", "{noon}  {dusk}", :only("noon"))[0]
    == "theme noon: color ink = #818181"
}

test "a use that an earlier color gave up doesn't live on in a theme that inherited it" {
  declarations = """
    component row \{ inside page  text more = link needs body }
    theme noon \{ color sun = #969696  color ink = sun  color link = sun }
    theme heir extends noon
    """
  expect advice_lines("link,ink", declarations, :only("noon"))
    .has("still fails in noon: page / fee: lowest 105.00")
}

test "text isn't listed as worse if it's still ok, or if a later color makes up for it" {
  declarations = """
    color ink = #FAFAFA  color pale = #969696  threshold low = 100  threshold high = 255  theme light
    component row \{ inside page  text sum = #000 needs low  text tip = pale needs high }
    component note \{ inside page  text more = pale needs body }
    """
  expect advice_lines("paper", declarations).filter(line => line.starts_with("worse")) == [
    "worse in light: row / tip: lowest 105.00 -> 25.00",
    "worse in light: note / more: lowest 105.00 -> 25.00",
  ]
  expect not advice_lines("paper,pale", declarations).any(line => line.starts_with("worse"))
}

test "a value is only worse if it's lower and prints differently" {
  expect prints_lower(4.499, 4.5) and prints_lower(9.5, 10.0) and prints_lower(-0.001, 0.0)
  expect not prints_lower(each(4.491, 4.499, 4.6), 4.499)
}
