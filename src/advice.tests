import ./design

const basics = """
  formula contrast(t: color, b: color) = abs(t.green - b.green)
  threshold body = 125  color paper = #FFF
  component page \{ root  background = paper  text fee = ink needs body }
  """

fn advice_for(colors: Str, declarations: Str) -> List<Text> {
  checked = design.parse("{basics}\n{declarations}")
  themes = assessment.assess_themes(checked) else panic("it has no error")
  plan = mend.plan(checked, themes, colors.split(',').map(name => "{name}"))
  var written = List<u8>()
  write(plan, checked.variants, piece => written.extend(piece))
  written.utf8_lossy().lines().map(line => "{line}")
}

test "the totals come even if nothing failed" {
  expect advice_for("ink", "color ink = #000  theme light")
    == ["Changes: 0. Failing texts: 0 before, 0 after."]
}

test "the color that's given first does the mending" {
  declarations = "color ink = #999  theme dark \{ color paper = #222 }"
  expect advice_for("ink,paper", declarations)[0] == "theme dark: color ink = #9F9F9F"
  expect advice_for("paper,ink", declarations)[0] == "theme dark: color paper = #1C1C1C"
}

test "a change doesn't reach past a theme that has its own definition" {
  expect advice_for(
    "ink",
    """
      color ink = #969696  theme light
      theme own extends light \{ color ink = #969696 }
      theme heir extends own
      """,
  ).filter(line => not line.starts_with(" "))
    == [
      "theme light: color ink = #818181",
      "theme own: color ink = #818181",
      "Changes: 2. Failing texts: 3 before, 0 after.",
    ]
}

test "a theme is shielded from a change that would be a circle there" {
  expect advice_for(
    "ink",
    """
      color ink = gray-1  color gray-1 = #EEE  color gray-2 = #222  theme light
      theme dark extends light \{ color paper = #000  color gray-2 = ink }
      """,
  )
    == [
      "theme light: color ink = gray-2",
      "  mends page / fee: lowest 17.00 -> 221.00",
      "theme dark: color ink = gray-1  // as before",
      "Changes: 2. Failing texts: 1 before, 0 after.",
    ]
}

test "the last use of a theme's own color stays, counting the changes before it" {
  expect advice_for(
    "ink",
    """
      theme noon \{ color sun = #969696  color ink = sun }
      theme heir extends noon
      theme dusk \{ color sun = #969696  color ink = sun }
      theme late extends dusk \{ color paper = #000 }
      """,
  )
    == [
      "theme noon: color ink = #818181",
      "  mends page / fee: lowest 105.00 -> 126.00",
      "still fails in dusk: page / fee: lowest 105.00",
      "Changes: 1. Failing texts: 3 before, 1 after.",
    ]
}

test "a shield is a use, so a later theme may give up its own" {
  expect advice_for(
    "ink",
    """
      theme noon \{ color sun = #969696  color ink = sun }
      theme night extends noon \{ color paper = #101010 }
      theme dusk \{ color sun = #969696  color ink = sun }
      """,
  ).filter(line => line.starts_with("theme"))
    == [
      "theme noon: color ink = #818181",
      "theme night: color ink = sun  // as before",
      "theme dusk: color ink = #818181",
    ]
}

test "a use that an earlier color gave up no longer counts" {
  expect advice_for(
    "link,ink",
    """
      component row \{ inside page  text more = link needs body }
      theme noon \{ color sun = #969696  color ink = sun  color link = sun }
      """,
  )
    == [
      "theme noon: color link = #818181",
      "  mends row / more: lowest 105.00 -> 126.00",
      "still fails in noon: page / fee: lowest 105.00",
      "Changes: 1. Failing texts: 2 before, 1 after.",
    ]
}

test "a common alias stays a use when every theme overrides it" {
  expect advice_for(
    "ink",
    "color ink = sun  theme noon \{ color sun = #969696  color ink = sun }",
  )[0] == "theme noon: color ink = #818181"
}

test "a threshold isn't a color" {
  expect advice_for("ink,body,x", "color ink = #000  theme light") fails mend.UnknownColor {
    name: "body",
  }
}
