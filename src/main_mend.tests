// What the command does with `--mend`, for all the themes at once.
import server/scenarios { CommandResult, run_command }
import ./helpers { lender, wcag }
import ./main { gray_on_white, green_difference, terms_screen, with_file }

// Expects these lines from `--mend`, for a design that has failing text.
pub fn expect_advice(source: [u8], colors: Str, lines: [Str], theme: Str? = none) {
  only = if theme is some(name) { " --theme {name}" } else { "" }
  with_file(source, () => {
    expect run_command("in --mend {colors}{only}{each("", " --show all")}")
      == CommandResult { exit_code: 1, stdout: "{lines.join("\n")}\n" }
  })
}

test "--mend mends the lender's late fee and interest rate" with scenarios {
  lines = [
    "theme light: color danger = red-800",
    "  mends late-notice / late-fee: lowest 4.14 -> 8.23",
    "theme outdoor: color text.muted = ink at 75%",
    "  mends terms / interest-rate: lowest 6.11 -> 7.16",
    "Changes: 2. Failing texts: 2 before, 0 after.",
  ]
  expect_advice(lender, "danger,text.muted", lines)
}

test "--mend lets a theme inherit a change, shields it, or gives it its own" with scenarios {
  source = """
    {green_difference}
    color paper = #FFFFFF  color ink = #969696
    theme light
    theme print extends light
    theme dark extends light \{ color paper = #101010 }
    theme night extends dark
    theme outdoor extends light \{ threshold body = 160 }
    {terms_screen}
    """
  lines = [
    "theme light: color ink = #818181",
    "  mends screen / terms: lowest 105.00 -> 126.00",
    "theme dark: color ink = #969696  // as before",
    "theme outdoor: color ink = #5F5F5F",
    "  mends screen / terms: lowest 105.00 -> 160.00",
    "Changes: 3. Failing texts: 3 before, 0 after.",
  ]
  expect_advice(source, "ink", lines)
}

test "--mend takes the nearest color of a scale that helps" with scenarios {
  source = """
    {green_difference}
    color paper = #FFFFFF  color danger = red-400
    color red-400 = #FFA0A0  color red-500 = danger  color red-200 = #FFD0D0
    color red-700 = #A04040  color red-900 = #400000  color dark-red-450 = #200000
    theme light
    component screen \{ root  background = paper  text fee = danger needs body }
    """
  lines = [
    "theme light: color danger = red-700",
    "  mends screen / fee: lowest 95.00 -> 191.00",
    "Changes: 1. Failing texts: 1 before, 0 after.",
  ]
  expect_advice(source, "danger", lines)
}

test "--mend lightens a tint, and lists what still fails" with scenarios {
  source = """
    {green_difference}
    color paper = #FFFFFF  color tint = #000000 at 30%
    theme light
    component screen \{ root  background = paper  text hint = #C8C8C8 needs body }
    component card \{ inside screen  background = tint }
    component row \{
      inside screen, card
      background = tint
      text rate = #323232 needs body
      state late \{ text rate = #3C3C3C needs body }
    }
    """
  lines = [
    "theme light: color tint = #000000 at 15%",
    "  mends row / rate: lowest 74.00 -> 135.00",
    "  mends row:late / rate: lowest 64.00 -> 125.00",
    "still fails in light: screen / hint: lowest 55.00",
    "Changes: 1. Failing texts: 3 before, 1 after.",
  ]
  expect_advice(source, "tint", lines)
}

test "--mend shades a tint that nests inside itself, in each theme" with scenarios {
  source = """
    {green_difference}
    color tint = #000 at 30%
    theme light
    theme outdoor extends light \{ threshold body = 160 }
    component screen \{ root  background = #FFF }
    component card \{ inside screen, card  background = tint  text rate = #000 needs body }
    """
  lines = [
    "theme light: color tint = #7D7D7D at 30%",
    "  mends card / rate: lowest 1.00 -> 126.00",
    "theme outdoor: color tint = #A1A1A1 at 30%",
    "  mends card / rate: lowest 1.00 -> 162.00",
    "Changes: 2. Failing texts: 2 before, 0 after.",
  ]
  expect_advice(source, "tint", lines)
}

test "--mend doesn't break one text to mend two" with scenarios {
  source = """
    {green_difference}
    color paper = #808080
    theme light
    component screen \{
      root
      background = paper
      text total = #000000 needs body
      text rate = #F0F0F0 needs body
      text fee = #F0F0F0 needs body
    }
    """
  lines = [
    "still fails in light: screen / rate: lowest 112.00",
    "still fails in light: screen / fee: lowest 112.00",
    "Changes: 0. Failing texts: 2 before, 2 after.",
  ]
  expect_advice(source, "paper", lines)
}

test "--mend doesn't leave a theme's own color unused" with scenarios {
  source = """
    {green_difference}
    color paper = #FFFFFF  color ink = #000000
    theme light
    theme outdoor extends light \{ color sun = #969696CC  color ink = sun }
    {terms_screen}
    """
  lines = [
    "theme outdoor: color sun = #636363CC",
    "  mends screen / terms: lowest 84.00 -> 125.00",
    "Changes: 1. Failing texts: 1 before, 0 after.",
  ]
  expect_advice(source, "ink,sun", lines)
}

test "--mend says that it makes failing text worse" with scenarios {
  source = """
    {wcag}
    threshold body = 4.5  threshold strict = 7  color paper = #FFF  theme light
    component screen \{
      root  background = paper
      text rate = #5A5A5A needs strict  text hint = #EEE needs body
    }
    """
  lines = [
    "theme light: color paper = #6B6B6B",
    "  mends screen / hint: lowest 1.16 -> 4.59",
    "still fails in light: screen / rate: lowest 1.29",
    "worse in light: screen / rate: lowest 6.89 -> 1.29",
    "Changes: 1. Failing texts: 2 before, 1 after.",
  ]
  expect_advice(source, "paper", lines)
}

test "text that gets worse is compared with the file as written, in each theme" with scenarios {
  source = """
    {green_difference}
    threshold large = 60  color paper = #FFFFFF  color ink = #909090
    theme light
    theme print extends light
    component screen \{
      root
      background = paper
      text total = #000000 needs body
      text rate = ink needs body
      text fee = #969696 needs body
      text hint = #FAFAFA needs large
      text note = #F0F0F0 needs large
    }
    """
  lines = [
    "theme light: color paper = #B2B2B2",
    "  mends screen / hint: lowest 5.00 -> 72.00",
    "  mends screen / note: lowest 15.00 -> 62.00",
    "theme light: color ink = #353535",
    "  mends screen / rate: lowest 34.00 -> 125.00",
    "still fails in light: screen / fee: lowest 28.00",
    "still fails in print: screen / fee: lowest 28.00",
    "worse in light: screen / fee: lowest 105.00 -> 28.00",
    "worse in print: screen / fee: lowest 105.00 -> 28.00",
    "Changes: 2. Failing texts: 8 before, 2 after.",
  ]
  expect_advice(source, "paper,ink", lines)
}

test "--mend exits with 0 if nothing failed" with scenarios {
  with_file("{gray_on_white}  theme light  {terms_screen}", () => {
    expect run_command("in --mend ink")
      == CommandResult { stdout: "Changes: 0. Failing texts: 0 before, 0 after.\n" }
  })
}

const pale_terms = """
  {green_difference}
  color paper = #FFFFFF  color ink = #969696  theme light
  {terms_screen}
  """

test "--mend gives a design with a broken theme its report" with scenarios {
  stdout = """
    theme light
      FAIL   screen / terms (line 4): lowest 105.00, needs 125 (body), readable on 0 of 1 background
             text: ink -> #969696
             #969696 on #FFFFFF fails at 105.00
               nesting: screen
               #FFFFFF at screen: paper -> #FFFFFF

    theme dark
      ERROR  line 5: missing alias: there is no color `night`
             No text was checked in this theme.

    Checked 1 pair: 0 readable, 1 failing, 1 error.

    """
  with_file("{pale_terms}\ntheme dark \{ color paper = night }", () => {
    expect run_command("in --mend ink") == CommandResult { exit_code: 2, stdout }
  })
}

test "--mend gives its report to a design whose formula has no value for a pair" with scenarios {
  source = """
    formula contrast(text: color, background: color) = min(text.green / background.green, 21)
    threshold body = 1.5
    color ink = #FFF
    theme light
    component screen \{ root  background = #808080  text total = ink needs body }
    component bar \{ inside screen  background = #000  text rate = ink needs body }
    """
  stdout = """
    theme light
      ok     screen / total (line 5): lowest 1.99, needs 1.5 (body), readable on 1 of 1 background
      ERROR  bar / rate (line 6): a step of formula `contrast` has no finite value
             text: ink -> #FFFFFF
             #FFFFFF on #000000 has no contrast
               nesting: screen > bar
               #000000 at bar: #000000

    Checked 1 pair: 1 readable, 0 failing, 1 error.

    """
  with_file(source, () => {
    expect run_command("in --mend ink") == CommandResult { exit_code: 2, stdout }
  })
}

test "--mend changes nothing for a design that gets 2, whatever it names" with scenarios {
  mistake = each("color paper = night", "color papr = #000", "color paper")
  with_file("{gray_on_white}  theme light  theme dark \{ {mistake} }  {terms_screen}", () => {
    expect run_command("in --show all --mend {each("ink", "x")}") == run_command("in --show all")
  })
}

test "--mend refuses a name that no theme has" with scenarios {
  with_file(pale_terms, () => {
    expect run_command("in --mend ink,papr")
      == CommandResult { exit_code: 2, stderr: "readable: in: no theme has a color `papr`\n" }
  })
}

test "--mend refuses an empty or repeated name before it reads the file" with scenarios {
  with_file(pale_terms, () => {
    colors = each("", "ink,", ",ink", "ink,ink", "ink,paper,ink")
    outcome = run_command("{each("in", "x")} --mend={colors}")
    expect outcome.exit_code == 2 and outcome.stdout == ""
    expect outcome.stderr.contains("can't have an empty or repeated name")
  })
}
