// These tests run the real main on a simulated machine.
import tasks
import server/scenarios { CommandResult, run_command, start_command }
import ./helpers { lender, wcag }

fn with_file(contents: [u8], scene: fn()) {
  scenarios.run(main, autostart: false, files: [("in", contents)], scene)
}

fn white_page_with(ink: Str, themes: Str = "theme light") -> Text {
  """
    component page \{ root  background = #FFF  text terms = {ink} needs body }
    threshold body = 4.5  {themes}
    {wcag}
    """
}

test "the lender's late fee fails in the light, and its interest rate outdoors" with scenarios {
  with_file(lender, () => {
    outcome = run_command("in")
    headings =
      outcome.stdout.lines().filter(line => line.starts_with("theme") or line.contains("FAIL"))
    expect outcome.exit_code == 1
    expect headings.map(line => line.cut('(').0.trim()) == [
      "theme light",
      "FAIL   late-notice / late-fee",
      "theme dark",
      "theme outdoor",
      "FAIL   terms / interest-rate",
    ]
  })
}

test "it exits with 0 if all text is readable" with scenarios {
  with_file(white_page_with("#767676"), () => {
    stdout = """
      theme light
        ok     page / terms (line 1): lowest 4.54, needs 4.5 (body), readable on 1 of 1 background

      Checked 1 pair: 1 readable, 0 failing, 0 errors.

      """
    expect run_command("in") == CommandResult { stdout }
    expect run_command("in --show all").stdout.contains("#767676 on #FFFFFF is readable at 4.54")
  })
}

test "it exits with 1 if a pair fails, however narrowly" with scenarios {
  with_file(white_page_with("#777777"), () => { expect run_command("in").exit_code == 1 })
}

test "it exits with 2 if one theme has an error, whatever the others find" with scenarios {
  ink = each("#000", "#777")
  with_file(white_page_with("ink", "theme dark  theme light \{ color ink = {ink} }"), () => {
    expect run_command("in").exit_code == 2
  })
}

test "it exits with 2 if it can't read the design" with scenarios {
  with_file("theme light\ncolor ink #000", () => {
    expect run_command("in") == CommandResult {
      exit_code: 2,
      stderr: "readable: in: line 2: expected `=`, but found `#`\n",
    }

    expect run_command("x")
      == CommandResult { exit_code: 2, stderr: "readable: \"x\": no such file or folder\n" }
    expect run_command(each("", "in --show some")).exit_code == 2
  })
}

test "it exits with 2 if a line separator leaves text inside a comment" with scenarios {
  fee = `component fee { inside page  text late = #EEE needs body }`
  with_file("// Fees\u{2028}{fee}\n{white_page_with("#000")}", () => {
    expect run_command("in") == CommandResult {
      exit_code: 2,
      stderr: "readable: in: line 1: a comment has U+2028, which only some editors show as a line break\n",
    }
  })
}

test "it exits with 2 if `contrast` names the background first" with scenarios {
  // This asks for dark text on a light background, and has the opposite.
  swapped = """
    formula contrast(background: color, text: color) = background.red - text.red
    threshold body = 100  theme light
    component page \{ root  background = #000  text terms = #FFF needs body }
    """
  with_file(swapped, () => {
    expect run_command("in") == CommandResult {
      exit_code: 2,
      stderr: "readable: in: line 1: `contrast` has to take the text first, and then the background\n",
    }
  })
}

// The ticket's designs start with these four lines. This ink has a contrast of 153 on this paper.
const gray_on_white = """
  formula contrast(text: color, background: color) = abs(text.green - background.green)
  threshold body = 125
  color ink = #666
  color paper = #FFF
  """

const terms_screen = `component screen { root  background = paper  text terms = ink needs body }`

fn expect_refused(source: Str, message: Str) {
  with_file(source, () => {
    expect run_command("in") == CommandResult { exit_code: 2, stderr: "readable: in: {message}\n" }
  })
}

test "it exits with 2 if a theme misspells an override" with scenarios {
  (theme, start) = each(
    (`theme outdoor { threshold bdy = 160 }`, "line 6: threshold `bdy` in theme `outdoor`"),
    (
      "theme dark \{\n  color ink = #777\n  color papr = #222\n  threshold bdy = 130\n}",
      "line 8: color `papr` in theme `dark`",
    ),
    (
      `theme outdoor extends light { color body = #000 }`,
      "line 6: color `body` in theme `outdoor`",
    ),
  )

  expect_refused(
    "{gray_on_white}\ntheme light\n{theme}\n{terms_screen}\n",
    "{start} overrides no common one, and nothing uses it",
  )
}

test "a theme may declare what is used, and override a spare that's common" with scenarios {
  source = """
    formula contrast(text: color, background: color) = abs(text.green - background.green)
    theme light \{
      threshold body = 125
      color paper = #FFF
      color sun = #EEE
    }
    theme outdoor extends light \{
      threshold body = 160
      color paper = sun
      color spare = #111
      threshold large = 90
    }
    color spare = #000
    threshold large = 80
    component screen \{ root  background = paper  text terms = #444 needs body }
    """
  stdout = """
    theme light
      ok     screen / terms (line 15): lowest 187.00, needs 125 (body), readable on 1 of 1 background

    theme outdoor
      ok     screen / terms (line 15): lowest 170.00, needs 160 (body), readable on 1 of 1 background

    Checked 2 pairs: 2 readable, 0 failing, 0 errors.

    """
  with_file(source, () => { expect run_command("in") == CommandResult { stdout } })
}

test "a theme's color that only names itself is used, and is a circle" with scenarios {
  source = "{gray_on_white}\ntheme light\ntheme dark \{ color loop = loop }\n{terms_screen}\n"
  stdout = """
    theme light
      ok     screen / terms (line 7): lowest 153.00, needs 125 (body), readable on 1 of 1 background

    theme dark
      ERROR  line 6: circular alias: loop (dark) -> loop
             No text was checked in this theme.

    Checked 1 pair: 1 readable, 0 failing, 1 error.

    """
  with_file(source, () => {
    expect run_command("in") == CommandResult { exit_code: 2, stdout }
  })
}

const screen_with_no_text = """
  formula contrast(text: color, background: color) = abs(text.green - background.green)
  threshold body = 125
  theme light
  component screen \{ root  background = #FFF }
  """

test "an undeclared parent is reported where it's written" with scenarios {
  source = """
    {screen_with_no_text}
    component card \{
      background = #EEE
      text terms = #000 needs body
      inside screen,
        scren
    }
    """
  expect_refused(source, "line 9: `card` is inside `scren`, which isn't declared")
}

test "an undeclared state is reported where it's written, within a state too" with scenarios {
  source = """
    {screen_with_no_text}
    component card \{
      inside screen
      text terms = #000 needs body
      state late \{
        background = #EEE
        inside screen:lat
      }
    }
    """
  expect_refused(source, "line 10: `card:late` is inside `screen:lat`, which isn't declared")
}

test "an overlong formula is refused once, at its own line" with scenarios {
  source = """
    threshold body = 125
    theme light
    formula contrast(text: color, background: color) = 1{" + 1".repeat(599)}
    component screen \{ root  background = #FFF  text terms = #000 needs body }
    """
  expect_refused(source, "line 3: formula `contrast` is nested too deeply")
}

// Changes one byte of a valid design, or cuts the design off there.
const brightness = "formula brightness(c: color) = 299 * c.red + 587 * c.green + 114 * c.blue"

const division_advice = "`//` starts a comment, and `/` divides. "
  + "A comment that starts with a digit can go on a line of its own"

test "it exits with 2 if a formula has `// 1000` for `/ 1000`" with scenarios {
  source = """
    {brightness}
    formula contrast(text: color, background: color) =
      abs(brightness(text) - brightness(background)) // 1000
    threshold body = 125
    theme light
    component screen \{ root  background = #FFF  text rate = #FEFEFE needs body }
    """
  expect_refused(source, "line 3: {division_advice}")
}

test "--mend exits with 2 if `//4` is in the middle of a formula" with scenarios {
  source = """
    threshold body = 125
    formula level(c: color) = (c.red + 2 * c.green) //4 - 1
      + c.blue / 4
    formula contrast(text: color, background: color) = abs(level(text) - level(background))
    color ink = #000
    theme light
    component screen \{ root  background = #FFF  text rate = ink needs body }
    """
  with_file(source, () => {
    expect run_command("in --mend ink")
      == CommandResult { exit_code: 2, stderr: "readable: in: line 2: {division_advice}\n" }
  })
}

test "other comments with digits are allowed, in and around formulas" with scenarios {
  source = """
    {brightness}  // BT.601, not // 709
    // 1000 is the sum of the weights.
    formula contrast(text: color, background: color) =
      // 0 to 255
      abs(brightness(text) - brightness(background)) / 1000  //
    threshold body = 125  // 125 of 255
    formula half(v) = v / 2  color ink = #FEFEFE  // 1 short of white
    theme light
    component screen \{ root  background = #FFF  text rate = ink needs body }
    """
  stdout = """
    theme light
      FAIL   screen / rate (line 9): lowest 1.00, needs 125 (body), readable on 0 of 1 background
             text: ink -> #FEFEFE
             #FEFEFE on #FFFFFF fails at 1.00
               nesting: screen
               #FFFFFF at screen: #FFFFFF

    Checked 1 pair: 0 readable, 1 failing, 0 errors.

    """
  with_file(source, () => {
    expect run_command("in") == CommandResult { exit_code: 1, stdout }
  })
}

test "a damaged design doesn't hang or crash the program" (position: u16, new_byte: u8?) {
  var input = copy lender
  index = Int(position) % input.size
  if new_byte is some(byte) { input[index] = byte } else { input.truncate(index) }
  _ = tasks.isolated(limits: tasks.Limits { cpu: :total(5s), memory: 1 << 28 }, () => {
    parsed = design.parse(input.utf8_lossy()) catch _ { return Tally {} }
    report.write(parsed, :every_theme, :all, _ => {})
  })
}

test "a reader that goes away ends the tool with 141" with scenarios {
  with_file(lender, () => {
    process = start_command("in")
    process.close_output()
    expect process.wait_for_exit(1m) == 141
  })
}

const green_difference = """
  formula contrast(text: color, background: color) = abs(text.green - background.green)
  threshold body = 125
  """

fn expect_advice(source: [u8], colors: Str, lines: [Str]) {
  with_file(source, () => {
    expect run_command("in --mend {colors}{each("", " --show all")}")
      == CommandResult { exit_code: 1, stdout: "{lines.join("\n")}\n" }
  })
}

test "--mend mends the lender's late fee and interest rate" with scenarios {
  lines = [
    "theme light: color danger = red-800",
    "  mends late-notice / late-fee: lowest 4.14 -> 8.23",
    "theme outdoor: color text.muted = ink at 75%",
    "  mends terms / interest-rate: lowest 6.11 -> 7.16",
    "Changes: 2. Failing texts: 2 before, 0 after.",
  ]
  expect_advice(lender, "danger,text.muted", lines)
}

test "--mend lets a theme inherit a change, shields it, or gives it its own" with scenarios {
  source = """
    {green_difference}
    color paper = #FFFFFF  color ink = #969696
    theme light
    theme print extends light
    theme dark extends light \{ color paper = #101010 }
    theme night extends dark
    theme outdoor extends light \{ threshold body = 160 }
    {terms_screen}
    """
  lines = [
    "theme light: color ink = #818181",
    "  mends screen / terms: lowest 105.00 -> 126.00",
    "theme dark: color ink = #969696  // as before",
    "theme outdoor: color ink = #5F5F5F",
    "  mends screen / terms: lowest 105.00 -> 160.00",
    "Changes: 3. Failing texts: 3 before, 0 after.",
  ]
  expect_advice(source, "ink", lines)
}

test "--mend takes the nearest color of a scale that helps" with scenarios {
  source = """
    {green_difference}
    color paper = #FFFFFF  color danger = red-400
    color red-400 = #FFA0A0  color red-500 = danger  color red-200 = #FFD0D0
    color red-700 = #A04040  color red-900 = #400000  color dark-red-450 = #200000
    theme light
    component screen \{ root  background = paper  text fee = danger needs body }
    """
  lines = [
    "theme light: color danger = red-700",
    "  mends screen / fee: lowest 95.00 -> 191.00",
    "Changes: 1. Failing texts: 1 before, 0 after.",
  ]
  expect_advice(source, "danger", lines)
}

test "--mend lightens a tint, and lists what still fails" with scenarios {
  source = """
    {green_difference}
    color paper = #FFFFFF  color tint = #000000 at 30%
    theme light
    component screen \{ root  background = paper  text hint = #C8C8C8 needs body }
    component card \{ inside screen  background = tint }
    component row \{
      inside screen, card
      background = tint
      text rate = #323232 needs body
      state late \{ text rate = #3C3C3C needs body }
    }
    """
  lines = [
    "theme light: color tint = #000000 at 15%",
    "  mends row / rate: lowest 74.00 -> 135.00",
    "  mends row:late / rate: lowest 64.00 -> 125.00",
    "still fails in light: screen / hint: lowest 55.00",
    "Changes: 1. Failing texts: 3 before, 1 after.",
  ]
  expect_advice(source, "tint", lines)
}

test "--mend doesn't break one text to mend two" with scenarios {
  source = """
    {green_difference}
    color paper = #808080
    theme light
    component screen \{
      root
      background = paper
      text total = #000000 needs body
      text rate = #F0F0F0 needs body
      text fee = #F0F0F0 needs body
    }
    """
  lines = [
    "still fails in light: screen / rate: lowest 112.00",
    "still fails in light: screen / fee: lowest 112.00",
    "Changes: 0. Failing texts: 2 before, 2 after.",
  ]
  expect_advice(source, "paper", lines)
}

test "--mend doesn't leave a theme's own color unused" with scenarios {
  source = """
    {green_difference}
    color paper = #FFFFFF  color ink = #000000
    theme light
    theme outdoor extends light \{ color sun = #969696CC  color ink = sun }
    {terms_screen}
    """
  lines = [
    "theme outdoor: color sun = #636363CC",
    "  mends screen / terms: lowest 84.00 -> 125.00",
    "Changes: 1. Failing texts: 1 before, 0 after.",
  ]
  expect_advice(source, "ink,sun", lines)
}

test "--mend exits with 0 if nothing failed" with scenarios {
  with_file("{gray_on_white}  theme light  {terms_screen}", () => {
    expect run_command("in --mend ink")
      == CommandResult { stdout: "Changes: 0. Failing texts: 0 before, 0 after.\n" }
  })
}

const pale_terms = """
  {green_difference}
  color paper = #FFFFFF  color ink = #969696  theme light
  {terms_screen}
  """

test "--mend gives a design with a broken theme its report" with scenarios {
  stdout = """
    theme light
      FAIL   screen / terms (line 4): lowest 105.00, needs 125 (body), readable on 0 of 1 background
             text: ink -> #969696
             #969696 on #FFFFFF fails at 105.00
               nesting: screen
               #FFFFFF at screen: paper -> #FFFFFF

    theme dark
      ERROR  line 5: missing alias: there is no color `night`
             No text was checked in this theme.

    Checked 1 pair: 0 readable, 1 failing, 1 error.

    """
  with_file("{pale_terms}\ntheme dark \{ color paper = night }", () => {
    expect run_command("in --mend ink") == CommandResult { exit_code: 2, stdout }
  })
}

test "--mend changes nothing for a design that gets 2, whatever it names" with scenarios {
  mistake = each("color paper = night", "color papr = #000", "color paper")
  with_file("{gray_on_white}  theme light  theme dark \{ {mistake} }  {terms_screen}", () => {
    expect run_command("in --show all --mend {each("ink", "x")}") == run_command("in --show all")
  })
}

test "--mend refuses a name that no theme has" with scenarios {
  with_file(pale_terms, () => {
    expect run_command("in --mend ink,papr")
      == CommandResult { exit_code: 2, stderr: "readable: in: no theme has a color `papr`\n" }
  })
}

test "--mend refuses an empty or repeated name before it reads the file" with scenarios {
  with_file(pale_terms, () => {
    outcome = run_command("{each("in", "x")} --mend={each("", "ink,", ",ink", "ink,paper,ink")}")
    expect outcome.exit_code == 2 and outcome.stdout == ""
    expect outcome.stderr.contains("can't have an empty or repeated name")
  })
}

test "--theme reports one of the lender's themes, with its own totals and exit code"
    with scenarios {
  stdout = """
    theme dark
      ok     screen / balance (line 48): lowest 17.74, needs 3 (large), readable on 1 of 1 background
      ok     terms / interest-rate (line 59): lowest 8.01, needs 4.5 (body), readable on 3 of 3 backgrounds
      ok     late-notice / late-fee (line 64): lowest 7.63, needs 4.5 (body), readable on 1 of 1 background
      ok     pay-button / label (line 70): lowest 11.69, needs 3 (large), readable on 1 of 1 background
      ok     pay-button:pressed / label (line 70): lowest 8.84, needs 3 (large), readable on 2 of 2 backgrounds

    Checked 8 pairs: 8 readable, 0 failing, 0 errors.

    """
  with_file(lender, () => {
    earlier = each("", "--theme light ", "--theme none ")
    expect run_command("in {earlier}--theme dark") == CommandResult { stdout }
  })
}

// Both texts fail in `light` and `outdoor`. Only `dark` has `glow`.
fn three_themes(in_dark: Str = "") -> Text {
  """
    {green_difference}
    color gray-400 = #969696
    color gray-600 = #606060
    color gray-800 = #303030
    color paper = #FFF
    color ink = gray-400
    color hint = #C8C8C8
    theme light
    theme dark \{ color paper = #000  color glow = #E0E0E0  color hint = glow  {in_dark} }
    theme outdoor extends light \{ threshold body = 150 }
    component screen \{
      root
      background = paper
      text terms = ink needs body
      text note = hint needs body
    }
    """
}

fn pale_section(theme: Str, minimum: Int) -> Text {
  """
    theme {theme}
      FAIL   screen / terms (line 15): lowest 105.00, needs {minimum} (body), readable on 0 of 1 background
             text: ink -> gray-400 -> #969696
             #969696 on #FFFFFF fails at 105.00
               nesting: screen
               #FFFFFF at screen: paper -> #FFFFFF
      FAIL   screen / note (line 16): lowest 55.00, needs {minimum} (body), readable on 0 of 1 background
             text: hint -> #C8C8C8
             #C8C8C8 on #FFFFFF fails at 55.00
               nesting: screen
               #FFFFFF at screen: paper -> #FFFFFF

    """
}

test "--theme exits with 1 if a pair fails in that theme" with scenarios {
  stdout = "{pale_section("outdoor", 150)}\nChecked 2 pairs: 0 readable, 2 failing, 0 errors.\n"
  with_file(three_themes(), () => {
    expect run_command("in --theme outdoor --show all") == CommandResult { exit_code: 1, stdout }
  })
}

test "--theme gives a design with a broken theme its whole report" with scenarios {
  stdout = """
    {pale_section("light", 125)}
    theme dark
      ERROR  line 10: missing alias: there is no color `snow`
             No text was checked in this theme.

    {pale_section("outdoor", 150)}
    Checked 4 pairs: 0 readable, 4 failing, 1 error.

    """
  with_file(three_themes("color ink = snow"), () => {
    expect run_command("in --theme light") == CommandResult { exit_code: 2, stdout }
  })
}

test "--theme changes nothing for a design that gets 2, whatever it names" with scenarios {
  // The formula has no value on a background whose green is 1.
  mistake = each("paper = night", "paper = #0008", "paper = #000100", "papr = #000", "paper")
  source = "{gray_on_white}  theme light  theme dark \{ color {mistake} }  {terms_screen}"
  with_file(source.replace("abs(", "0 / (background.green - 1) + abs("), () => {
    usual = run_command("in")
    request = "--theme{each(" light", " dark", " x", " -x", "=")}{each("", " --mend ink,x")}"
    expect usual.exit_code == 2
    expect run_command("in {request}") == usual
  })
}

test "--theme refuses a name that isn't exactly a theme's, before any color" with scenarios {
  name = each("Dark", "dar", "", "-dark", "light,dark")
  with_file(three_themes(), () => {
    expect run_command("in --theme={name}{each("", " --mend x")}")
      == CommandResult { exit_code: 2, stderr: "readable: in: there is no theme `{name}`\n" }
  })
}

test "--theme takes a name that starts with a dash" with scenarios {
  with_file("{gray_on_white}  theme -old  {terms_screen}", () => {
    expect run_command("in --theme -old") == run_command("in")
  })
}

test "--theme refuses a color that only another theme has" with scenarios {
  with_file(three_themes(), () => {
    expect run_command("in --theme outdoor --mend ink,glow") == CommandResult {
      exit_code: 2,
      stderr: "readable: in: theme `outdoor` has no color `glow`\n",
    }
  })
}

test "--theme mends just the lender's interest rate outdoors" with scenarios {
  lines = [
    "theme outdoor: color text.muted = ink at 75%",
    "  mends terms / interest-rate: lowest 6.11 -> 7.16",
    "Changes: 1. Failing texts: 1 before, 0 after.",
  ]
  expect_advice(lender, "danger,text.muted --theme outdoor", lines)
}

test "--theme lists and counts just that theme's failing texts" with scenarios {
  lines = [
    "theme outdoor: color ink = gray-600",
    "  mends screen / terms: lowest 105.00 -> 159.00",
    "still fails in outdoor: screen / note: lowest 55.00",
    "Changes: 1. Failing texts: 2 before, 1 after.",
  ]
  expect_advice(three_themes(), "ink --theme outdoor", lines)
}

test "--mend exits with 0 if nothing failed in the theme that's named" with scenarios {
  with_file(three_themes(), () => {
    expect run_command("in --theme dark --mend ink,glow")
      == CommandResult { stdout: "Changes: 0. Failing texts: 0 before, 0 after.\n" }
  })
}

test "--mend says that it makes failing text worse" with scenarios {
  source = """
    {wcag}
    threshold body = 4.5  threshold strict = 7  color paper = #FFF  theme light
    component screen \{
      root  background = paper
      text rate = #5A5A5A needs strict  text hint = #EEE needs body
    }
    """
  lines = [
    "theme light: color paper = #6B6B6B",
    "  mends screen / hint: lowest 1.16 -> 4.59",
    "still fails in light: screen / rate: lowest 1.29",
    "worse in light: screen / rate: lowest 6.89 -> 1.29",
    "Changes: 1. Failing texts: 2 before, 1 after.",
  ]
  expect_advice(source, "paper", lines)
}

test "--theme lists the failing text that gets worse in other themes" with scenarios {
  source = """
    {wcag}
    threshold body = 4.5  color paper = #FFF  color ink = #999
    theme light
    theme dark extends light \{ color paper = #333 }
    theme night extends dark
    theme dusk extends light \{ color paper = #222 }
    theme black extends light \{ color paper = #000 }
    theme outdoor extends light \{ threshold body = 7 }
    component screen \{ root  background = paper  text rate = ink needs body }
    """
  lines = [
    "theme light: color ink = #767676",
    "  mends screen / rate: lowest 2.84 -> 4.54",
    "theme dusk: color ink = #999999  // as before",
    "worse in dark: screen / rate: lowest 4.43 -> 2.78",
    "worse in night: screen / rate: lowest 4.43 -> 2.78",
    "Changes: 2. Failing texts: 1 before, 0 after.",
  ]
  expect_advice(source, "ink --theme light", lines)
}

test "text that gets worse is compared with the file as written, in each theme" with scenarios {
  source = """
    {green_difference}
    threshold large = 60  color paper = #FFFFFF  color ink = #909090
    theme light
    theme print extends light
    component screen \{
      root
      background = paper
      text total = #000000 needs body
      text rate = ink needs body
      text fee = #969696 needs body
      text hint = #FAFAFA needs large
      text note = #F0F0F0 needs large
    }
    """
  lines = [
    "theme light: color paper = #B2B2B2",
    "  mends screen / hint: lowest 5.00 -> 72.00",
    "  mends screen / note: lowest 15.00 -> 62.00",
    "theme light: color ink = #353535",
    "  mends screen / rate: lowest 34.00 -> 125.00",
    "still fails in light: screen / fee: lowest 28.00",
    "still fails in print: screen / fee: lowest 28.00",
    "worse in light: screen / fee: lowest 105.00 -> 28.00",
    "worse in print: screen / fee: lowest 105.00 -> 28.00",
    "Changes: 2. Failing texts: 8 before, 2 after.",
  ]
  expect_advice(source, "paper,ink", lines)
}
