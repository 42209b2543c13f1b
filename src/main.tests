// Runs the real main on a simulated machine. This file has the plain report, and what's shared with
// main_refusal.tests, main_mend.tests and main_theme.tests.
import tasks
import server/scenarios { CommandResult, run_command, start_command }
import ./helpers { lender, wcag }

pub fn with_file(contents: [u8], scene: fn()) {
  scenarios.run(main, autostart: false, files: [("in", contents)], scene)
}

// These make a contrast easy to work out by hand.
pub const green_formula =
  "formula contrast(text: color, background: color) = abs(text.green - background.green)"

pub const green_difference = """
  {green_formula}
  threshold body = 125
  """

// This ink has a contrast of 153 on this paper.
pub const gray_on_white = """
  {green_difference}
  color ink = #666
  color paper = #FFF
  """

pub const terms_screen =
  `component screen { root  background = paper  text terms = ink needs body }`

pub fn white_page_with(ink: Str, themes: Str = "theme light") -> Text {
  """
    component page \{ root  background = #FFF  text terms = {ink} needs body }
    threshold body = 4.5  {themes}
    {wcag}
    """
}

test "the lender's late fee fails in the light, and its interest rate outdoors" with scenarios {
  with_file(lender, () => {
    outcome = run_command("in")
    headings =
      outcome.stdout.lines().filter(line => line.starts_with("theme") or line.contains("FAIL"))
    expect outcome.exit_code == 1
    expect headings.map(line => line.cut('(').0.trim()) == [
      "theme light",
      "FAIL   late-notice / late-fee",
      "theme dark",
      "theme outdoor",
      "FAIL   terms / interest-rate",
    ]
  })
}

test "it exits with 0 if all text is readable" with scenarios {
  with_file(white_page_with("#767676"), () => {
    stdout = """
      theme light
        ok     page / terms (line 1): lowest 4.54, needs 4.5 (body), readable on 1 of 1 background

      Checked 1 pair: 1 readable, 0 failing, 0 errors.

      """
    expect run_command("in") == CommandResult { stdout }
    expect run_command("in --show all").stdout.contains("#767676 on #FFFFFF is readable at 4.54")
  })
}

test "it exits with 1 if a pair fails, however narrowly" with scenarios {
  with_file(white_page_with("#777777"), () => { expect run_command("in").exit_code == 1 })
}

test "it lists the five failing pairs with the shortest nestings, and the worst" with scenarios {
  source = """
    {green_formula}
    threshold body = 100
    theme light
    component screen \{ root  background = #FFF }
    component veil \{ inside screen, veil  background = #00000080  text fee = #000 needs body }
    """
  stdout = """
    theme light
      FAIL   veil / fee (line 5): lowest 0.00, needs 100 (body), readable on 1 of 8 backgrounds
             text: #000000
             #000000 on #3F3F3F fails at 63.00
               nesting: screen > veil > veil
               #FFFFFF at screen: #FFFFFF
               #7F7F7F at veil: #00000080
               #3F3F3F at veil: #00000080
             #000000 on #1F1F1F fails at 31.00
               nesting: screen > veil > veil > veil
               #FFFFFF at screen: #FFFFFF
               #7F7F7F at veil: #00000080
               #3F3F3F at veil: #00000080
               #1F1F1F at veil: #00000080
             #000000 on #0F0F0F fails at 15.00
               nesting: screen > veil > veil > veil > veil
               #FFFFFF at screen: #FFFFFF
               #7F7F7F at veil: #00000080
               #3F3F3F at veil: #00000080
               #1F1F1F at veil: #00000080
               #0F0F0F at veil: #00000080
             #000000 on #070707 fails at 7.00
               nesting: screen > veil > veil > veil > veil > veil
               #FFFFFF at screen: #FFFFFF
               #7F7F7F at veil: #00000080
               #3F3F3F at veil: #00000080
               #1F1F1F at veil: #00000080
               #0F0F0F at veil: #00000080
               #070707 at veil: #00000080
             #000000 on #030303 fails at 3.00
               nesting: screen > veil > veil > veil > veil > veil > veil
               #FFFFFF at screen: #FFFFFF
               #7F7F7F at veil: #00000080
               #3F3F3F at veil: #00000080
               #1F1F1F at veil: #00000080
               #0F0F0F at veil: #00000080
               #070707 at veil: #00000080
               #030303 at veil: #00000080
             #000000 on #000000 fails at 0.00
               nesting: screen > veil > veil > veil > veil > veil > veil > veil > veil
               #FFFFFF at screen: #FFFFFF
               #7F7F7F at veil: #00000080
               #3F3F3F at veil: #00000080
               #1F1F1F at veil: #00000080
               #0F0F0F at veil: #00000080
               #070707 at veil: #00000080
               #030303 at veil: #00000080
               #010101 at veil: #00000080
               #000000 at veil: #00000080
             and 1 more, which --show failing lists

    Checked 8 pairs: 1 readable, 7 failing, 0 errors.

    """
  with_file(source, () => {
    expect run_command("in") == CommandResult { exit_code: 1, stdout }
  })
}

test "a state with its own `inside` is judged only there" with scenarios {
  source = """
    {green_difference}
    color ink = #000
    theme light
    component screen \{ root  background = #FFF }
    component card \{ inside screen  state overdue \{ background = ink at 10% } }
    component notice \{
      inside card:default
      text fee = ink at 50% needs body
      state late \{ inside card:overdue }
    }
    """
  stdout = """
    theme light
      ok     notice / fee (line 9): lowest 128.00, needs 125 (body), readable on 1 of 1 background
      FAIL   notice:late / fee (line 9): lowest 115.00, needs 125 (body), readable on 0 of 1 background
             text: ink at 50% -> #000000
             #727272 on #E5E5E5 fails at 115.00
               nesting: screen > card:overdue > notice:late
               #FFFFFF at screen: #FFFFFF
               #E5E5E5 at card:overdue: ink at 10% -> #000000

    Checked 2 pairs: 1 readable, 1 failing, 0 errors.

    """
  with_file(source, () => {
    expect run_command("in --show failing") == CommandResult { exit_code: 1, stdout }
  })
}

test "it exits with 2 if one theme has an error, whatever the others find" with scenarios {
  ink = each("#000", "#777")
  with_file(white_page_with("ink", "theme dark  theme light \{ color ink = {ink} }"), () => {
    expect run_command("in").exit_code == 2
  })
}

test "a missing threshold is reported in place of its theme's see-through root" with scenarios {
  source = """
    {green_formula}
    color paper = #FFF
    theme light \{ threshold body = 125 }
    theme dark extends light \{ color paper = #000 at 99% }
    theme outdoor \{ color paper = #FFF8 }
    component screen \{
      root  background = paper
      text terms = #000 needs body
    }
    """
  stdout = """
    theme light
      ok     screen / terms (line 8): lowest 255.00, needs 125 (body), readable on 1 of 1 background

    theme dark
      ERROR  line 6: root `screen` needs an opaque background, but has paper (dark) -> #000000 at 99%
             No text was checked in this theme.

    theme outdoor
      ERROR  line 8: there is no threshold `body`
             No text was checked in this theme.

    Checked 1 pair: 1 readable, 0 failing, 2 errors.

    """
  with_file(source, () => {
    expect run_command("in") == CommandResult { exit_code: 2, stdout }
  })
}

test "a theme's color that only names itself is used, and is a circle" with scenarios {
  source = "{gray_on_white}\ntheme light\ntheme dark \{ color loop = loop }\n{terms_screen}\n"
  stdout = """
    theme light
      ok     screen / terms (line 7): lowest 153.00, needs 125 (body), readable on 1 of 1 background

    theme dark
      ERROR  line 6: circular alias: loop (dark) -> loop
             No text was checked in this theme.

    Checked 1 pair: 1 readable, 0 failing, 1 error.

    """
  with_file(source, () => {
    expect run_command("in") == CommandResult { exit_code: 2, stdout }
  })
}

test "a reader that goes away ends the tool with 141" with scenarios {
  with_file(lender, () => {
    process = start_command("in")
    process.close_output()
    expect process.wait_for_exit(1m) == 141
  })
}

// Changes one byte of a valid design, or cuts the design off there.
test "a damaged design doesn't hang or crash the program" (position: u16, new_byte: u8?) {
  var input = copy lender
  index = Int(position) % input.size
  if new_byte is some(byte) { input[index] = byte } else { input.truncate(index) }
  _ = tasks.isolated(limits: tasks.Limits { cpu: :total(5s), memory: 1 << 28 }, () => {
    parsed = design.parse(input.utf8_lossy()) catch _ { return Tally {} }
    report.write(parsed, :every_theme, :all, _ => {})
  })
}
