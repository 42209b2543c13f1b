// What the command does with `--theme`, by itself and then with `--mend`.
import server/scenarios { CommandResult, run_command }
import ./helpers { lender, wcag }
import ./main { gray_on_white, green_difference, terms_screen, with_file }
import ./main_mend { expect_advice }

// Both texts fail in `light` and `outdoor`. Only `dark` has `glow`.
fn three_themes(in_dark: Str = "") -> Text {
  """
    {green_difference}
    color gray-400 = #969696
    color gray-600 = #606060
    color gray-800 = #303030
    color paper = #FFF
    color ink = gray-400
    color hint = #C8C8C8
    theme light
    theme dark \{ color paper = #000  color glow = #E0E0E0  color hint = glow  {in_dark} }
    theme outdoor extends light \{ threshold body = 150 }
    component screen \{
      root
      background = paper
      text terms = ink needs body
      text note = hint needs body
    }
    """
}

fn pale_section(theme: Str, minimum: Int) -> Text {
  """
    theme {theme}
      FAIL   screen / terms (line 15): lowest 105.00, needs {minimum} (body), readable on 0 of 1 background
             text: ink -> gray-400 -> #969696
             #969696 on #FFFFFF fails at 105.00
               nesting: screen
               #FFFFFF at screen: paper -> #FFFFFF
      FAIL   screen / note (line 16): lowest 55.00, needs {minimum} (body), readable on 0 of 1 background
             text: hint -> #C8C8C8
             #C8C8C8 on #FFFFFF fails at 55.00
               nesting: screen
               #FFFFFF at screen: paper -> #FFFFFF

    """
}

test "--theme reports one of the lender's themes, with its own totals and exit code"
    with scenarios {
  stdout = """
    theme dark
      ok     screen / balance (line 48): lowest 17.74, needs 3 (large), readable on 1 of 1 background
      ok     terms / interest-rate (line 59): lowest 8.01, needs 4.5 (body), readable on 3 of 3 backgrounds
      ok     late-notice / late-fee (line 64): lowest 7.63, needs 4.5 (body), readable on 1 of 1 background
      ok     pay-button / label (line 70): lowest 11.69, needs 3 (large), readable on 1 of 1 background
      ok     pay-button:pressed / label (line 70): lowest 8.84, needs 3 (large), readable on 2 of 2 backgrounds

    Checked 8 pairs: 8 readable, 0 failing, 0 errors.

    """
  with_file(lender, () => {
    earlier = each("", "--theme light ", "--theme none ")
    expect run_command("in {earlier}--theme dark") == CommandResult { stdout }
  })
}

test "--theme exits with 1 if a pair fails in that theme" with scenarios {
  stdout = "{pale_section("outdoor", 150)}\nChecked 2 pairs: 0 readable, 2 failing, 0 errors.\n"
  with_file(three_themes(), () => {
    expect run_command("in --theme outdoor --show all") == CommandResult { exit_code: 1, stdout }
  })
}

test "--theme gives a design with a broken theme its whole report" with scenarios {
  stdout = """
    {pale_section("light", 125)}
    theme dark
      ERROR  line 10: missing alias: there is no color `snow`
             No text was checked in this theme.

    {pale_section("outdoor", 150)}
    Checked 4 pairs: 0 readable, 4 failing, 1 error.

    """
  with_file(three_themes("color ink = snow"), () => {
    expect run_command("in --theme light") == CommandResult { exit_code: 2, stdout }
  })
}

test "--theme changes nothing for a design that gets 2, whatever it names" with scenarios {
  // The formula has no value on a background whose green is 1.
  mistake = each("paper = night", "paper = #0008", "paper = #000100", "papr = #000", "paper")
  source = "{gray_on_white}  theme light  theme dark \{ color {mistake} }  {terms_screen}"
  with_file(source.replace("abs(", "0 / (background.green - 1) + abs("), () => {
    usual = run_command("in")
    request = "--theme{each(" light", " dark", " x", " -x", "=")}{each("", " --mend ink,x")}"
    expect usual.exit_code == 2
    expect run_command("in {request}") == usual
  })
}

test "--theme refuses a name that isn't exactly a theme's, before any color" with scenarios {
  name = each("Dark", "dar", "", "-dark", "light,dark")
  with_file(three_themes(), () => {
    expect run_command("in --theme={name}{each("", " --mend x")}")
      == CommandResult { exit_code: 2, stderr: "readable: in: there is no theme `{name}`\n" }
  })
}

test "--theme takes a name that starts with a dash" with scenarios {
  with_file("{gray_on_white}  theme -old  {terms_screen}", () => {
    expect run_command("in --theme -old") == run_command("in")
  })
}

test "--theme mends just the lender's interest rate outdoors" with scenarios {
  lines = [
    "theme outdoor: color text.muted = ink at 75%",
    "  mends terms / interest-rate: lowest 6.11 -> 7.16",
    "Changes: 1. Failing texts: 1 before, 0 after.",
  ]
  expect_advice(lender, "danger,text.muted", lines, theme: "outdoor")
}

test "--theme lists and counts just that theme's failing texts" with scenarios {
  lines = [
    "theme outdoor: color ink = gray-600",
    "  mends screen / terms: lowest 105.00 -> 159.00",
    "still fails in outdoor: screen / note: lowest 55.00",
    "Changes: 1. Failing texts: 2 before, 1 after.",
  ]
  expect_advice(three_themes(), "ink", lines, theme: "outdoor")
}

test "--theme lists the failing text that gets worse in other themes" with scenarios {
  source = """
    {wcag}
    threshold body = 4.5  color paper = #FFF  color ink = #999
    theme light
    theme dark extends light \{ color paper = #333 }
    theme night extends dark
    theme dusk extends light \{ color paper = #222 }
    theme black extends light \{ color paper = #000 }
    theme outdoor extends light \{ threshold body = 7 }
    component screen \{ root  background = paper  text rate = ink needs body }
    """
  lines = [
    "theme light: color ink = #767676",
    "  mends screen / rate: lowest 2.84 -> 4.54",
    "theme dusk: color ink = #999999  // as before",
    "worse in dark: screen / rate: lowest 4.43 -> 2.78",
    "worse in night: screen / rate: lowest 4.43 -> 2.78",
    "Changes: 2. Failing texts: 1 before, 0 after.",
  ]
  expect_advice(source, "ink", lines, theme: "light")
}

test "--mend exits with 0 if nothing failed in the theme that's named" with scenarios {
  with_file(three_themes(), () => {
    expect run_command("in --theme dark --mend ink,glow")
      == CommandResult { stdout: "Changes: 0. Failing texts: 0 before, 0 after.\n" }
  })
}

test "--theme refuses a color that only another theme has" with scenarios {
  with_file(three_themes(), () => {
    expect run_command("in --theme outdoor --mend ink,glow") == CommandResult {
      exit_code: 2,
      stderr: "readable: in: theme `outdoor` has no color `glow`\n",
    }
  })
}
