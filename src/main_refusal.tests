// Which designs the command refuses without a report, and which near misses it allows.
import server/scenarios { CommandResult, run_command }
import ./main {
  gray_on_white, green_difference, green_formula, terms_screen, white_page_with, with_file,
}

fn expect_refused(source: Str, message: Str) {
  with_file(source, () => {
    expect run_command("in") == CommandResult { exit_code: 2, stderr: "readable: in: {message}\n" }
  })
}

test "it exits with 2 if it can't read the design" with scenarios {
  with_file("theme light\ncolor ink #000", () => {
    expect run_command("in") == CommandResult {
      exit_code: 2,
      stderr: "readable: in: line 2: expected `=`, but found `#`\n",
    }

    expect run_command("x")
      == CommandResult { exit_code: 2, stderr: "readable: \"x\": no such file or folder\n" }
    expect run_command(each("", "in --show some")).exit_code == 2
  })
}

test "it exits with 2 if a line separator leaves text inside a comment" with scenarios {
  fee = `component fee { inside page  text late = #EEE needs body }`
  expect_refused(
    "// Fees\u{2028}{fee}\n{white_page_with("#000")}",
    "line 1: a comment has U+2028, which only some editors show as a line break",
  )
}

test "it exits with 2 if `contrast` names the background first" with scenarios {
  // This asks for dark text on a light background, and has the opposite.
  swapped = """
    formula contrast(background: color, text: color) = background.red - text.red
    threshold body = 100  theme light
    component page \{ root  background = #000  text terms = #FFF needs body }
    """
  expect_refused(swapped, "line 1: `contrast` has to take the text first, and then the background")
}

test "swapped parameters are reported at the line of their formula" with scenarios {
  source = """
    threshold body = 125
    formula contrast(background: color, text: color) = background.green - text.green
    color ink = #000
    theme light
    component screen \{ root  background = #FFF  text terms = ink needs body }
    """
  expect_refused(source, "line 2: `contrast` has to take the text first, and then the background")
}

test "an overlong formula is refused once, at its own line" with scenarios {
  source = """
    threshold body = 125
    theme light
    formula contrast(text: color, background: color) = 1{" + 1".repeat(599)}
    component screen \{ root  background = #FFF  text terms = #000 needs body }
    """
  expect_refused(source, "line 3: formula `contrast` is nested too deeply")
}

const brightness = "formula brightness(c: color) = 299 * c.red + 587 * c.green + 114 * c.blue"

const division_advice = "`//` starts a comment, and `/` divides. "
  + "A comment that starts with a digit can go on a line of its own"

test "it exits with 2 if a formula has `// 1000` for `/ 1000`" with scenarios {
  source = """
    {brightness}
    formula contrast(text: color, background: color) =
      abs(brightness(text) - brightness(background)) // 1000
    threshold body = 125
    theme light
    component screen \{ root  background = #FFF  text rate = #FEFEFE needs body }
    """
  expect_refused(source, "line 3: {division_advice}")
}

test "--mend exits with 2 if `//4` is in the middle of a formula" with scenarios {
  source = """
    threshold body = 125
    formula level(c: color) = (c.red + 2 * c.green) //4 - 1
      + c.blue / 4
    formula contrast(text: color, background: color) = abs(level(text) - level(background))
    color ink = #000
    theme light
    component screen \{ root  background = #FFF  text rate = ink needs body }
    """
  with_file(source, () => {
    expect run_command("in --mend ink")
      == CommandResult { exit_code: 2, stderr: "readable: in: line 2: {division_advice}\n" }
  })
}

test "other comments with digits are allowed, in and around formulas" with scenarios {
  source = """
    {brightness}  // BT.601, not // 709
    // 1000 is the sum of the weights.
    formula contrast(text: color, background: color) =
      // 0 to 255
      abs(brightness(text) - brightness(background)) / 1000  //
    threshold body = 125  // 125 of 255
    formula half(v) = v / 2  color ink = #FEFEFE  // 1 short of white
    theme light
    component screen \{ root  background = #FFF  text rate = ink needs body }
    """
  stdout = """
    theme light
      FAIL   screen / rate (line 9): lowest 1.00, needs 125 (body), readable on 0 of 1 background
             text: ink -> #FEFEFE
             #FEFEFE on #FFFFFF fails at 1.00
               nesting: screen
               #FFFFFF at screen: #FFFFFF

    Checked 1 pair: 0 readable, 1 failing, 0 errors.

    """
  with_file(source, () => {
    expect run_command("in") == CommandResult { exit_code: 1, stdout }
  })
}

const screen_with_no_text = """
  {green_difference}
  theme light
  component screen \{ root  background = #FFF }
  """

test "an undeclared parent is reported where it's written" with scenarios {
  source = """
    {screen_with_no_text}
    component card \{
      background = #EEE
      text terms = #000 needs body
      inside screen,
        scren
    }
    """
  expect_refused(source, "line 9: `card` is inside `scren`, which isn't declared")
}

test "an undeclared state is reported where it's written, within a state too" with scenarios {
  source = """
    {screen_with_no_text}
    component card \{
      inside screen
      text terms = #000 needs body
      state late \{
        background = #EEE
        inside screen:lat
      }
    }
    """
  expect_refused(source, "line 10: `card:late` is inside `screen:lat`, which isn't declared")
}

test "a state that only sits inside itself is refused" with scenarios {
  source = """
    {green_difference}
    color ink = #000
    theme light
    component screen \{ root  background = #FFF  text terms = ink needs body }
    component card \{
      inside screen
      state late \{ inside card:late }
    }
    """
  expect_refused(source, "line 8: `card:late` isn't a `root`, and no `inside` leads from it to one")
}

test "it exits with 2 if a theme misspells an override" with scenarios {
  (theme, start) = each(
    (`theme outdoor { threshold bdy = 160 }`, "line 6: threshold `bdy` in theme `outdoor`"),
    (
      "theme dark \{\n  color ink = #777\n  color papr = #222\n  threshold bdy = 130\n}",
      "line 8: color `papr` in theme `dark`",
    ),
    (
      `theme outdoor extends light { color body = #000 }`,
      "line 6: color `body` in theme `outdoor`",
    ),
  )

  expect_refused(
    "{gray_on_white}\ntheme light\n{theme}\n{terms_screen}\n",
    "{start} overrides no common one, and nothing uses it",
  )
}

test "a theme may declare what is used, and override a spare that's common" with scenarios {
  source = """
    {green_formula}
    theme light \{
      threshold body = 125
      color paper = #FFF
      color sun = #EEE
    }
    theme outdoor extends light \{
      threshold body = 160
      color paper = sun
      color spare = #111
      threshold large = 90
    }
    color spare = #000
    threshold large = 80
    component screen \{ root  background = paper  text terms = #444 needs body }
    """
  stdout = """
    theme light
      ok     screen / terms (line 15): lowest 187.00, needs 125 (body), readable on 1 of 1 background

    theme outdoor
      ok     screen / terms (line 15): lowest 170.00, needs 160 (body), readable on 1 of 1 background

    Checked 2 pairs: 2 readable, 0 failing, 0 errors.

    """
  with_file(source, () => { expect run_command("in") == CommandResult { stdout } })
}
