import ./helpers { report_of }

// Contrast is the difference in red here, so that the numbers can be checked by hand.
const basics = """
  formula contrast(t: color, b: color) = abs(t.red - b.red)  threshold body = 100
  component page \{ root  background = paper }
  color paper = #FFF
  """

fn report_text(source: Str, show: Show = :few) -> Text {
  report_of(design.parse(source), show).text
}

test "a failing pair comes with its nesting, state and alias chains" {
  expect report_text("""
    {basics}
    color ink = #000  color shade = ink at 70%  color muted = ink at 80%
    theme light
    theme dark \{ color ink = #FFF  color paper = #222 }
    component card \{ inside page  state pressed \{ background = shade } }
    component terms \{ inside card  text fee = muted needs body }
    """)
    == """
      theme light
        FAIL   terms / fee (line 8): lowest 61.00, needs 100 (body), readable on 1 of 2 backgrounds
               text: muted -> ink at 80% -> #000000
               #0F0F0F on #4C4C4C fails at 61.00
                 nesting: page > card:pressed > terms
                 #FFFFFF at page: paper -> #FFFFFF
                 #4C4C4C at card:pressed: shade -> ink at 70% -> #000000

      theme dark
        FAIL   terms / fee (line 8): lowest 53.00, needs 100 (body), readable on 1 of 2 backgrounds
               text: muted -> ink (dark) at 80% -> #FFFFFF
               #F2F2F2 on #BDBDBD fails at 53.00
                 nesting: page > card:pressed > terms
                 #222222 at page: paper (dark) -> #222222
                 #BDBDBD at card:pressed: shade -> ink (dark) at 70% -> #FFFFFF

      Checked 4 pairs: 2 readable, 2 failing, 0 errors.

      """
}

test "a theme with an error doesn't stop the others from being checked" {
  expect report_text("""
    {basics}
    theme dark
    theme light \{ color ink = #000 }
    component terms \{ inside page  text fee = ink needs body }
    """)
    == """
      theme dark
        ERROR  line 6: missing alias: there is no color `ink`
               No text was checked in this theme.

      theme light
        ok     terms / fee (line 6): lowest 255.00, needs 100 (body), readable on 1 of 1 background

      Checked 1 pair: 1 readable, 0 failing, 1 error.

      """
}

test "a pair that the formula can't judge is an error, and only layers that show are listed" {
  expect report_text("""
    formula contrast(t: color, b: color) = t.red / b.red  threshold body = 1  theme light
    component page \{ root  background = #FFF }
    component bar \{ inside page  background = #000  text a = #FFF needs body }
    """)
    == """
      theme light
        ERROR  bar / a (line 3): a step of formula `contrast` has no finite value
               text: #FFFFFF
               #FFFFFF on #000000 has no contrast
                 nesting: page > bar
                 #000000 at bar: #000000

      Checked 0 pairs: 0 readable, 0 failing, 1 error.

      """
}

test "two states are only checked together if a third declares both" {
  card = """
    {basics} theme light
    component card \{ inside page  text fee = #000 needs body
      state overdue \{ background = #AAA }
      state disabled \{ text fee = #888 needs body }
    """
  both = `state both { background = #AAA  text fee = #888 needs body }`
  expect report_text("{card} }").ends_with("3 readable, 0 failing, 0 errors.\n")
  expect report_text("{card} {both} }").ends_with("3 readable, 1 failing, 0 errors.\n")
}

fn listed_backgrounds(show: Show) -> Text {
  veil = `theme a  component veil { inside page, veil  background = #00000080  text a = #000 needs body }`
  lines = report_text("{basics} {veil}", show).lines().map(line => line.trim())
  lines
    .filter(line => line.starts_with("#000000 on") or line.starts_with("and "))
    .map(line => if line.starts_with("#") { line[12..14] } else { line })
    .join(" ")
}

test "--show chooses the pairs that are listed" {
  expect listed_backgrounds(:few) == "3F 1F 0F 07 03 00 and 1 more, which --show failing lists"
  expect listed_backgrounds(:failing) == "3F 1F 0F 07 03 01 00"
  expect listed_backgrounds(:all) == "7F 3F 1F 0F 07 03 01 00"
}

test "a contrast is never shown as more than it is" {
  expect [4.499, 4.499999999999999, 4.5, 4.35, 0.001, -0.001, 21.0].map(n => rounded_down(n))
    == ["4.49", "4.49", "4.50", "4.35", "0.00", "-0.01", "21.00"]
}

test "a contrast is shown without its third decimal place" (thousandths: u32) {
  whole = Int(thousandths)
  expect rounded_down(F64(whole) / 1000.0) == "{whole / 1000}.{(whole / 10 % 100).zero_pad(2)}"
}
