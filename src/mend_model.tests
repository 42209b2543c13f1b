// Compares `--mend` with a slow, plain model, on generated designs. The model pastes each candidate
// into the file's text and reads the report. It calls none of the code that mends.
import ./design
import ./helpers { advice_for, report_of }
import ./mend
import ./samples { hex }
import ./scope { Scope }

// `sun` isn't common, so a file that has it has to use it.
type Name = ink | tint | paper | hint | g1 | g2 | g3 | sun

table Theme | heading: Str        | minimum: Int {
  light     | "light"             | 80
  dim       | "dim extends light" | 40
  outdoor   | "outdoor"           | 120
  night     | "night extends dim" | 80
}

table Literal | red: Int | green: Int | alpha: Int {
  gray        | 150      | 150        | 255
  black       | 16       | 16         | 255
  white       | 255      | 250        | 255
  rust        | 200      | 90         | 255
  mist        | 90       | 200        | 204
}

table Percent | value: Int {
  full        | 100
  most        | 70
  faint       | 10
}

type Source = literal(Literal) | alias(Name)

// With `is_through_sun`, the theme gives this source to `sun`, and the color is an alias of that.
data Override { theme: Theme, name: Name, source: Source, percent: Percent, is_through_sun: Bool }

// The channels are red, green, blue and alpha.
type Base = channels(List<Int>) | name(Name)
data Definition { base: Base, percent: Int = 100 }

// A color is in a theme's block, or with none, is common.
data Sheet { colors: Map<(Theme?, Name), Definition> }

data Verdict { theme: Text, text: Text, is_ok: Bool, lowest: Text }

fn Definition.written(self) -> Text {
  base: Text = match @base {
    :channels(channels) => hex(channels[..if channels[3] == 255 { 3 } else { 4 }])
    :name(color) => color.name
  }

  if @percent == 100 { base } else { "{base} at {@percent}%" }
}

fn Sheet.block(self, owner: Theme?) -> Text {
  var text = ""
  for (theme, color), definition in @colors {
    if theme == owner { text.add("color {color.name} = {definition.written()}\n") }
  }

  text
}

// The formula has no value on a background whose green is 232, which only an override can give.
fn Sheet.source(self) -> Text {
  var text = """
    formula contrast(t: color, b: color) = abs(t.green - b.green) + 0 / (b.green - 232)
    component page \{ root  background = paper  text title = ink needs body }
    component card \{ inside page  background = tint  state on \{ background = tint at 50% } }
    component row \{ inside card  text fee = ink at 80% needs body  text tip = hint needs body }
    {@block(none)}
    """
  for theme in Theme.all {
    text.add("theme {theme.heading} \{ threshold body = {theme.minimum}\n{@block(theme)}}\n")
  }

  text
}

fn Sheet.pasted(self, theme: Theme?, color: Name, definition: Definition?) -> Sheet {
  var sheet = self
  if definition is some(new) { sheet.colors[(theme, color)] = new }
  sheet
}

// Reads the report on some themes. It's none if the file is refused, or one of them has an error.
fn Sheet.verdicts(self, themes: [Theme]) -> List<Verdict>? {
  var parsed = design.parse(@source()) catch _ { return none }
  parsed.themes.retain((name, _) => themes.any(theme => theme.name == name))
  printed = report_of(parsed)
  if printed.tally.errors > 0 { return none }

  var verdicts = List<Verdict>(), theme = ""
  for line in printed.text.lines() {
    match line.words().list() {
      ["theme", name] => theme = name
      [mark, variant, "/", name, _, _, "lowest", lowest, ..] => verdicts.push(Verdict {
        theme,
        text: "{variant} / {name}",
        is_ok: mark == "ok",
        lowest: lowest.trim_suffix(","),
      })
      else => {}
    }
  }

  verdicts
}

fn Sheet.sound_verdicts(self, themes: [Theme]) -> List<Verdict> {
  @verdicts(themes) else panic("the design has no error")
}

fn Sheet.definition(self, theme: Theme?, color: Name) -> Definition? {
  if @colors.get((theme, color)) is some(own) { return own }
  match try theme {
    :night => @definition(Theme.dim, color)
    :dim => @definition(Theme.light, color)
    :light | :outdoor => @definition(none, color)
  }
}

fn nearest(numerator: Int, denominator: Int) -> Int {
  (F64(numerator) / F64(denominator)).round().to_int() else panic("it's small")
}

fn Sheet.resolve(self, theme: Theme, base: Base) -> List<Int> {
  match base {
    :channels(channels) => channels
    :name(color) => {
      definition = @definition(theme, color) else panic("the theme is sound")
      channels = @resolve(theme, definition.base)
      channels[..3] + [nearest(channels[3] * definition.percent, 100)]
    }
  }
}

fn Sheet.candidates(self, theme: Theme, former: Definition) -> List<Definition?> {
  var found: List<Definition?> = [none, former]
  for distance in 0..=100 {
    for percent in [former.percent + distance, former.percent - distance] {
      if former.percent < 100 and 1 <= percent <= 100 {
        found.push(Definition { ..former, percent })
      }
    }
  }

  siblings: List<Name> = match former.base {
    :name(:g1) => [:g2, :g3]
    :name(:g2) => [:g1, :g3]
    :name(:g3) => [:g2, :g1]
    else => []
  }

  for color in siblings { found.push(Definition { ..former, base: :name(color) }) }
  source = @resolve(theme, former.base)
  for n in 1..=100 {
    alpha = nearest(255 * n, 100)
    for top in [0, 255] {
      shade = source[..3].map(channel => nearest(top * alpha + channel * (255 - alpha), 255))
      found.push(Definition { ..former, base: :channels(shade + [source[3]]) })
    }
  }

  found
}

fn count_failing(verdicts: [Verdict]) -> Int { verdicts.count(verdict => not verdict.is_ok) }

fn does_harm(before: [Verdict], after: [Verdict]) -> Bool {
  for at, verdict in before {
    if verdict.is_ok and not after[at].is_ok { return true }
  }

  false
}

fn Verdict.printed_value(self) -> F64 { @lowest.to_float() else panic("it's a number") }

fn worse_lines(before: [Verdict], after: [Verdict]) -> Text {
  var lines = ""
  for at, verdict in after {
    if verdict.is_ok or verdict.printed_value() >= before[at].printed_value() { continue }
    values = "{before[at].lowest} -> {verdict.lowest}"
    lines.add("worse in {verdict.theme}: {verdict.text}: lowest {values}\n")
  }

  lines
}

// Pastes the best candidate, and returns its lines. `start` is the sheet as the color's turn began.
fn Sheet.mend(edit self, start: Sheet, theme: Theme, color: Name) -> Text {
  former = start.definition(theme, color) else return ""
  before = start.verdicts([theme]) else panic("a turn starts with no error")
  candidates = start.candidates(theme, former)
  var allowed = List<(Int, List<Verdict>)>()
  for n, candidate in candidates {
    verdicts = @pasted(theme, color, candidate).verdicts([theme]) else continue
    if does_harm(before, verdicts) { continue }
    allowed.push((n, verdicts))
    if count_failing(verdicts) == 0 { break }
  }

  (best, after) = allowed.min_by(((n, verdicts)) => (count_failing(verdicts), n))
    else panic("the old definition is allowed")
  chosen = candidates[best] else return ""
  self = @pasted(theme, color, chosen)
  remark = if best == 1 { "  // as before" } else { "" }
  var lines = "theme {theme.name}: color {color.name} = {chosen.written()}{remark}\n"
  for at, verdict in before {
    if verdict.is_ok or not after[at].is_ok { continue }
    lines.add("  mends {verdict.text}: lowest {verdict.lowest} -> {after[at].lowest}\n")
  }

  lines
}

fn Sheet.harms(self, earlier: Sheet, theme: Theme) -> Bool {
  after = @verdicts([theme]) else return true
  does_harm(earlier.sound_verdicts([theme]), after)
}

// If the changes harm a theme that wasn't mended, this shields it from all of them, and then lets
// in each that does no harm. It returns the line of each shield that's left.
fn Sheet.shield(edit self, written: Sheet, theme: Theme, colors: [Name]) -> Map<Name, Text> {
  var lines = Map<Name, Text>()
  if not @harms(written, theme) { return lines }
  changed = colors.filter(color => @definition(theme, color) != written.definition(theme, color))
  for color in changed {
    self = @pasted(theme, color, written.definition(theme, color))
  }

  for color in changed {
    var open = self
    former = open.colors.swap_remove((theme, color)) else panic("it was just pasted")
    if open.harms(self, theme) {
      lines[color] = "theme {theme.name}: color {color.name} = {former.written()}  // as before\n"
    } else {
      self = open
    }
  }

  lines
}

fn base_of(source: Source) -> Base {
  match source {
    :literal(literal) => :channels([literal.red, literal.green, 40, literal.alpha])
    :alias(color) => :name(color)
  }
}

// An override that would give the design an error is left out, since nothing is mended then.
fn sheet_of(scale: [Literal; 3], overrides: [Override]) -> Sheet {
  var sheet = Sheet { colors: Map() }
  for n, color in [Name.g1, :g2, :g3] {
    sheet = sheet.pasted(none, color, Definition { base: base_of(:literal(scale[n])) })
  }

  sheet = sheet
    .pasted(none, :paper, Definition { base: base_of(:literal(:white)) })
    .pasted(none, :hint, Definition { base: base_of(:literal(:rust)) })
    .pasted(none, :ink, Definition { base: :name(:g2) })
    .pasted(none, :tint, Definition { base: :name(:ink), percent: 20 })
  for each in overrides {
    var next = sheet, base = base_of(each.source)
    if each.is_through_sun {
      next = next.pasted(each.theme, :sun, Definition { base })
      base = :name(:sun)
    }

    next = next.pasted(each.theme, each.name, Definition { base, percent: each.percent.value })
    if next.verdicts(Theme.all) is not none { sheet = next }
  }

  sheet
}

fn expect_model_agrees(written: Sheet, only: Theme?, colors: [Name]) {
  scope: Scope = if only is some(theme) { :only(theme.name) } else { :every_theme }
  names = colors.map(color => color.name).join(",")
  mended: List<Theme> = if only is some(theme) { [theme] } else { copy Theme.all }
  if colors.has(:sun) and mended.all(theme => written.definition(theme, :sun) is none) {
    expect advice_for(written.source(), names, scope) fails mend.UnknownColor { name: "sun" }
    return
  }

  var sheet = written, lines = Map.of(colors, color => (color, Text()))
  for color in colors {
    start = sheet
    for theme in mended { lines[color].add(sheet.mend(start, theme, color)) }
  }

  for theme in Theme.all.filter(each => not mended.has(each)) {
    for color, line in sheet.shield(written, theme, colors) { lines[color].add(line) }
  }

  // No theme is harmed, whether or not it's one that was mended.
  all_before = written.sound_verdicts(Theme.all)
  all_after = sheet.sound_verdicts(Theme.all)
  expect not does_harm(all_before, all_after)

  var expected = lines.values().join("")
  changes = expected.count(": color ")
  before = written.sound_verdicts(mended)
  after = sheet.sound_verdicts(mended)
  for verdict in after.filter(each => not each.is_ok) {
    expected.add("still fails in {verdict.theme}: {verdict.text}: lowest {verdict.lowest}\n")
  }

  expected.add(worse_lines(all_before, all_after))
  expected.add("Changes: {changes}. ")
  expected.add("Failing texts: {count_failing(before)} before, {count_failing(after)} after.\n")
  expect advice_for(written.source(), names, scope) == expected
}

test "--mend matches the model, and pasting its changes does no harm" (
  scale: [Literal; 3],
  overrides: [Override; 8],
  first: Name,
  second: Name,
) {
  set_time_limit(120s)
  expect_model_agrees(sheet_of(scale, overrides), none, Set.of([first, second]).keys())
}

test "--mend matches the model for one theme, and pasting its changes harms no other" (
  scale: [Literal; 3],
  overrides: [Override; 8],
  only: Theme,
  first: Name,
  second: Name,
) {
  set_time_limit(120s)
  expect_model_agrees(sheet_of(scale, overrides), only, Set.of([first, second]).keys())
}
