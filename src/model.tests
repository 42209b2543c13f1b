// Compares whole reports with a slow, plain model of the spec, on generated designs. The model
// calls none of the program's code.
import ./design
import ./helpers { Report, mistake_in, report_of }
import ./report { Show, Tally }
import ./samples { Color, Inside, Sample, Tokens, Words, hex }

// A color, with the line and the theme's block that it was written in.
data Written { color: Color, line: Int, theme: Text? = none }

data Piece { name: Text, ink: Written, threshold: Int }

// A box in one state, with all that the state inherits.
data Part {
  name: Text = "",
  line: Int = 0,
  is_root: Bool = false,
  parents: List<Text> = [],
  fill: Written? = none,
  texts: List<Piece> = [],
}

// One theme of a sample.
data World { theme: Text, parts: List<Part>, names: List<Written?>, minimums: [u8?; 2], gap: u8? }

// One step of a nesting. `at` is a position in `parts`.
data Place { at: Int, background: List<Int> }
data Nesting { places: List<Place>, end: Place }

// Returns the number of the first line after `after` that starts in this way.
fn line_of(lines: [Str], after: Int, start: Str) -> Int {
  after + 1 + (lines[after..].find_where(line => line.starts_with(start)) else panic("it's there"))
}

fn names_of(parent: Inside) -> List<Text> {
  match parent.when {
    :either => ["box{parent.box}", "box{parent.box}:on"]
    :plain => ["box{parent.box}"]
    :on => ["box{parent.box}:on"]
  }
}

fn Part.changed_by(self, block: samples.Block, name: Str, line: Int, lines: [Str]) -> Part {
  var changed = Part { ..self, name, line }
  if block.has_own_place() {
    changed.is_root = block.is_root
    changed.parents = block.parents().flat_map(names_of)
  }

  if block.fill is some(color) {
    changed.fill = Written { color, line: line_of(lines, line, "background") }
  }

  for n, each in block.texts {
    words = each else continue
    ink = Written { color: words.ink, line: line_of(lines, line, "text w{n}") }
    piece = Piece { name: "w{n}", ink, threshold: words.threshold }
    match changed.texts.find_where(kept => kept.name == piece.name) {
      some(at) => changed.texts[at] = piece
      none => changed.texts.push(piece)
    }
  }

  changed
}

fn parts_of(sample: Sample, lines: [Str]) -> List<Part> {
  var parts = List<Part>()
  for n, box in sample.boxes {
    line = line_of(lines, 0, "component box{n}")
    plain = Part {}.changed_by(box.plain, "box{n}", line, lines)
    parts += [plain, plain.changed_by(box.on, "box{n}:on", line_of(lines, line, "state"), lines)]
  }

  parts
}

// Whether there is some text, and a root leads to every part.
fn can_be_checked(parts: [Part]) -> Bool {
  var reached = List<Text>()
  for _ in parts {
    reached = parts
      .filter(each => each.is_root or each.parents.any(parent => reached.has(parent)))
      .map(each => each.name)
  }

  reached.size == parts.size and parts.any(each => not each.texts.is_empty())
}

// Returns the first of a theme's declarations that isn't common and that nothing uses.
fn first_stray(sample: Sample, lines: [Str]) -> Text? {
  blocks = sample.boxes.flat_map(box => [box.plain, box.on])
  texts = blocks.flat_map(block => block.texts.filter_map(each => each))
  colors = [sample.common, sample.dark, sample.outdoor].flat_map(tokens => tokens.colors)
  named = (colors + blocks.map(block => block.fill)).filter_map(each => each)
    + texts.map(words => words.ink)

  for (theme, tokens) in [("dark", sample.dark), ("outdoor", sample.outdoor)] {
    start = line_of(lines, 0, "theme {theme}")
    for n, each in tokens.colors {
      if each is none or sample.common.colors[n] is not none { continue }
      if named.any(color => color.value is :alias(name) and name == n) { continue }
      return "line {line_of(lines, start, "color c{n}")}: color `c{n}` in theme `{theme}`"
    }

    for n, each in tokens.minimums {
      if each is none or sample.common.minimums[n] is not none { continue }
      if texts.any(words => words.threshold == n) { continue }
      return "line {line_of(lines, start, "threshold t{n}")}: threshold `t{n}` in theme `{theme}`"
    }
  }

  none
}

fn World.changed_by(self, tokens: Tokens, theme: Str?, lines: [Str]) -> World {
  var changed = World { ..self, theme: theme else "light" }
  start = if theme is some(name) { line_of(lines, 0, "theme {name}") } else { 0 }
  for n, each in tokens.colors {
    color = each else continue
    changed.names[n] = Written { color, line: line_of(lines, start, "color c{n}"), theme }
  }

  for n, each in tokens.minimums {
    if each is some(minimum) { changed.minimums[n] = minimum }
  }

  changed
}

fn worlds_of(sample: Sample, lines: [Str]) -> List<World> {
  parts = parts_of(sample, lines)
  blank = World {
    theme: "",
    parts,
    names: [none, none, none],
    minimums: [none; 2],
    gap: sample.gap,
  }

  light = blank.changed_by(sample.common, none, lines)
  dark = light.changed_by(sample.dark, "dark", lines)
  [light, dark, dark.changed_by(sample.outdoor, "outdoor", lines)]
}

// Returns red, green, blue and alpha. With three names, a fourth alias must be going in a circle.
fn World.resolve(self, written: Written, hops: Int = 0) -> List<Int>? {
  base = match written.color.value {
    :literal(literal) => literal.channels()
    :alias(_) if hops == 3 => return none
    :alias(name) => try @resolve(try @names[name], hops + 1)
  }

  base[..3] + [nearest(base[3] * written.color.percent.value, 100)]
}

fn World.link(self, written: Written) -> Text {
  base = match written.color.value {
    :literal(literal) => hex(literal.channels()[..if literal.alpha is :opaque { 3 } else { 4 }])
    :alias(n) => if @names[n]?.theme is some(theme) { "c{n} ({theme})" } else { "c{n}" }
  }

  if written.color.percent is :full { base } else { "{base} at {written.color.percent.value}%" }
}

fn World.target(self, written: Written) -> Written? {
  :alias(name) = written.color.value else return none
  @names[name]
}

fn World.chain(self, written: Written) -> Text {
  target = @target(written) else return @link(written)
  "{@link(written)} -> {@chain(target)}"
}

fn nearest(numerator: Int, denominator: Int) -> Int {
  (F64(numerator) / F64(denominator)).round().to_int() else panic("it's small")
}

fn World.is_opaque(self, fill: Written?) -> Bool {
  fill is some(color) and @resolve(color) is some([_, _, _, 255])
}

fn World.paint(self, color: Written?, behind: [Int]) -> List<Int> {
  top = @resolve(color else return copy behind) else panic("the theme is sound")
  List.filled_by(3, c => nearest(top[c] * top[3] + behind[c] * (255 - top[3]), 255))
}

// Returns each place that's directly inside another, or with none, the roots.
fn World.inside(self, outer: Place?) -> List<Place> {
  var places = List<Place>()
  for at, inner in @parts {
    behind: List<Int> = match outer {
      none if inner.is_root => [0, 0, 0]
      some(place) if inner.parents.has(@parts[place.at].name) => place.background
      else => continue
    }

    places.push(Place { at, background: @paint(inner.fill, behind) })
  }

  places
}

// Returns every place, with the number of parts in its shortest nestings.
fn World.depths(self) -> Map<Place, Int> {
  var depths = Map<Place, Int>(), level = @inside(none), depth = 1
  while not level.is_empty() {
    fresh = Set.of(level.filter(place => not depths.has(place))).keys()
    for place in fresh { depths[place] = depth }
    level = fresh.flat_map(place => @inside(place))
    depth += 1
  }

  depths
}

// Follows a reported nesting, each step of which has to be one that was declared.
fn World.follow(self, names: Str) -> Nesting? {
  var places = List<Place>()
  for name in names.split_text(" > ") {
    places.push(try @inside(places.last()).first_where(inner => @parts[inner.at].name == name))
  }

  Nesting { end: try places.last(), places }
}

fn World.is_in_gap(self, place: Place) -> Bool {
  @gap is some(green) and place.background[1] == green
}

// The program may choose any of the shortest nestings for a background. So this reads those that it
// chose for a text, and expects just one for each background, the shortest first. A text that
// can't be judged just has one that shows why.
fn World.nestings_in(
  self,
  section: Str,
  at: Int,
  piece: Piece,
  depths: Map<Place, Int>,
) -> List<Nesting> {
  var nestings = List<Nesting>(), is_below = false
  for line in section.lines() {
    if line.contains(" / ") { is_below = line.contains(@title(at, piece)) }
    if is_below and line.trim().strip_prefix("nesting: ") is some(names) {
      nestings.push(@follow(names) else panic("a nesting that's shown was declared"))
    }
  }

  ends = nestings.map(each => each.end)
  possible = depths.keys().filter(place => place.at == at)
  if possible.any(place => @is_in_gap(place)) {
    expect ends is [end] and end.at == at and @is_in_gap(end)
  } else {
    expect ends.size == possible.size and Set.of(ends) == Set.of(possible)
  }

  expect nestings.all(each => each.places.size == depths[each.end])
  expect nestings.map(each => each.places.size).is_sorted()
  nestings
}

// Tells the circle that a named color is on, from the first override on it, or else its first line.
fn World.circle_from(self, first: Written) -> Text? {
  var circle: List<Written> = [first]
  while try @target(circle[circle.size - 1]) != first {
    if circle.size == 3 { return none }
    circle.push(try @target(circle[circle.size - 1]))
  }

  overrides = circle.filter(each => each.theme is not none)
  starts = if overrides.is_empty() { circle } else { overrides }
  if starts.map(each => each.line).min() != first.line { return none }

  last = @link(circle[circle.size - 1])
  links = [last] + circle[..circle.size - 1].map(each => @link(each))
  "{links.join(" -> ")} -> {last.replace(" (dark)", "").replace(" (outdoor)", "")}"
}

// Returns each mistake once, with its line.
fn World.mistakes(self) -> List<(Int, Text)> {
  named = @names.filter_map(each => each)
  texts = @parts.flat_map(each => each.texts)
  var found = Set<(Int, Text)>()
  for written in named + @parts.filter_map(each => each.fill) + texts.map(piece => piece.ink) {
    if written.color.value is :alias(n) and @names[n] is none {
      found.add((written.line, "missing alias: there is no color `c{n}`"))
    }
  }

  for written in named {
    circle = @circle_from(written) else continue
    found.add((written.line, "circular alias: {circle}"))
  }

  for piece in texts.filter(each => @minimums[each.threshold] is none) {
    found.add((piece.ink.line, "there is no threshold `t{piece.threshold}`"))
  }

  if found.is_empty() { @see_through_roots() } else { found.keys().sorted() }
}

fn World.see_through_roots(self) -> List<(Int, Text)> {
  @parts.filter(each => each.is_root and not @is_opaque(each.fill)).map(root => {
    fill = root.fill.map(written => @chain(written)) else "none"
    (root.line, "root `{root.name}` needs an opaque background, but has {fill}")
  })
}

fn World.title(self, at: Int, piece: Piece) -> Text {
  "{@parts[at].name} / {piece.name} (line {piece.ink.line})"
}

fn World.contrast(self, piece: Piece, nesting: Nesting) -> Int {
  behind = nesting.end.background
  text = @paint(piece.ink, behind)
  (text[0] + text[1] - behind[0] - behind[1]).abs()
}

fn World.pair_lines(self, piece: Piece, nesting: Nesting, outcome: Str) -> Text {
  var layers = ""
  for place in nesting.places {
    fill = @parts[place.at].fill else continue
    if @is_opaque(fill) { layers.clear() }
    layers.add("           {hex(place.background)} at {@parts[place.at].name}: {@chain(fill)}\n")
  }

  behind = nesting.end.background
  names = nesting.places.map(place => @parts[place.at].name)
  "         {hex(@paint(piece.ink, behind))} on {hex(behind)} {outcome}\n"
    + "           nesting: {names.join(" > ")}\n{layers}"
}

fn World.text_lines(
  self,
  piece: Piece,
  nestings: [Nesting],
  show: Show,
  edit tally: Tally,
) -> Text {
  title = @title(nestings[0].end.at, piece)
  chain = "         text: {@chain(piece.ink)}\n"
  if @is_in_gap(nestings[0].end) {
    tally.errors += 1
    return "  ERROR  {title}: a step of formula `contrast` has no finite value\n{chain}"
      + @pair_lines(piece, nestings[0], "has no contrast")
  }

  minimum = @minimums[piece.threshold] else panic("the theme is sound")
  failing = nestings.filter(each => @contrast(piece, each) < minimum)
  worst = nestings.sorted_by(each => @contrast(piece, each))[0]
  readable = nestings.size - failing.size
  tally.readable += readable
  tally.failing += failing.size

  listed = match show {
    :all => copy nestings
    :failing => failing
    :few => failing.filter(each => failing.first_items(5).has(each) or each == worst)
  }

  var lines = "  {if failing.is_empty() { "ok  " } else { "FAIL" }}   {title}: "
    + "lowest {@contrast(piece, worst)}.00, needs {minimum} (t{piece.threshold}), readable on "
    + "{readable.with_commas()} of {nestings.size.with_noun("background", "backgrounds")}\n"
  if not listed.is_empty() { lines.add(chain) }
  for each in listed {
    contrast = @contrast(piece, each)
    outcome = if contrast < minimum { "fails" } else { "is readable" }
    lines.add(@pair_lines(piece, each, "{outcome} at {contrast}.00"))
  }

  more = failing.size - listed.size
  if more > 0 {
    lines.add("         and {more.with_commas()} more, which --show failing lists\n")
  }

  lines
}

// `section` is the program's own, with every pair listed. Only its nestings are read.
fn World.theme_lines(self, section: Str, show: Show, edit tally: Tally) -> Text {
  errors = @mistakes().map(((line, message)) => "  ERROR  line {line}: {message}")
  if not errors.is_empty() {
    tally.errors += errors.size
    return "{errors.join("\n")}\n         No text was checked in this theme.\n"
  }

  depths = @depths()
  var lines = ""
  for at, each in @parts {
    for piece in each.texts {
      lines.add(@text_lines(piece, @nestings_in(section, at, piece, depths), show, edit tally))
    }
  }

  lines
}

fn totals_line(tally: Tally) -> Text {
  "Checked {(tally.readable + tally.failing).with_noun("pair", "pairs")}: "
    + "{tally.readable.with_commas()} readable, {tally.failing.with_commas()} failing, "
    + "{tally.errors.with_noun("error", "errors")}.\n"
}

fn expect_model_agrees(sample: Sample) {
  source = sample.source()
  worlds = worlds_of(sample, source.lines())
  if not can_be_checked(worlds[0].parts) {
    expect design.parse(source) fails _
    return
  }

  if first_stray(sample, source.lines()) is some(stray) {
    expect mistake_in(source) == "{stray} overrides no common one, and nothing uses it"
    return
  }

  checked = design.parse(source)
  in_full = report_of(checked, :all).text
  sections = in_full.split_text("\n\n").list()
  for show in [Show.few, :failing, :all] {
    var expected = "", tally = Tally {}
    for n, world in worlds {
      // A theme's section is the same by itself, where the totals are just its own.
      var own = Tally {}
      section = "theme {world.theme}\n{world.theme_lines(sections[n], show, edit own)}\n"
      expect report_of(checked, show, :only(world.theme))
        == Report { text: section + totals_line(own), tally: own }

      expected.add(section)
      tally.readable += own.readable
      tally.failing += own.failing
      tally.errors += own.errors
    }

    expect report_of(checked, show) == Report { text: expected + totals_line(tally), tally }
  }
}

test "reports match the model, on designs that may have parts with no root" (sample: Sample) {
  set_time_limit(120s)
  expect_model_agrees(sample)
}

test "reports match the model, on designs whose aliases are often broken" (
  sample: Sample,
  words: Words,
) {
  set_time_limit(120s)
  expect_model_agrees(sample.connected(words))
}

test "reports match the model, on designs whose light theme is sound" (
  sample: Sample,
  words: Words,
  first: u8,
  second: u8,
) {
  set_time_limit(120s)
  expect_model_agrees(sample.connected(words).sound_in_light(first, second))
}
