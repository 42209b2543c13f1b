// Compares whole reports with a slow, plain model of the spec, on generated designs. The model
// calls none of the program's code.
import ./design
import ./report
import ./samples { Color, Inside, Sample, Tokens, Words, hex }

data Piece { name: Text, ink: Color, threshold: Int }

// A box in one state, with all that the state inherits.
data Part { name: Text, is_root: Bool, parents: List<Text>, fill: Color?, texts: List<Piece> }

// One theme of a sample.
data World { parts: List<Part>, names: [Color?; 3], minimums: [u8?; 2] }

// The end of a nesting. `at` is a position in `parts`.
data Place { at: Int, background: List<Int> }

fn names_of(parent: Inside) -> List<Text> {
  match parent.when {
    :either => ["box{parent.box}", "box{parent.box}:on"]
    :plain => ["box{parent.box}"]
    :on => ["box{parent.box}:on"]
  }
}

fn Part.changed_by(self, block: samples.Block, name: Str) -> Part {
  var changed = Part { ..self, name }
  if block.has_own_place() {
    changed.is_root = block.is_root
    changed.parents = block.parents().flat_map(names_of)
  }

  if block.fill is some(color) { changed.fill = color }
  for n, each in block.texts {
    words = each else continue
    piece = Piece { name: "w{n}", ink: words.ink, threshold: words.threshold }
    match changed.texts.find_where(kept => kept.name == piece.name) {
      some(at) => changed.texts[at] = piece
      none => changed.texts.push(piece)
    }
  }

  changed
}

fn parts_of(sample: Sample) -> List<Part> {
  blank = Part { name: "", is_root: false, parents: [], fill: none, texts: [] }
  var parts = List<Part>()
  for n, box in sample.boxes {
    plain = blank.changed_by(box.plain, "box{n}")
    parts += [plain, plain.changed_by(box.on, "box{n}:on")]
  }

  parts
}

// Whether there is some text, and a root leads to every part.
fn can_be_checked(parts: [Part]) -> Bool {
  var reached = List<Text>()
  for _ in parts {
    reached = parts
      .filter(each => each.is_root or each.parents.any(parent => reached.has(parent)))
      .map(each => each.name)
  }

  reached.size == parts.size and parts.any(each => not each.texts.is_empty())
}

fn World.changed_by(self, tokens: Tokens) -> World {
  var changed = self
  for n, each in tokens.colors {
    if each is some(color) { changed.names[n] = color }
  }

  for n, each in tokens.minimums {
    if each is some(minimum) { changed.minimums[n] = minimum }
  }

  changed
}

fn worlds_of(sample: Sample) -> List<World> {
  blank = World { parts: parts_of(sample), names: [none; 3], minimums: [none; 2] }
  light = blank.changed_by(sample.common)
  dark = light.changed_by(sample.dark)
  [light, dark, dark.changed_by(sample.outdoor)]
}

// Returns red, green, blue and alpha. With three names, a fourth alias must be going in a circle.
fn World.resolve(self, color: Color, hops: Int = 0) -> List<Int>? {
  base = match color.value {
    :literal(literal) => literal.channels()
    :alias(_) if hops == 3 => return none
    :alias(name) => try @resolve(try @names[name], hops + 1)
  }

  base[..3] + [nearest(base[3] * color.percent.value, 100)]
}

fn nearest(numerator: Int, denominator: Int) -> Int {
  (F64(numerator) / F64(denominator)).round().to_int() else panic("it's small")
}

fn World.is_opaque(self, fill: Color?) -> Bool {
  fill is some(color) and @resolve(color) is some([_, _, _, 255])
}

fn World.paint(self, color: Color?, behind: [Int]) -> List<Int> {
  top = @resolve(color else return copy behind) else panic("the theme is sound")
  List.filled_by(3, c => nearest(top[c] * top[3] + behind[c] * (255 - top[3]), 255))
}

// Returns each place that's directly inside another, or with none, the roots.
fn World.inside(self, outer: Place?) -> List<Place> {
  var places = List<Place>()
  for at, inner in @parts {
    behind: List<Int> = match outer {
      none if inner.is_root => [0, 0, 0]
      some(place) if inner.parents.has(@parts[place.at].name) => place.background
      else => continue
    }

    places.push(Place { at, background: @paint(inner.fill, behind) })
  }

  places
}

fn World.pair_at(self, place: Place, piece: Piece) -> Text {
  behind = place.background
  text = @paint(piece.ink, behind)
  contrast = (text[0] + text[1] - behind[0] - behind[1]).abs()
  minimum = @minimums[piece.threshold] else panic("the theme is sound")
  outcome = if contrast >= minimum { "is readable" } else { "fails" }
  "{hex(text)} on {hex(behind)} {outcome} at {contrast}.00"
}

fn World.pairs_at(self, place: Place) -> List<Text> {
  inner = @parts[place.at]
  inner.texts.map(piece => "{inner.name} / {piece.name} {@pair_at(place, piece)}")
}

fn World.pairs(self) -> List<Text> {
  var places = Set<Place>(), waiting = @inside(none)
  while waiting.pop() is some(place) {
    if places.add(place) { waiting.append(@inside(place)) }
  }

  places.keys().flat_map(place => @pairs_at(place)).sorted()
}

// Follows a reported nesting, each step of which has to be one that was declared.
fn World.follow(self, nesting: Str) -> Place? {
  var place: Place? = none
  for name in nesting.split_text(" > ") {
    place = try @inside(place).first_where(inner => @parts[inner.at].name == name)
  }

  place
}

fn World.is_sound(self) -> Bool {
  texts = @parts.flat_map(each => each.texts)
  colors = @names.filter_map(each => each)
    + @parts.filter_map(each => each.fill)
    + texts.map(piece => piece.ink)
  colors.all(color => @resolve(color) is not none)
    and texts.all(piece => @minimums[piece.threshold] is not none)
    and @parts.all(each => not each.is_root or @is_opaque(each.fill))
}

fn World.expect_matches(self, section: Str) {
  expect section.contains("ERROR") == not @is_sound()
  var pairs = List<Text>(), title = ""
  for line in section.lines().map(line => line.trim()) {
    if line.contains(" / w") { title = line[7..].cut('(').0 }
    if line.starts_with("#") and line.contains(" on #") { pairs.push("{title}{line}") }
    if line.strip_prefix("nesting: ") is some(nesting) {
      expect @follow(nesting) is some(place) and @pairs_at(place).has(pairs[pairs.size - 1])
    }
  }

  expect pairs.sorted() == if @is_sound() { @pairs() } else { List<Text>() }
}

fn expect_model_agrees(sample: Sample) {
  if not can_be_checked(parts_of(sample)) {
    expect design.parse(sample.source()) fails _
    return
  }

  var written = List<u8>()
  _ = report.write(design.parse(sample.source()), :all, piece => written.extend(piece))
  sections = (written.utf8() else panic("a report is text")).split_text("\n\n").list()
  for n, world in worlds_of(sample) { world.expect_matches(sections[n]) }
}

test "reports match the model, on designs that may have parts with no root" (sample: Sample) {
  set_time_limit(120s)
  expect_model_agrees(sample)
}

test "reports match the model, on designs whose aliases are often broken" (
  sample: Sample,
  words: Words,
) {
  set_time_limit(120s)
  expect_model_agrees(sample.connected(words))
}

test "reports match the model, on designs whose light theme is sound" (
  sample: Sample,
  words: Words,
  first: u8,
  second: u8,
) {
  set_time_limit(120s)
  expect_model_agrees(sample.connected(words).sound_in_light(first, second))
}
