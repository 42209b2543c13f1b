// Compares whole reports with a slow, plain model of the spec, on generated designs. The model
// calls none of the program's code.
import ./design
import ./report

// There are few names and values, so that aliases and nestings often meet.
type Three = Int where 0 <= it <= 2
type Value = alias(Three) | literal(u8, u8, Alpha)
data Color { value: Value, percent: Percent }

table Alpha | value: Int {
  opaque    | 255
  clear     | 0
  half      | 128
  most      | 200
}

table Percent | value: Int {
  full        | 100
  strong      | 90
  half        | 50
}

// A page is the root. Boxes 0 to 2 may each be inside it, or inside any box in the `on` state or in
// any state. So that each has a background, box 0 is always inside the page, and the rest inside
// the one before.
data Inside { box: Three, only_when_on: Bool }
data Box { also_inside: [Inside?; 2], fill: Color?, fill_when_on: Color?, ink: Color }

data Sample {
  common: [Color?; 3],
  dark: [Color?; 3],
  outdoor: [Color?; 3],
  page: u8,
  boxes: [Box; 3],
  minimum: u8,
}

fn hex(channels: [Int]) -> Text { "#" + channels.map(n => n.hex(2)).join("").upper_ascii() }

fn Color.source(self) -> Text {
  base = match @value {
    :alias(name) => "c{name}"
    :literal(red, green, alpha) => hex([Int(red), Int(green), 7, alpha.value])
  }

  "{base} at {@percent.value}%"
}

fn declare(colors: [Color?]) -> Text {
  var text = ""
  for name, each in colors {
    if each is some(color) { text.add("color c{name} = {color.source()}\n") }
  }

  text
}

fn Sample.source(self) -> Text {
  var text = """
    formula contrast(t: color, b: color) = abs(t.red + t.green - b.red - b.green)
    threshold body = {@minimum}
    {declare(@common)}
    theme light
    theme dark \{ {declare(@dark)} }
    theme outdoor extends dark \{ {declare(@outdoor)} threshold body = {Int(@minimum) + 20} }
    component page \{ root  background = {hex([Int(@page), 255, 0])} }

    """
  for n, box in @boxes {
    text.add("component box{n} \{ inside {if n == 0 { "page" } else { "box{n - 1}" }}")
    for inside in box.also_inside.filter_map(each => each) {
      text.add(", box{inside.box}{if inside.only_when_on { ":on" } else { "" }}")
    }

    if box.fill is some(fill) { text.add(" background = {fill.source()}") }
    text.add(" text words = {box.ink.source()} needs body  state on \{")
    if box.fill_when_on is some(fill) { text.add(" background = {fill.source()}") }
    text.add(" } }\n")
  }

  text
}

// Returns red, green, blue and alpha. With three names, a fourth alias must be going in a circle.
fn Color.resolve(self, names: [Color?], hops: Int = 0) -> List<Int>? {
  base: List<Int> = match @value {
    :literal(red, green, alpha) => [Int(red), Int(green), 7, alpha.value]
    :alias(_) if hops == 3 => return none
    :alias(name) => try (try names[name]).resolve(names, hops + 1)
  }

  base[..3] + [nearest(base[3] * @percent.value, 100)]
}

fn nearest(numerator: Int, denominator: Int) -> Int {
  (F64(numerator) / F64(denominator)).round().to_int() else panic("it's small")
}

// One theme of a sample, whose aliases all resolve.
data World { sample: Sample, names: List<Color?>, minimum: Int }
data Place { name: Text, background: List<Int> }

fn World.paint(self, color: Color?, behind: [Int]) -> List<Int> {
  top = (color else return copy behind).resolve(@names) else panic("the theme is sound")
  List.filled_by(3, c => nearest(top[c] * top[3] + behind[c] * (255 - top[3]), 255))
}

fn World.page(self) -> Place {
  Place { name: "page", background: [Int(@sample.page), 255, 0] }
}

// Returns each box and state that may be directly inside a place.
fn World.inside(self, outer: Place) -> List<Place> {
  var places = List<Place>()
  for n, box in @sample.boxes {
    var allowed: List<Text> = if n == 0 { ["page"] } else { ["box{n - 1}", "box{n - 1}:on"] }
    for inside in box.also_inside.filter_map(each => each) {
      allowed.push("box{inside.box}:on")
      if not inside.only_when_on { allowed.push("box{inside.box}") }
    }

    if not allowed.has(outer.name) { continue }
    places.push(Place { name: "box{n}", background: @paint(box.fill, outer.background) })
    places.push(Place {
      name: "box{n}:on",
      background: @paint(box.fill_when_on else box.fill, outer.background),
    })
  }

  places
}

fn World.pair_at(self, place: Place) -> Text {
  behind = place.background
  text = @paint(@sample.boxes[Int(place.name[3] - '0')].ink, behind)
  contrast = (text[0] + text[1] - behind[0] - behind[1]).abs()
  outcome = if contrast >= @minimum { "is readable" } else { "fails" }
  "{place.name} {hex(text)} on {hex(behind)} {outcome} at {contrast}.00"
}

fn World.pairs(self) -> List<Text> {
  var places = Set<Place>(), waiting = @inside(@page())
  while waiting.pop() is some(place) {
    if places.add(place) { waiting.append(@inside(place)) }
  }

  places.map(place => @pair_at(place)).sorted()
}

// Follows a reported nesting, each step of which has to be one that was declared.
fn World.pair_after(self, nesting: Str) -> Text {
  var place = @page()
  for name in nesting.trim_prefix("page > ").split_text(" > ") {
    place = @inside(place).first_where(inner => inner.name == name) else return "not declared"
  }

  @pair_at(place)
}

fn World.is_sound(self) -> Bool {
  used = @sample.boxes.flat_map(box => [box.fill, box.fill_when_on, some(box.ink)])
  (@names + used).filter_map(each => each).all(color => color.resolve(@names) is not none)
}

fn World.expect_matches(self, section: Str) {
  expect section.contains("ERROR") == not @is_sound()
  var pairs = List<Text>(), variant = ""
  for line in section.lines().map(line => line.trim()) {
    if line.contains(" / words") { variant = line[7..].cut(' ').0 }
    if line.starts_with("#") and line.contains(" on #") { pairs.push("{variant} {line}") }
    if line.strip_prefix("nesting: ") is some(nesting) {
      expect pairs.last() == @pair_after(nesting)
    }
  }

  expect pairs.sorted() == if @is_sound() { @pairs() } else { List<Text>() }
}

fn expect_model_agrees(sample: Sample) {
  var written = List<u8>()
  _ = report.write(design.parse(sample.source()), :all, piece => written.extend(piece))
  sections = (written.utf8() else panic("a report is text")).split_text("\n\n").list()

  dark = List.filled_by(3, n => sample.dark[n] else sample.common[n])
  outdoor = List.filled_by(3, n => sample.outdoor[n] else dark[n])
  minimum = Int(sample.minimum)
  World { sample, names: copy sample.common[..], minimum }.expect_matches(sections[0])
  World { sample, names: dark, minimum }.expect_matches(sections[1])
  World { sample, names: outdoor, minimum: minimum + 20 }.expect_matches(sections[2])
}

test "reports match the model, on designs whose aliases are often broken" (sample: Sample) {
  set_time_limit(120s)
  expect_model_agrees(sample)
}

test "reports match the model, on designs whose light theme is sound" (
  sample: Sample,
  first: u8,
  second: u8,
) {
  set_time_limit(120s)
  common: [Color?; 3] = [
    Color { value: :literal(first, second, :opaque), percent: :full },
    Color { value: :alias(0), percent: :half },
    Color { value: :literal(second, first, :most), percent: :strong },
  ]

  expect_model_agrees(Sample { ..sample, common })
}
