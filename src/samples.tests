// Generated designs, and how they're written as a design file. There are few names and values, so
// that aliases and nestings often meet.
pub type Two = Int where 0 <= it <= 1
pub type Three = Int where 0 <= it <= 2
pub type Four = Int where 0 <= it <= 3

pub table Alpha | value: Int {
  opaque        | 255
  clear         | 0
  half          | 128
  most          | 200
}

pub table Percent | value: Int {
  full            | 100
  strong          | 90
  half            | 50
}

pub data Literal { red: u8, green: u8, alpha: Alpha }
pub type Value = alias(Three) | literal(Literal)
pub data Color { value: Value, percent: Percent }

pub table When | suffix: Str {
  either       | ""
  plain        | ":default"
  on           | ":on"
}

pub data Inside { box: Four, when: When }
pub data Words { ink: Color, threshold: Two }

// The lines of a component, or of its one state, which is called `on`.
pub data Block { is_root: Bool, inside: [Inside?; 3], fill: Color?, texts: [Words?; 2] }
pub data Box { plain: Block, on: Block }
pub data Tokens { colors: [Color?; 3], minimums: [u8?; 2] }

// The light theme has just the common tokens, and the outdoor one extends the dark. The formula has
// no value on a background whose green is `gap`.
pub data Sample { common: Tokens, dark: Tokens, outdoor: Tokens, boxes: [Box; 4], gap: u8? }

pub fn hex(channels: [Int]) -> Text { "#" + channels.map(n => n.hex(2)).join("").upper_ascii() }

// Returns red, green, blue and alpha. Blue follows red, so that there aren't too many backgrounds.
pub fn Literal.channels(self) -> List<Int> {
  [Int(@red), Int(@green), 255 - Int(@red), @alpha.value]
}

pub fn Block.parents(self) -> List<Inside> { @inside.filter_map(each => each) }
pub fn Block.has_own_place(self) -> Bool { @is_root or not @parents().is_empty() }

// Makes the first box a root with some text, and lets each other box sit inside the one before.
pub fn Sample.connected(self, words: Words) -> Sample {
  var sample = self
  sample.boxes[0].plain.is_root = true
  sample.boxes[0].plain.texts[0] = words
  for n, edit box in sample.boxes {
    if n > 0 { box.plain.inside[0] = Inside { box: n - 1, when: :either } }
    if box.on.has_own_place() and not box.on.is_root {
      box.on.inside[0] = Inside { box: max(n - 1, 0), when: :plain }
    }
  }

  sample
}

// Gives the light theme every color and threshold, and makes each root opaque there.
pub fn Sample.sound_in_light(self, first: u8, second: u8) -> Sample {
  var sample = self
  sample.common.minimums = [@common.minimums[0] else first, @common.minimums[1] else second]
  sample.common.colors = [
    Color {
      value: :literal(Literal { red: first, green: second, alpha: :opaque }),
      percent: :full,
    },
    Color { value: :alias(0), percent: :half },
    Color {
      value: :literal(Literal { red: second, green: first, alpha: :most }),
      percent: :strong,
    },
  ]

  for edit box in sample.boxes {
    is_on_root = if box.on.has_own_place() { box.on.is_root } else { box.plain.is_root }
    if box.plain.is_root { box.plain.fill = opaque(box.plain.fill) }
    if is_on_root and (box.on.fill is not none or not box.plain.is_root) {
      box.on.fill = opaque(box.on.fill)
    }
  }

  sample
}

fn opaque(fill: Color?) -> Color {
  some(:literal(literal)) = fill?.value else return Color { value: :alias(0), percent: :full }
  Color { value: :literal(Literal { ..literal, alpha: :opaque }), percent: :full }
}

// Each declaration starts a line, so that the model can find it.
pub fn Sample.source(self) -> Text {
  gap = if @gap is some(green) { " + 0 / (b.green - {green})" } else { "" }
  var text = """
    formula contrast(t: color, b: color) = abs(t.red + t.green - b.red - b.green){gap}
    {@common.source()}
    theme light
    theme dark \{\n{@dark.source()}}
    theme outdoor extends dark \{\n{@outdoor.source()}}

    """
  for n, box in @boxes {
    text.add("component box{n} \{\n{box.plain.source()}state on \{\n{box.on.source()}} }\n")
  }

  text
}

fn Tokens.source(self) -> Text {
  var text = ""
  for n, each in @colors {
    if each is some(color) { text.add("color c{n} = {color.source()}\n") }
  }

  for n, each in @minimums {
    if each is some(minimum) { text.add("threshold t{n} = {minimum}\n") }
  }

  text
}

fn Block.source(self) -> Text {
  var text = ""
  parents = @parents().map(parent => "box{parent.box}{parent.when.suffix}")
  if @is_root { text.add("root\n") }
  if not parents.is_empty() { text.add("inside {parents.join(", ")}\n") }
  if @fill is some(fill) { text.add("background = {fill.source()}\n") }
  for n, each in @texts {
    words = each else continue
    text.add("text w{n} = {words.ink.source()} needs t{words.threshold}\n")
  }

  text
}

fn Color.source(self) -> Text {
  base = match @value {
    :alias(name) => "c{name}"
    :literal(literal) => hex(literal.channels())
  }

  "{base} at {@percent.value}%"
}
