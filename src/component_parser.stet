// Reads a `component` declaration.
import ./aliases { Paint }
import ./components { Inside, Label, Parent, Variant, default_state }
import ./reader { Mistake, Reader }
import ./tokens

// What one block says, whether it's a component's own or a state's.
data Block {
  line: Int,
  is_root: Bool = false,
  insides: List<Inside> = [],
  background: Paint? = none,
  labels: Map<Text, Label> = Map(),
}

// Reads what follows the component's name, and returns a variant for each state, the default first.
pub fn read_variants(edit input: Reader, component: Str, line: Int) -> List<Variant> {
  var base = Block { line }, states = Map<Text, Block>()
  input.need("\{")
  while not input.eat("}") {
    if input.eat_keyword("state") {
      read_state(edit input, edit states)
    } else if not base.eat_declaration(edit input) {
      fail input.expected("`root`, `inside`, `background`, `text`, `state` or `}`")
    }
  }

  var variants: List<Variant> = [variant_of(component, default_state, base, Block { line })]
  for state, changes in states { variants.push(variant_of(component, state, base, changes)) }
  variants
}

fn read_state(edit input: Reader, edit states: Map<Text, Block>) {
  line = input.line()
  name = input.name("a state's name")
  if states.has(name) { fail reader.declared_twice("state", name, line) }
  if name == default_state {
    fail Mistake { line, message: "`{name}` is the state that the component's own lines describe" }
  }

  var changes = Block { line }
  input.need("\{")
  while not input.eat("}") {
    if not changes.eat_declaration(edit input) {
      fail input.expected("`root`, `inside`, `background`, `text` or `}`")
    }
  }

  states[name] = changes
}

// Reads one of a block's lines if one comes next, and returns whether it did.
fn Block.eat_declaration(edit self, edit input: Reader) -> Bool {
  line = input.line()
  if input.eat_keyword("root") {
    @is_root = true
  } else if input.eat_keyword("inside") {
    @insides.push(read_inside(edit input))
    while input.eat(",") { @insides.push(read_inside(edit input)) }
  } else if input.eat_keyword("background") {
    if @background is not none {
      fail Mistake { line, message: "`background` is declared twice" }
    }

    input.need("=")
    @background = tokens.read_paint(edit input)
  } else if input.eat_keyword("text") {
    name = input.name("the text's name")
    if @labels.has(name) { fail reader.declared_twice("text", name, line) }
    input.need("=")
    paint = tokens.read_paint(edit input)
    input.need_keyword("needs")
    @labels[name] = Label { paint, threshold: input.name("a threshold's name"), line }
  } else {
    return false
  }

  true
}

fn read_inside(edit input: Reader) -> Inside {
  component_line = input.line()
  component = input.name("a component's name")
  state_line: Int? = if input.eat(":") { input.line() } else { none }
  state: Text? = if state_line is not none { input.name("a state's name") } else { none }
  Inside { parent: Parent { component, state }, component_line, state_line }
}

// A state keeps whatever it doesn't change. If it says `root` or `inside`, that replaces both.
fn variant_of(component: Str, state: Str, base: Block, changes: Block) -> Variant {
  claim result.component == component and result.state == state
  claim result.background == (changes.background else base.background)

  // No text is lost in a state, and none is made up.
  claim every name: Text {
    result.labels.get(name) == (changes.labels.get(name) else base.labels.get(name))
  }

  claim if not changes.is_root and changes.insides.size == 0 {
    result.is_root == base.is_root and result.insides == base.insides
  } else {
    result.is_root == changes.is_root and result.insides == changes.insides
  }

  placed = if changes.is_root or not changes.insides.is_empty() { changes } else { base }
  var labels = base.labels
  for name, label in changes.labels { labels[name] = label }

  Variant {
    component,
    state,
    line: changes.line,
    is_root: placed.is_root,
    insides: placed.insides,
    background: changes.background else base.background,
    labels,
  }
}
