// Reads `formula` declarations, and checks their names and the kinds of their arguments.
import ./formula { Comparison, Expression, Formula, Function, Operator, max_nesting }
import ./reader { Mistake, Reader, word_chars }

table Kind | slot_count: Size {
  number   | 1
  color    | 3
}

// A color's channels, in the order of their slots.
type Channel = red | green | blue

data Parameter { kind: Kind, slot: Size }
type Parameters = Map<Text, Parameter>

const reserved: List<Text> = ["if", "then", "else", "abs", "min", "max"]

// The formulas that have been read so far. `signatures` is in the same order as `functions`.
pub type Formulas { functions: List<Function>, signatures: Map<Text, List<Kind>> }

pub fn Formulas.new() -> Formulas { Formulas { functions: [], signatures: Map() } }

// Reads what follows the word `formula`.
pub fn Formulas.read(edit self, edit input: Reader) {
  line = input.line()
  name = new_name(edit input, "a formula's name")
  if @signatures.has(name) { fail reader.declared_twice("formula", name, line) }

  parameters = read_parameters(edit input)
  if name == "contrast" { check_contrast(parameters, line) }

  input.need("=")
  scope = Scope { signatures: @signatures, parameters }
  function = Function(name, scope.sum(edit input), @functions) catch TooDeep(_) {
    fail Mistake { line, message: "formula `{name}` is nested too deeply" }
  }

  @functions.push(function)
  @signatures[name] = kinds_of(parameters)
}

pub fn Formulas.finish(self) -> Formula {
  entry = @signatures.position("contrast")
    else fail Mistake { line: none, message: "there is no `formula contrast`" }
  Formula { functions: @functions, entry }
}

fn kinds_of(parameters: Parameters) -> List<Kind> {
  parameters.map((_, parameter) => parameter.kind)
}

// `contrast` gets its colors by position, so names that say otherwise would swap them unnoticed.
fn check_contrast(parameters: Parameters, line: Int) {
  if kinds_of(parameters) != [Kind.color, Kind.color] {
    fail Mistake { line, message: "`contrast` has to take (text: color, background: color)" }
  }

  if parameters.position("background") == 0 or parameters.position("text") == 1 {
    fail Mistake { line, message: "`contrast` has to take the text first, and then the background" }
  }
}

fn new_name(edit input: Reader, what: Str) -> Text {
  line = input.line()
  name = input.name(what, word_chars)
  if reserved.has(name) or name[0].is_digit() {
    fail Mistake { line, message: "`{name}` can't be {what}" }
  }

  name
}

fn read_parameters(edit input: Reader) -> Parameters {
  var parameters = Parameters(), slot = 0
  input.need("(")
  loop {
    line = input.line()
    name = new_name(edit input, "a parameter's name")
    if parameters.has(name) { fail reader.declared_twice("parameter", name, line) }

    kind: Kind = if input.eat(":") { :color } else { :number }
    if kind is :color { input.need_keyword("color", word_chars) }
    parameters[name] = Parameter { kind, slot }
    slot += kind.slot_count
    if not input.eat(",") { break }
  }

  input.need(")")
  parameters
}

// The names that a formula's body may use. Its own isn't among them, so every formula ends.
type Scope { signatures: read Map<Text, List<Kind>>, parameters: Parameters }

fn Scope.sum(self, edit input: Reader) -> Expression {
  var left = @product(edit input)
  loop {
    operator: Operator = if input.eat("+") {
      :add
    } else if input.eat("-") {
      :subtract
    } else {
      return left
    }

    left = :binary(operator, left, @product(edit input))
  }
}

fn Scope.product(self, edit input: Reader) -> Expression {
  var left = @factor(edit input)
  loop {
    operator: Operator = if input.eat("*") {
      :multiply
    } else if input.eat("/") {
      :divide
    } else {
      return left
    }

    left = :binary(operator, left, @factor(edit input))
  }
}

fn Scope.factor(self, edit input: Reader) -> Expression {
  max_depth max_nesting

  if input.eat("-") { return :negate(@factor(edit input)) }
  base = @atom(edit input)
  if input.eat("^") { :binary(:power, base, @factor(edit input)) } else { base }
}

fn Scope.atom(self, edit input: Reader) -> Expression {
  if input.peek() is some('0'..='9' | '.') { return :number(input.number()) }
  if input.eat_keyword("if", word_chars) { return @choice(edit input) }
  if input.eat("(") {
    inner = @sum(edit input)
    input.need(")")
    return inner
  }

  line = input.line()
  name = input.name("a number, a name or `(`", word_chars)
  if input.eat("(") { return @call(edit input, name, line) }

  parameter = @parameters.get(name)
    else fail Mistake { line, message: "there is no parameter named `{name}`" }
  if parameter.kind is :number { return :parameter(parameter.slot) }

  if input.eat(".") and Channel.from_name(input.name("a channel", word_chars)) is some(channel) {
    return :parameter(parameter.slot + Int(channel))
  }

  fail Mistake { line, message: "`{name}` is a color, so it needs .red, .green or .blue" }
}

fn Scope.choice(self, edit input: Reader) -> Expression {
  left = @sum(edit input)
  comparison = read_comparison(edit input)
  right = @sum(edit input)
  input.need_keyword("then", word_chars)
  then = @sum(edit input)
  input.need_keyword("else", word_chars)
  :choice(comparison, left, right, then, @sum(edit input))
}

fn read_comparison(edit input: Reader) -> Comparison {
  if input.eat("<=") { return :at_most }
  if input.eat(">=") { return :at_least }
  if input.eat("<") { return :less }
  if input.eat(">") { return :greater }
  fail input.expected("<, <=, > or >=")
}

// Reads what follows a name and its opening parenthesis.
fn Scope.call(self, edit input: Reader, name: Str, line: Int) -> Expression {
  match name {
    "abs" => :abs(@arguments(edit input, [:number])[0])
    "min" | "max" => {
      both = @arguments(edit input, [:number, :number])
      :binary(if name == "min" { :min } else { :max }, both[0], both[1])
    }
    else => {
      function = @signatures.position(name)
        else fail Mistake { line, message: "no formula named `{name}` is declared above this one" }
      :call(function, @arguments(edit input, @signatures[name]))
    }
  }
}

// Returns an expression for each slot of the function that's called.
fn Scope.arguments(self, edit input: Reader, kinds: [Kind]) -> List<Expression> {
  var arguments = List<Expression>()
  for position, kind in kinds {
    if position > 0 { input.need(",") }
    match kind {
      :number => arguments.push(@sum(edit input))
      :color => {
        first = @color_slot(edit input)
        for channel in Channel.all { arguments.push(:parameter(first + Int(channel))) }
      }
    }
  }

  input.need(")")
  arguments
}

fn Scope.color_slot(self, edit input: Reader) -> Size {
  line = input.line()
  name = input.name("a color parameter", word_chars)
  if @parameters.get(name) is some(Parameter { kind: :color, slot }) { return slot }
  fail Mistake { line, message: "`{name}` isn't a color parameter" }
}
