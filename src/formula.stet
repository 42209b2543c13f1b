// The designers' own contrast formula, and how its value is worked out.
import ./color { Rgb }

pub type Operator = add | subtract | multiply | divide | power | min | max
pub type Comparison = less | at_most | greater | at_least

// Every value is a number. A color parameter takes three slots, one for each channel.
pub type Expression =
  | number(F64)
  | parameter(slot: Size)
  | negate(Expression)
  | abs(Expression)
  | binary(Operator, Expression, Expression)
  | choice(Comparison, Expression, Expression, then: Expression, otherwise: Expression)
  | call(function: Size, arguments: List<Expression>)

// This is far deeper than any formula that a person writes, and shallow enough for the stack.
pub const max_nesting = 500

// `depth` is how many levels the body has, counting those of the functions that it calls.
pub type Function { name: Text, body: Expression, depth: Int }

// Fails with TooDeep if the body has over `max_nesting` levels, in any of its branches.
pub fn Function.new(name: Str, take body: Expression, earlier: [Function]) -> Function {
  depth = body.depth(earlier)
  if depth > max_nesting { fail TooDeep {} }
  Function { name, body, depth }
}

fn Expression.depth(self, functions: [Function]) -> Int {
  max_depth max_nesting

  1 + match self {
    :number(_) | :parameter(_) => 0
    :negate(inner) | :abs(inner) => inner.depth(functions)
    :binary(_, left, right) => max(left.depth(functions), right.depth(functions))
    :choice(_, left, right, then, otherwise) => max(
      max(left.depth(functions), right.depth(functions)),
      max(then.depth(functions), otherwise.depth(functions)),
    )
    :call(position, arguments) => {
      var deepest = functions[position].depth
      for argument in arguments { deepest = max(deepest, argument.depth(functions)) }
      deepest
    }
  }
}

// `entry` is the position of `contrast`. A function only calls those before it.
pub data Formula { functions: List<Function>, entry: Size }

// The formula has no value for a pair of colors.
pub type Undefined = not_finite(function: Text)

pub Undefined is Shown {
  fn text(self) -> Text {
    match self {
      :not_finite(function) => "a step of formula `{function}` has no finite value"
    }
  }
}

pub fn Formula.contrast(self, text: Rgb, background: Rgb) -> F64 {
  channels = [text.red, text.green, text.blue, background.red, background.green, background.blue]
  function = @functions[@entry]
  @evaluate(function.body, function.name, channels.map(channel => F64(channel)))
}

// The contrast, if it has a value. Claims name this, since they can't suppose that a call returns.
pub fn Formula.value(self, text: Rgb, background: Rgb) -> F64? {
  claim if result is some(contrast) { contrast.is_finite() }

  @contrast(text, background) catch _ { return none }
}

fn Formula.evaluate(self, expression: Expression, function_name: Str, slots: [F64]) -> F64 {
  claim if succeeds { result.is_finite() }

  value = match expression {
    :number(number) => number
    :parameter(slot) => slots[slot]
    :negate(inner) => -@evaluate(inner, function_name, slots)
    :abs(inner) => @evaluate(inner, function_name, slots).abs()
    :binary(operator, left, right) =>
      apply(operator, @evaluate(left, function_name, slots), @evaluate(right, function_name, slots))
    :choice(comparison, left, right, then, otherwise) => {
      holds = compare(
        comparison,
        @evaluate(left, function_name, slots),
        @evaluate(right, function_name, slots),
      )
      @evaluate(if holds { then } else { otherwise }, function_name, slots)
    }
    :call(position, arguments) => {
      callee = @functions[position]
      values = arguments.map(argument => @evaluate(argument, function_name, slots))
      @evaluate(callee.body, callee.name, values)
    }
  }

  // Each step is tested, since a comparison or a `min` could hide a division by zero.
  if not value.is_finite() { fail Undefined.not_finite(function_name) }
  value
}

fn apply(operator: Operator, left: F64, right: F64) -> F64 {
  match operator {
    :add => left + right
    :subtract => left - right
    :multiply => left * right
    :divide => left / right
    :power => left.pow(right)
    :min => min(left, right)
    :max => max(left, right)
  }
}

fn compare(comparison: Comparison, left: F64, right: F64) -> Bool {
  match comparison {
    :less => left < right
    :at_most => left <= right
    :greater => left > right
    :at_least => left >= right
  }
}
