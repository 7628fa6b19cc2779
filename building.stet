// The calls that build a program. A piece can be used in only one place at a time, and nothing
// is checked for its type or run until it's part of a line.
part of holes

// Declares a variable for a piece or a function to set. Its name is only for showing, so two
// variables may share one.
pub fn Machine.variable(edit self, name: Str, take type: Type) -> Variable {
  @program.declare(name, type)
}

// A piece that's missing.
pub fn Machine.hole(edit self) -> Piece fails Refusal { @program.build(:hole) }

pub fn Machine.number(edit self, number: Number) -> Piece fails Refusal {
  @program.build(:number(number))
}

pub fn Machine.boolean(edit self, boolean: Bool) -> Piece fails Refusal {
  @program.build(:boolean(boolean))
}

pub fn Machine.text(edit self, text: Str) -> Piece fails Refusal {
  @program.build(:text(@runner.add_text(text)))
}

// The value of a variable.
pub fn Machine.get(edit self, variable: Variable) -> Piece fails Refusal {
  @program.build(:get(variable))
}

pub fn Machine.unary(edit self, operator: Unary, operand: Piece) -> Piece fails Refusal {
  @program.build(:unary(operator, operand))
}

pub fn Machine.binary(edit self, left: Piece, operator: Binary, right: Piece) -> Piece
    fails Refusal {
  @program.build(:binary(operator, left, right))
}

// The value of `body`, in which the variable stands for `value`.
pub fn Machine.let(edit self, variable: Variable, value: Piece, body: Piece) -> Piece
    fails Refusal {
  @program.build(:let(variable, value, body))
}

// Runs one of `yes` and `no`, once the condition is known.
pub fn Machine.if_else(edit self, condition: Piece, yes: Piece, no: Piece) -> Piece fails Refusal {
  @program.build(:if_else(condition, yes, no))
}

// "and", which runs `right` only once `left` is known to be true.
pub fn Machine.both(edit self, left: Piece, right: Piece) -> Piece fails Refusal {
  @program.build(:both(left, right))
}

// "or", which runs `right` only once `left` is known to be false.
pub fn Machine.either(edit self, left: Piece, right: Piece) -> Piece fails Refusal {
  @program.build(:either(left, right))
}

pub fn Machine.list(edit self, items: [Piece]) -> Piece fails Refusal {
  @program.build(:list(items))
}

// A list with one more item at its front.
pub fn Machine.prepend(edit self, item: Piece, list: Piece) -> Piece fails Refusal {
  @program.build(:prepend(item, list))
}

// Takes a list apart, once it's known whether it's empty.
pub fn Machine.split(edit self, split: Split) -> Piece fails Refusal {
  @program.build(:split(split))
}

// A loop whose variable counts from 1 to the number `over`. It makes no passes if that's below 1.
pub fn Machine.repeat(edit self, cycle: Loop) -> Piece fails Refusal {
  @program.build(:repeat(cycle))
}

// A loop whose variable is each item of the list `over` in turn.
pub fn Machine.for_each(edit self, cycle: Loop) -> Piece fails Refusal {
  @program.build(:for_each(cycle))
}

// Adds a function, whose body starts as a hole. It sees only its parameters, and any piece can call
// it, including its own body.
pub fn Machine.function(edit self, parameters: [Variable], take result: Type) -> Function
    fails Refusal {
  function = @program.add_function(parameters, result)
  @enter([:function(function)])
  function
}

// The function's body as it now stands. At first that's a hole to fill.
pub fn Machine.body(self, function: Function) -> Piece fails Refusal {
  @program.check_function(function)
  @program.signature(function).body
}

pub fn Machine.call(edit self, function: Function, arguments: [Piece]) -> Piece fails Refusal {
  @program.build(:call(function, arguments))
}
