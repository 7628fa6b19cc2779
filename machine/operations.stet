// What each operator makes of operands that are known.
import ./numbers { Number }
import ./program { Binary, Type, Unary }
import ./store { Store }
import ./words { Word }

pub type Operator = unary(Unary) | binary(Binary)

// Why a calculation has no answer.
pub type Fault = division_by_zero | number_too_big | text_too_long

pub type Outcome = value(Word) | fault(Fault)

pub fn Operator.takes(self) -> Type {
  match self {
    :unary(operator) => operator.takes
    :binary(operator) => operator.takes
  }
}

// A unary operator ignores `right`.
pub fn apply(
  operator: Operator,
  left: Word,
  right: Word,
  edit store: Store,
  max_text_length: Size,
) -> Outcome {
  match operator {
    :unary(:negate) => :value(-left)
    :unary(:is_not) => :value(1 - left)
    :unary(:length) => :value(store.length(left))
    :unary(:as_text) => :value(store.add_digits(left))
    :binary(:join) if store.length(left) + store.length(right) > max_text_length =>
      :fault(:text_too_long)
    :binary(:join) => :value(store.join(left, right))
    :binary(:same_text) => {
      :value(
        Int(store.length(left) == store.length(right) and store.text(left) == store.text(right))
      )
    }
    :binary(binary) => match on_numbers(binary, Number(left), Number(right)) {
      some(answer) => :value(answer)
      none => :fault(if right == 0 { :division_by_zero } else { :number_too_big })
    }
  }
}

// The steps that `apply` takes beyond the first.
pub fn extra_steps(operator: Operator, left: Word, right: Word, store: Store) -> Int {
  is_compared = operator is :binary(:same_text) and store.length(left) == store.length(right)
  if is_compared { store.length(left) } else { 0 }
}

// False is 0, and true is 1. Returns none for a fault, or an operator that isn't for numbers.
pub inline fn on_numbers(operator: Binary, left: Number, right: Number) -> Number? {
  match operator {
    :add => numbers.add(left, right)
    :subtract => numbers.subtract(left, right)
    :multiply => numbers.multiply(left, right)
    :divide => numbers.divide(left, right)
    :remainder => numbers.remainder(left, right)
    :less => Int(left < right)
    :at_most => Int(left <= right)
    :equal => Int(left == right)
    :not_equal => Int(left != right)
    :at_least => Int(left >= right)
    :greater => Int(left > right)
    :join | :same_text => none
  }
}
