// What each operator makes of operands that are known.
import ./numbers { Number }
import ./program { Binary, Type, Unary }
import ./words { Word }

pub type Operator = unary(Unary) | binary(Binary)

// Why a calculation has no answer.
pub type Fault = division_by_zero | number_too_big

pub type Outcome = value(Word) | fault(Fault)

pub fn Operator.takes(self) -> Type {
  match self {
    :unary(operator) => operator.takes
    :binary(operator) => operator.takes
  }
}

// A unary operator ignores `right`.
pub fn apply(operator: Operator, left: Word, right: Word) -> Outcome {
  match operator {
    :unary(:negate) => :value(-left)
    :unary(:is_not) => :value(1 - left)
    :binary(binary) => match on_numbers(binary, Number(left), Number(right)) {
      some(answer) => :value(answer)
      none => :fault(if right == 0 { :division_by_zero } else { :number_too_big })
    }
  }
}

// False is 0, and true is 1.
pub fn on_numbers(operator: Binary, left: Number, right: Number) -> Number? {
  match operator {
    :add => numbers.add(left, right)
    :subtract => numbers.subtract(left, right)
    :multiply => numbers.multiply(left, right)
    :divide => numbers.divide(left, right)
    :remainder => numbers.remainder(left, right)
    :less => Int(left < right)
    :at_most => Int(left <= right)
    :equal => Int(left == right)
    :not_equal => Int(left != right)
    :at_least => Int(left >= right)
    :greater => Int(left > right)
  }
}
