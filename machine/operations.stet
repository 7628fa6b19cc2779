// What each operator makes of operands that are known.

import ./arithmetic { answer, is_on_numbers }
import ./numbers { Number }
import ./program { Binary, Type, Unary }
import ./texts { Texts }
import ./words { Word }

pub type Operator = unary(Unary) | binary(Binary)

// Why a calculation has no answer.
pub type Fault = division_by_zero | number_too_big | text_too_long

pub fn Operator.takes(self) -> Type {
  match self {
    :unary(operator) => operator.takes
    :binary(operator) => operator.takes
  }
}

pub fn unary(operator: Unary, operand: Word, edit texts: Texts) -> Word {
  claim if operator == :negate { result == -operand }
  claim if operator == :is_not and 0 <= operand <= 1 { result == Int(operand == 0) }

  match operator {
    :negate => -operand
    :is_not => 1 - operand
    :length => texts.length(operand)
    :as_text => texts.add_digits(operand)
  }
}

// Returns none for a fault. Comparing texts takes steps of its own, so that's in comparing.stet.
pub inline fn binary(
  operator: Binary,
  left: Word,
  right: Word,
  edit texts: Texts,
  max_text_length: Size,
) -> Word? {
  require operator != :same_text
  claim if is_on_numbers(operator) { result == answer(operator, left, right) }

  match operator {
    :join if texts.length(left) + texts.length(right) > max_text_length => none
    :join => texts.join(left, right)
    else => Int(try on_numbers(operator, Number(left), Number(right)))
  }
}

// Why a calculation that has no answer has none.
pub fn fault_of(operator: Operator, right: Word) -> Fault {
  if operator is :binary(:join) { return :text_too_long }
  if right == 0 { :division_by_zero } else { :number_too_big }
}

// False is 0, and true is 1. Returns none for a fault, or an operator that isn't for numbers.
pub inline fn on_numbers(operator: Binary, left: Number, right: Number) -> Number? {
  claim result == answer(operator, left, right)

  match operator {
    :add => numbers.add(left, right)
    :subtract => numbers.subtract(left, right)
    :multiply => numbers.multiply(left, right)
    :divide => numbers.divide(left, right)
    :remainder => numbers.remainder(left, right)
    :less => Int(left < right)
    :at_most => Int(left <= right)
    :equal => Int(left == right)
    :not_equal => Int(left != right)
    :at_least => Int(left >= right)
    :greater => Int(left > right)
    :join | :same_text => none
  }
}
