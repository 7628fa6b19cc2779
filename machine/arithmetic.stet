// What each operator on numbers means. It's worked out in several places, for speed, and each of
// them is proved against this one definition.
import ./numbers { max_number }
import ./program { Binary }

// False is 0, and true is 1. There's no answer for a fault, or if an operand isn't known.
pub spec fn answer(operator: Binary, a: Int, b: Int) -> Int? {
  if not is_number(a) or not is_number(b) { return none }
  exact = match operator {
    :add => a + b
    :subtract => a - b
    :multiply => a * b
    :divide | :remainder if b == 0 => return none
    :divide => a.floor_div(b)
    :remainder => a.floor_mod(b)
    :less => Int(a < b)
    :at_most => Int(a <= b)
    :equal => Int(a == b)
    :not_equal => Int(a != b)
    :at_least => Int(a >= b)
    :greater => Int(a > b)
    :join | :same_text => return none
  }

  if is_number(exact) { exact } else { none }
}

pub spec fn is_number(word: Int) -> Bool { -max_number <= word <= max_number }

pub spec fn is_on_numbers(operator: Binary) -> Bool { operator is not :join | :same_text }
