// What the instructions do. The hot loop is proved to do this, and the compiler to choose an
// instruction for which this is the operator's answer. Making pairs and returning to a caller's
// frame are left to tests.
import ./arithmetic { answer, is_number }
import ./bytecode { Address, Instruction, Register }
import ./words { Word, is_known, unset }

// A register and its new value.
pub spec data Write { to: Register, word: Int }

pub spec type Effect =
  // It changes nothing, and is left to its site.
  | stops
  | goes_to(Int, Write?)
  // The entry, the register for the result, and where to return to.
  | calls(Address, Register, Int, Write?)
  | gives_back(Int)
  | other

pub spec fn effect_of(instruction: Instruction, at: Int, frame: [Word]) -> Effect {
  if destination(instruction) is some(to) {
    word = calculated(instruction, frame) else return :stops
    return :goes_to(at + 1, Write { to, word })
  }

  if target(instruction) is some(otherwise) {
    holds = verdict(instruction, frame) else return :stops
    return :goes_to(if holds { at + 1 } else { otherwise }, none)
  }

  match instruction {
    :jump(address) => :goes_to(address, none)
    :call(link, entry) => :calls(entry, link, at + 1, none)
    :give_back(result) => :gives_back(word_in(frame, result))
    :add_and_jump(to, from, constant, address) => {
      word = sum(word_in(frame, from), constant) else return :stops
      :goes_to(address, Write { to, word })
    }
    :add_and_call(to, from, constant, link, entry) => {
      word = sum(word_in(frame, from), constant) else return :stops
      :calls(entry, link, at + 2, Write { to, word })
    }
    :move_and_call(to, from, link, entry) => {
      :calls(entry, link, at + 2, Write { to, word: word_in(frame, from) })
    }
    :give_back_sum(left, right) => {
      word = sum(word_in(frame, left), word_in(frame, right)) else return :stops
      :gives_back(word)
    }
    // A loop doesn't guess how many passes to make, nor a split whether its list is empty.
    :count(_, limit, _) if not is_known(word_in(frame, limit)) => :stops
    :split(halves, _) if not is_known(word_in(frame, halves.list)) => :stops
    :calculate => :stops
    else => :other
  }
}

// The register that an instruction sets, if that's all it does.
pub spec fn destination(instruction: Instruction) -> Register? {
  match instruction {
    :add(o) | :subtract(o) | :multiply(o) | :divide(o) | :remainder(o) | :compare(_, o) => o.to
    :constant(to, _) | :move(to, _) | :shift(to, _, _) | :multiply_add(to, _, _, _) => to
    :add_constant(to, _, _) | :multiply_constant(to, _, _) => to
    :divide_constant(to, _, _) | :remainder_constant(to, _, _) => to
    else => none
  }
}

// What it sets that register to, or none if it stops.
pub spec fn calculated(instruction: Instruction, frame: [Word]) -> Int? {
  match instruction {
    :constant(_, word) => word
    :move(_, from) => word_in(frame, from)
    :add(o) => sum(word_in(frame, o.left), word_in(frame, o.right))
    :subtract(o) => answer(:subtract, word_in(frame, o.left), word_in(frame, o.right))
    :multiply(o) => answer(:multiply, word_in(frame, o.left), word_in(frame, o.right))
    :divide(o) => answer(:divide, word_in(frame, o.left), word_in(frame, o.right))
    :remainder(o) => answer(:remainder, word_in(frame, o.left), word_in(frame, o.right))
    :compare(orderings, o) => {
      (a, b) = (word_in(frame, o.left), word_in(frame, o.right))
      if not is_number(a) or not is_number(b) { return none }
      Int(orderings & (if a < b { 1 } else if a == b { 2 } else { 4 }) != 0)
    }
    :add_constant(_, from, constant) => sum(word_in(frame, from), constant)
    :multiply_constant(_, from, constant) => answer(:multiply, word_in(frame, from), constant)
    :divide_constant(_, from, constant) => answer(:divide, word_in(frame, from), constant)
    :remainder_constant(_, from, constant) => answer(:remainder, word_in(frame, from), constant)
    :multiply_add(_, from, factor, addend) => {
      answer(:add, try answer(:multiply, word_in(frame, from), factor), addend)
    }
    :shift(_, from, bits) => (try known_in(frame, from)) >> bits
    else => none
  }
}

// Where a test jumps to if it doesn't hold.
pub spec fn target(instruction: Instruction) -> Address? {
  match instruction {
    :if_less(address, _, _) | :if_less_constant(address, _, _) => address
    :if_equal(address, _, _) | :if_equal_constant(address, _, _) => address
    :if_remainder(address, _, _, _) | :if_remainder_constant(address, _, _, _) => address
    :if_low_bits(address, _, _, _) => address
    else => none
  }
}

// Whether a test holds, or none if it stops.
pub spec fn verdict(instruction: Instruction, frame: [Word]) -> Bool? {
  match instruction {
    :if_less(_, left, right) => (try known_in(frame, left)) < (try known_in(frame, right))
    :if_equal(_, left, right) => (try known_in(frame, left)) == (try known_in(frame, right))
    :if_less_constant(_, left, constant) => (try known_in(frame, left)) < constant
    :if_equal_constant(_, left, constant) => (try known_in(frame, left)) == constant
    :if_remainder(_, left, right, wanted) => {
      (try answer(:remainder, word_in(frame, left), word_in(frame, right))) == wanted
    }
    :if_remainder_constant(_, left, wanted, constant) => {
      (try answer(:remainder, word_in(frame, left), constant)) == wanted
    }
    :if_low_bits(_, left, wanted, mask) => (try known_in(frame, left)) & mask == wanted
    else => none
  }
}

pub spec fn written(frame: [Int], write: Write?) -> [Int] {
  if write is some(w) and w.to < frame.size { frame.with_item_at(w.to, w.word) } else { frame }
}

// The machine would panic at a register outside its frame.
pub spec fn word_in(frame: [Word], register: Int) -> Word { frame.get(register) else unset }

spec fn known_in(frame: [Word], register: Register) -> Word? {
  if is_known(word_in(frame, register)) { word_in(frame, register) } else { none }
}

// Only the sum is tested, and not its operands.
spec fn sum(a: Int, b: Int) -> Int? {
  if is_number(a + b) { a + b } else { none }
}
