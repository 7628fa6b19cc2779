// Saves steps in code that's just been compiled. No instruction moves, so every address stays good.
import ./bytecode { Address, Code, Instruction }
import ./effects { Effect, effect_of, written }
import ./words { Word }

// Goes backward, so that a jump's target is already as tight as it can be.
pub fn tighten(edit code: Code, start: Address) {
  for at in reverse start..code.next_address() {
    if code.instructions[at] is :jump(target) and never_goes_on(code.instructions[target]) {
      code.instructions[at] = code.instructions[target]
      code.sites[at] = code.sites[target]
    } else if code.instructions.get(at + 1) is some(next)
        and joined(code.instructions[at], next) is some(both) {
      code.instructions[at] = both
    }
  }
}

// Such an instruction does the same wherever it is.
fn never_goes_on(instruction: Instruction) -> Bool {
  claim if result {
    every at: Address {
      every frame: List<Word> {
        effect_of(instruction, at, frame) == effect_of(instruction, 0, frame)
      }
    }
  }

  instruction is :jump(_) | :add_and_jump(_, _, _, _)
    or instruction is :give_back(_) | :give_back_sum(_, _) | :give_back_pair(_, _)
}

fn joined(first: Instruction, second: Instruction) -> Instruction? {
  claim if result is some(both) {
    every at: Address {
      every frame: List<Word> {
        if (effects.destination(first) else 0) < frame.size {
          effect_of(both, at, frame) == effect_of_two(first, second, at, frame)
        }
      }
    }
  }

  match (first, second) {
    (:add_constant(to, from, constant), :jump(target)) =>
      :add_and_jump(to, from, try i32.of(constant), target)
    (:add_constant(to, from, constant), :call(link, entry)) =>
      :add_and_call(to, from, try i32.of(constant), link, entry)
    (:move(to, from), :call(link, entry)) => :move_and_call(to, from, link, entry)
    (:add(sum), :give_back(result)) if result == sum.to => :give_back_sum(sum.left, sum.right)
    (:prepend(pair), :give_back(result)) if result == pair.to =>
      :give_back_pair(pair.left, pair.right)
    else => none
  }
}

// Runs an instruction that sets a register, and then the next, which doesn't.
spec fn effect_of_two(first: Instruction, second: Instruction, at: Int, frame: [Word]) -> Effect {
  :goes_to(next, write) = effect_of(first, at, frame) else return effect_of(first, at, frame)
  match effect_of(second, next, written(frame, write)) {
    :goes_to(address, none) => :goes_to(address, write)
    :calls(entry, link, back, none) => :calls(entry, link, back, write)
    :gives_back(word) => :gives_back(word)
    else => :other
  }
}
