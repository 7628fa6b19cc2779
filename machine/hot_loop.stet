// Runs the instructions whose operands are known and that go as usual.
part of interpreter

import ./bytecode { is_among }
import ./effects { Effect, Write, effect_of, written }
import ./lists { Lists, empty_list }
import ./numbers { Number }

// Why the hot loop stopped, or left the frame that it was in.
type Exit = finished | out_of_steps | out_of_room | unusual | new_frame

// Stops at any unusual instruction, having counted its step. Returns why it stopped, and how many
// steps are left.
fn Thread.run_known(edit self, code: Code, edit lists: Lists, steps: Int) -> (Exit, Int) {
  instructions = code.instructions[..]
  edit registers = @registers[..]
  last_base = registers.size - code.frame_size
  var at = Int(@next), base = Int(@base), steps_left = steps, exit = Exit.new_frame
  while exit == :new_frame {
    edit frame = registers[base..]
    exit = :unusual

    // The last instruction that was tried in this frame, and how things were before it.
    spec start = base
    spec var effect = Effect.other
    spec var before = frame
    spec var before_at = at
    loop {
      invariant exit == :unusual and base == start
      invariant went_on(effect, before, frame, at)

      holds(proof_only(went_on(effect, before, frame, at)))
      if steps_left <= 0 {
        exit = :out_of_steps
        break
      }

      spec instruction = instructions.get(at) else :finish
      spec effect = effect_of(instruction, at, frame)
      spec before = frame
      spec before_at = at
      steps_left -= 1
      match instructions[at] {
        :constant(to, word) => frame[to] = word
        :move(to, from) => frame[to] = frame[from]
        :add(o) => {
          frame[o.to] = words.add(frame[o.left], frame[o.right]) else break
        }
        :subtract(o) => {
          left = Number.of(frame[o.left]) else break
          right = Number.of(frame[o.right]) else break
          frame[o.to] = numbers.subtract(left, right) else break
        }
        :multiply(o) => {
          left = Number.of(frame[o.left]) else break
          right = Number.of(frame[o.right]) else break
          frame[o.to] = numbers.multiply(left, right) else break
        }
        :divide(o) => {
          left = Number.of(frame[o.left]) else break
          right = Number.of(frame[o.right]) else break
          frame[o.to] = numbers.divide(left, right) else break
        }
        :remainder(o) => {
          left = Number.of(frame[o.left]) else break
          right = Number.of(frame[o.right]) else break
          frame[o.to] = numbers.remainder(left, right) else break
        }
        :compare(orderings, o) => {
          left = Number.of(frame[o.left]) else break
          right = Number.of(frame[o.right]) else break
          frame[o.to] = Int(is_among(orderings, left, right))
        }
        :add_constant(to, from, constant) => {
          frame[to] = words.add(frame[from], constant) else break
        }
        :multiply_constant(to, from, right) => {
          left = Number.of(frame[from]) else break
          frame[to] = numbers.multiply(left, right) else break
        }
        :divide_constant(to, from, right) => {
          left = Number.of(frame[from]) else break
          frame[to] = numbers.divide(left, right) else break
        }
        :remainder_constant(to, from, right) => {
          left = Number.of(frame[from]) else break
          frame[to] = numbers.remainder(left, right) else break
        }
        :multiply_add(to, from, factor, addend) => {
          left = Number.of(frame[from]) else break
          product = numbers.multiply(left, factor) else break
          frame[to] = numbers.add(product, addend) else break
        }
        :shift(to, from, bits) => {
          left = frame[from]
          if not is_known(left) { break }
          frame[to] = left >> bits
        }
        :prepend(o) => { frame[o.to] = lists.prepend(frame[o.left], frame[o.right]) }
        :append(register) => {
          list = Int(register)
          is_first = frame[list] == empty_list
          last = if is_first { empty_list } else { frame[list + 1] }
          frame[list + 1] = lists.append(last, frame[list + 2])
          if is_first { frame[list] = frame[list + 1] }
        }
        :jump(target) => {
          at = target
          continue
        }
        :if_less(otherwise, first, second) => {
          (left, right) = (frame[first], frame[second])
          if not is_known(left) or not is_known(right) { break }
          if left >= right {
            at = otherwise
            continue
          }
        }
        :if_equal(otherwise, first, second) => {
          (left, right) = (frame[first], frame[second])
          if not is_known(left) or not is_known(right) { break }
          if left != right {
            at = otherwise
            continue
          }
        }
        :if_less_constant(otherwise, first, right) => {
          left = frame[first]
          if not is_known(left) { break }
          if left >= right {
            at = otherwise
            continue
          }
        }
        :if_equal_constant(otherwise, first, right) => {
          left = frame[first]
          if not is_known(left) { break }
          if left != right {
            at = otherwise
            continue
          }
        }
        :if_remainder(otherwise, first, second, wanted) => {
          left = Number.of(frame[first]) else break
          right = Number.of(frame[second]) else break
          if (numbers.remainder(left, right) else break) != wanted {
            at = otherwise
            continue
          }
        }
        :if_remainder_constant(otherwise, first, wanted, right) => {
          left = Number.of(frame[first]) else break
          if (numbers.remainder(left, right) else break) != wanted {
            at = otherwise
            continue
          }
        }
        :if_low_bits(otherwise, first, wanted, mask) => {
          left = frame[first]
          if not is_known(left) { break }
          if left & mask != wanted {
            at = otherwise
            continue
          }
        }
        :split(halves, otherwise) => {
          list = frame[halves.list]
          if not is_known(list) { break }
          pair = lists.pair(list) else {
            at = otherwise
            continue
          }

          frame[halves.first] = pair.first
          frame[halves.rest] = pair.rest
        }
        :count(counter, limit, otherwise) => {
          times = Number.of(frame[limit]) else break
          if frame[counter] >= times {
            at = otherwise
            continue
          }

          frame[counter] += 1
        }
        :count_again(counter, limit, body) => if frame[counter] < frame[limit] {
          frame[counter] += 1
          at = body
          continue
        }
        :call(to, entry) => {
          frame[to] = return_link(at + 1, to)
          base += Int(to) + 1
          at = entry
          exit = if base <= last_base { :new_frame } else { :out_of_room }
          break
        }
        :give_back(result) => {
          value = frame[result]
          (at, base) = give_back(edit registers, base, value)
          exit = :new_frame
          break
        }
        :add_and_jump(to, from, constant, target) => {
          frame[to] = words.add(frame[from], constant) else break
          at = target
          continue
        }
        :add_and_call(to, from, constant, link, entry) => {
          frame[to] = words.add(frame[from], constant) else break
          frame[link] = return_link(at + 2, link)
          base += Int(link) + 1
          at = entry
          exit = if base <= last_base { :new_frame } else { :out_of_room }
          break
        }
        :move_and_call(to, from, link, entry) => {
          frame[to] = frame[from]
          frame[link] = return_link(at + 2, link)
          base += Int(link) + 1
          at = entry
          exit = if base <= last_base { :new_frame } else { :out_of_room }
          break
        }
        :give_back_sum(left, right) => {
          sum = words.add(frame[left], frame[right]) else break
          (at, base) = give_back(edit registers, base, sum)
          exit = :new_frame
          break
        }
        :give_back_pair(first, rest) => {
          list = lists.prepend(frame[first], frame[rest])
          (at, base) = give_back(edit registers, base, list)
          exit = :new_frame
          break
        }
        :finish => {
          exit = :finished
          break
        }
        :recall(_, _) | :calculate | :defer | :link(_) => break
      }

      at += 1
      prove went_on(effect, before, frame, at)
    }

    spec after = registers[start..]
    spec is_unchanged = at == before_at and base == start and after == before
    holds(proof_only(if effect is :goes_to(_, _) { exit == :out_of_steps }))
    holds(proof_only(if effect is :stops { exit == :unusual and is_unchanged }))
    holds(proof_only(if effect is :gives_back(word) { registers.get(start - 1) == word }))
    holds(proof_only(called(effect, before, after, at, base - start)))
  }

  @next = u32(at)
  @base = u32(base)
  (exit, steps_left)
}

// Whether an instruction that didn't end the inner loop had the effect that it's meant to.
spec fn went_on(effect: Effect, before: [Word], after: [Word], at: Int) -> Bool {
  if effect is :goes_to(next, write) {
    at == next and after == written(before, write)
  } else {
    effect is :other
  }
}

// Whether an instruction that's meant to make a call did, with a frame this far after the caller's.
spec fn called(effect: Effect, before: [Word], after: [Word], at: Int, offset: Int) -> Bool {
  :calls(entry, link, back, write) = effect else return true
  at == entry
    and offset == link + 1
    and after == written(written(before, write), Write { to: link, word: back | (Int(link) << 32) })
}

// Makes a claim of a fact at the place where it's called.
inline fn holds(fact: ProofOnly<Bool>) {
  proved require fact
}

// Where a frame returns to, and which of its caller's registers holds this word.
inline fn return_link(address: Int, register: Register) -> Word { address | (Int(register) << 32) }

// Ends the frame at `base`, and returns its caller's next instruction and base.
inline fn give_back(edit registers: [Word], base: Int, result: Word) -> (Int, Int) {
  link = replace(edit registers[base - 1], result)
  (link & 0xffff_ffff, base - 1 - (link >> 32))
}
