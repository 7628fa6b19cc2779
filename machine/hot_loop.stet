// Runs the instructions whose operands are known and that go as usual.
part of interpreter

import ./bytecode { is_among }
import ./numbers { Number }
import ./store { Store, empty_list }

// Why the hot loop stopped.
type Exit = finished | out_of_steps | out_of_room | unusual

// Stops at any unusual instruction, having counted its step. Returns why it stopped, and how many
// steps are left.
fn Thread.run_known(edit self, code: Code, edit store: Store, steps: Int) -> (Exit, Int) {
  instructions = code.instructions[..]
  edit registers = @registers[..]
  var at = Int(@next), base = Int(@base), steps_left = steps, exit = Exit.unusual
  loop {
    if steps_left <= 0 {
      exit = :out_of_steps
      break
    }

    steps_left -= 1
    match instructions[at] {
      :constant(to, word) => registers[base + to] = word
      :move(to, from) => registers[base + to] = registers[base + from]
      :add(o) => {
        registers[base + o.to] =
          words.add(registers[base + o.left], registers[base + o.right]) else break
      }
      :subtract(o) => {
        left = Number.of(registers[base + o.left]) else break
        right = Number.of(registers[base + o.right]) else break
        registers[base + o.to] = numbers.subtract(left, right) else break
      }
      :multiply(o) => {
        left = Number.of(registers[base + o.left]) else break
        right = Number.of(registers[base + o.right]) else break
        registers[base + o.to] = numbers.multiply(left, right) else break
      }
      :divide(o) => {
        left = Number.of(registers[base + o.left]) else break
        right = Number.of(registers[base + o.right]) else break
        registers[base + o.to] = numbers.divide(left, right) else break
      }
      :remainder(o) => {
        left = Number.of(registers[base + o.left]) else break
        right = Number.of(registers[base + o.right]) else break
        registers[base + o.to] = numbers.remainder(left, right) else break
      }
      :compare(orderings, o) => {
        left = Number.of(registers[base + o.left]) else break
        right = Number.of(registers[base + o.right]) else break
        registers[base + o.to] = Int(is_among(orderings, left, right))
      }
      :add_constant(to, from, constant) => {
        registers[base + to] = words.add(registers[base + from], constant) else break
      }
      :multiply_constant(to, from, right) => {
        left = Number.of(registers[base + from]) else break
        registers[base + to] = numbers.multiply(left, right) else break
      }
      :divide_constant(to, from, right) => {
        left = Number.of(registers[base + from]) else break
        registers[base + to] = numbers.divide(left, right) else break
      }
      :remainder_constant(to, from, right) => {
        left = Number.of(registers[base + from]) else break
        registers[base + to] = numbers.remainder(left, right) else break
      }
      :multiply_add(to, from, factor, addend) => {
        left = Number.of(registers[base + from]) else break
        product = numbers.multiply(left, factor) else break
        registers[base + to] = numbers.add(product, addend) else break
      }
      :shift(to, from, bits) => {
        left = registers[base + from]
        if not is_known(left) { break }
        registers[base + to] = left >> bits
      }
      :prepend(o) => {
        registers[base + o.to] = store.prepend(registers[base + o.left], registers[base + o.right])
      }
      :append(register) => {
        list = base + register
        is_first = registers[list] == empty_list
        last = if is_first { empty_list } else { registers[list + 1] }
        registers[list + 1] = store.append(last, registers[list + 2])
        if is_first { registers[list] = registers[list + 1] }
      }
      :jump(target) => {
        at = target
        continue
      }
      :if_less(otherwise, first, second) => {
        (left, right) = (registers[base + first], registers[base + second])
        if not is_known(left) or not is_known(right) { break }
        if left >= right {
          at = otherwise
          continue
        }
      }
      :if_equal(otherwise, first, second) => {
        (left, right) = (registers[base + first], registers[base + second])
        if not is_known(left) or not is_known(right) { break }
        if left != right {
          at = otherwise
          continue
        }
      }
      :if_less_constant(otherwise, first, right) => {
        left = registers[base + first]
        if not is_known(left) { break }
        if left >= right {
          at = otherwise
          continue
        }
      }
      :if_equal_constant(otherwise, first, right) => {
        left = registers[base + first]
        if not is_known(left) { break }
        if left != right {
          at = otherwise
          continue
        }
      }
      :if_remainder(otherwise, first, second, wanted) => {
        left = Number.of(registers[base + first]) else break
        right = Number.of(registers[base + second]) else break
        if (numbers.remainder(left, right) else break) != wanted {
          at = otherwise
          continue
        }
      }
      :if_remainder_constant(otherwise, first, wanted, right) => {
        left = Number.of(registers[base + first]) else break
        if (numbers.remainder(left, right) else break) != wanted {
          at = otherwise
          continue
        }
      }
      :if_low_bits(otherwise, first, wanted, mask) => {
        left = registers[base + first]
        if not is_known(left) { break }
        if left & mask != wanted {
          at = otherwise
          continue
        }
      }
      :split(halves, otherwise) => {
        list = registers[base + halves.list]
        if not is_known(list) { break }
        pair = store.pair(list) else {
          at = otherwise
          continue
        }

        registers[base + halves.first] = pair.first
        registers[base + halves.rest] = pair.rest
      }
      :count(counter, limit, otherwise) => {
        times = Number.of(registers[base + limit]) else break
        if registers[base + counter] >= times {
          at = otherwise
          continue
        }

        registers[base + counter] += 1
      }
      :count_again(counter, limit, body) => if registers[base + counter] < registers[base + limit] {
        registers[base + counter] += 1
        at = body
        continue
      }
      :call(to, entry) => {
        registers[base + to] = return_link(at + 1, to)
        base += Int(to) + 1
        at = entry
        if base + code.frame_size <= registers.size { continue }
        exit = :out_of_room
        break
      }
      :give_back(result) => {
        (at, base) = give_back(edit registers, base, registers[base + result])
        continue
      }
      :add_and_jump(to, from, constant, target) => {
        registers[base + to] = words.add(registers[base + from], constant) else break
        at = target
        continue
      }
      :add_and_call(to, from, constant, link, entry) => {
        registers[base + to] = words.add(registers[base + from], constant) else break
        registers[base + link] = return_link(at + 2, link)
        base += Int(link) + 1
        at = entry
        if base + code.frame_size <= registers.size { continue }
        exit = :out_of_room
        break
      }
      :move_and_call(to, from, link, entry) => {
        registers[base + to] = registers[base + from]
        registers[base + link] = return_link(at + 2, link)
        base += Int(link) + 1
        at = entry
        if base + code.frame_size <= registers.size { continue }
        exit = :out_of_room
        break
      }
      :give_back_sum(left, right) => {
        sum = words.add(registers[base + left], registers[base + right]) else break
        (at, base) = give_back(edit registers, base, sum)
        continue
      }
      :give_back_pair(first, rest) => {
        list = store.prepend(registers[base + first], registers[base + rest])
        (at, base) = give_back(edit registers, base, list)
        continue
      }
      :finish => {
        exit = :finished
        break
      }
      :recall(_, _) | :calculate | :defer | :link(_) => break
    }

    at += 1
  }

  @next = u32(at)
  @base = u32(base)
  (exit, steps_left)
}

// Where a frame returns to, and which of its caller's registers holds this word.
inline fn return_link(address: Int, register: Register) -> Word { address + (Int(register) << 32) }

// Ends the frame at `base`, and returns its caller's next instruction and base.
inline fn give_back(edit registers: [Word], base: Int, result: Word) -> (Int, Int) {
  link = replace(edit registers[base - 1], result)
  (link & 0xffff_ffff, base - 1 - (link >> 32))
}
