// A program that fits in half the memory finishes, even if its recursions fit only one at a time.
import holes { Machine }
import random
import ../../samples/pieces { add_sum, add_total, repeated_sum }
import ../helpers/hungry { Hunger, add_recursion }
import ../helpers/loads { Load, Loads, Need, Recursion, max_memory }
import ../helpers/machines { settle, small_machine }
import ../helpers/reading { shown }

test "recursions that fit one after another all end, though a filling starts them together" {
  var m = small_machine()
  (f, hole) = (add_recursion(edit m), m.hole())
  depth = m.line("depth", :number, hole)
  lines = List.filled_by(4, place => {
    delay = repeated_sum(edit m, 100_000 * place, m.number(0))
    is_deep = m.binary(m.binary(delay, :add, m.get(depth)), :greater, m.number(0))
    m.line("line", :number, m.if_else(is_deep, m.call(f, [m.get(depth)]), m.number(0)))
  })

  expect m.run() == :finished

  m.fill(hole, m.number(5000))
  expect m.run() == :finished and lines.all(line => shown(m, line) == "5000")
}

test "recursions all end if they're added one by one, each while the last is at its deepest" {
  var m = small_machine()
  f = add_recursion(edit m)
  lines = List.filled_by(4, _ => {
    m.run(5000)
    m.line("line", :number, m.call(f, [m.number(5000)]))
  })

  expect m.run() == :finished and lines.all(line => shown(m, line) == "5000")
}

test "deep recursions all end once the oversized loops below them are removed" {
  set_time_limit(120s)
  var m = Machine.new()
  (total, hole, has_loop) = (add_total(edit m), m.hole(), each(false, true))
  deep = List.filled_by(if has_loop { 2 } else { 3 }, _ => {
    m.line("deep", :number, m.call(total, [m.number(6_000_000)]))
  })

  oversized = List.filled_by(4, _ => add_sum(edit m, 3_000_000, m.hole()))
  if has_loop { add_sum(edit m, 1_200_000, hole) }
  expect settle(edit m) == :out_of_memory

  for line in oversized { m.remove_line(line) }
  expect settle(edit m) == :finished and deep.all(line => shown(m, line) == "18000003000000")
  expect not has_loop or m.visits(hole).size == 1_200_000
}

// Runs a random program of many recursions and loops, and then takes away its oversized lines.
// Returns whether a fresh machine with half the memory finished what was left.
fn check_survivors(seed: Int) -> Bool {
  var rng = random.new(seed), loads = List<Load>()
  (first_bytes, loop_bytes) = (rng.below(max_memory / 3), rng.below(max_memory / 8))
  (bytes, need) = (max_memory * 45 / 100 - first_bytes - loop_bytes, Need.all[rng.below(3)])
  for place in 0..2 + rng.below(8) {
    loads.push(:recursion(Recursion { bytes, delay: place * bytes / 8 * (seed & 1), need }))
  }

  loads.push(:visits(loop_bytes))
  for _ in 0..rng.below(8) { loads.push(:hungry(Hunger.all[rng.below(Hunger.all.size)])) }
  rng.shuffle(edit loads)

  var program = Loads.new(first_bytes, 1 << (4 + rng.below(6)))
  for load in loads { program.add(load) }
  _ = settle(edit program.machine)
  while program.lines.find_where(line => line.load is :hungry(_)) is some(position) {
    if rng.chance(0.5) { program.remove(position) } else { program.mend(position) }
    if rng.chance(0.2) { program.machine.run(1 << rng.below(20)) }
  }

  ending = settle(edit program.machine)
  var half = program.afresh(program.lines, max_memory / 2)
  fits = settle(edit half.machine) == :finished
  if fits {
    expect ending == :finished and program.outcomes() == half.outcomes()
  }

  fits
}

test "what fits in half the memory finishes, however many lines crowded it out" (seed: Int) {
  set_time_limit(120s)
  _ = check_survivors(seed)
}

test "fixed programs of many recursions finish if they fit in half the memory, as most do" {
  set_time_limit(120s)
  expect List.filled_by(100, seed => check_survivors(seed)).count(fits => fits) > 50
}

// They wait for the first line with all their calls made, and leave it no room.
test "recursions that shut out a line they need all end, whenever the program is edited" {
  var program = Loads.new(max_memory / 4, 64)
  for _ in 0..9 {
    program.add(:recursion(Recursion { bytes: max_memory / 10, delay: 0, need: :at_deepest }))
  }

  while program.machine.run(500) == :paused {
    var edited = copy program
    edited.remove(4)
    edited.add(:visits(1040))
    expect settle(edit edited.machine) == :finished
    outcomes = edited.outcomes()
    expect outcomes[..8].all(((_, result)) => result == "1") and outcomes[8].0 == 10
  }

  expect program.outcomes().all(((_, result)) => result == "1")
}
