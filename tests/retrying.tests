// A line that was given up to make room for others comes back once they no longer need it.
import holes { Machine, Number, Piece, Variable }
import random
import ../samples/pieces { add_fibonacci, add_slow, add_sum, repeated_sum, sum }
import ./helpers/hungry { Hunger }
import ./helpers/loads { Load, Loads, Need, Recursion, max_memory }
import ./helpers/machines { settle, small_machine }
import ./helpers/reading { shown }

// Adds the sum of `i * blank`.
fn add_products(edit m: Machine, passes: Number, blank: Piece) -> ignorable Variable {
  i = m.variable("i", :number)
  m.line("products", :number, sum(edit m, i, passes, m.binary(m.get(i), :multiply, blank)))
}

test "a recursion with no base case is the only line that ends up given up" {
  set_time_limit(120s)
  var m = Machine.new()
  blanks = [m.hole(), m.hole()]
  for blank in blanks { add_products(edit m, 1_000_000, blank) }
  expect settle(edit m) == :finished

  n = m.variable("n", :number)
  f = m.function([n], :number)
  again = m.call(f, [m.binary(m.get(n), :subtract, m.number(1))])
  m.fill(m.body(f), m.binary(m.get(n), :add, again))
  r = m.line("r", :number, m.call(f, [m.number(1)]))
  expect settle(edit m) == :out_of_memory and shown(m, r) == "(out of memory)"
  expect blanks.all(blank => m.visits(blank).size == 1_000_000)

  m.replace(m.body(f), m.get(n))
  expect settle(edit m) == :finished and shown(m, r) == "1"
  expect blanks.all(blank => m.visits(blank).size == 1_000_000)

  m.remove_line(r)
  expect settle(edit m) == :finished and blanks.all(blank => m.visits(blank).size == 1_000_000)
}

test "a line of over half the memory comes back when another's blank is filled" {
  set_time_limit(120s)
  var m = Machine.new()
  (first, second) = (m.hole(), m.hole())
  add_products(edit m, 1_200_000, first)
  b = add_products(edit m, 1_000_000, second)
  expect settle(edit m) == :out_of_memory

  m.fill(second, m.number(2))
  expect settle(edit m) == :finished and shown(m, b) == "1000001000000"
  expect m.visits(first).size == 1_200_000
}

test "it comes back when the oversized lines beside it are removed" {
  set_time_limit(120s)
  var m = Machine.new()
  blank = m.hole()
  add_products(edit m, 1_200_000, blank)
  oversized = List.filled_by(3, _ => add_sum(edit m, 3_000_000, m.text("x")))
  expect settle(edit m) == :out_of_memory

  for line in oversized { m.remove_line(line) }
  expect settle(edit m) == :finished and m.visits(blank).size == 1_200_000
}

// Takes a machine with a line that can't fit.
fn steps_to_settle(edit m: Machine) -> Int {
  start = m.steps()
  expect settle(edit m) == :out_of_memory
  m.steps() - start
}

test "small edits beside a line that can't fit take a few steps" {
  set_time_limit(120s)
  var m = Machine.new()
  add_sum(edit m, 3_000_000, m.hole())
  slow = add_slow(edit m)
  expect settle(edit m) == :out_of_memory and shown(m, slow) == "832040"

  one = m.number(1)
  small = m.line("small", :number, m.binary(m.number(1), :add, one))
  expect steps_to_settle(edit m) < 100
  m.replace(one, m.number(2))
  expect steps_to_settle(edit m) < 100 and shown(m, small) == "3"
  m.remove_line(small)
  expect steps_to_settle(edit m) < 100
}

test "filling or removing a smaller loop doesn't rerun a line that can't fit even alone" {
  var m = small_machine()
  blank = m.hole()
  smaller = add_sum(edit m, 80, blank)
  add_sum(edit m, 3000, m.hole())
  expect settle(edit m) == :out_of_memory

  if each(true, false) { m.fill(blank, m.number(1)) } else { m.remove_line(smaller) }
  expect steps_to_settle(edit m) < 200
}

test "but one that only just fits alone comes back when a tiny loop goes" {
  var m = small_machine()
  (few, many) = (m.hole(), m.hole())
  tiny = add_sum(edit m, 5, few)
  add_sum(edit m, 1920, many)
  expect settle(edit m) == :out_of_memory

  if each(true, false) { m.fill(few, m.number(1)) } else { m.remove_line(tiny) }
  expect settle(edit m) == :finished and m.visits(many).size == 1920
}

test "fillings that can't have freed enough room don't start the run over" {
  var m = small_machine()
  (many, one) = (m.hole(), m.hole())
  large = m.binary(repeated_sum(edit m, 800, many), :add, one)
  _ = m.line("large", :number, large)
  add_sum(edit m, 3000, m.hole())
  expect settle(edit m) == :out_of_memory

  // These resume much work between them, but only in lines that have been added since.
  var other = copy m
  for _ in 0..5 {
    blank = other.hole()
    add_sum(edit other, 100, blank)
    expect steps_to_settle(edit other) < 1000
    other.fill(blank, other.number(1))
    expect steps_to_settle(edit other) < 1000
  }

  // These are in the line that has the room, but resume little.
  m.fill(one, m.number(1))
  expect steps_to_settle(edit m) < 10
  m.fill(many, m.unary(:negate, m.hole()))
  expect steps_to_settle(edit m) < 10
}

test "trying 30 lines that share a blank comes to an end, and filling it brings them all" {
  set_time_limit(300s)
  var m = Machine.new()
  (n, blank) = (m.variable("n", :number), m.hole())
  fib = add_fibonacci(edit m, n, blank)
  lines = List.filled_by(30, _ => m.line("line", :number, m.call(fib, [m.number(25)])))
  expect steps_to_settle(edit m) < 500_000_000

  m.fill(blank, m.get(n))
  expect settle(edit m) == :finished and lines.all(line => shown(m, line) == "75025")
}

fn random_load(edit rng: random.Rng) -> Load {
  bytes = rng.below(max_memory * [5, 30, 60, 110][rng.below(4)] / 100)
  match rng.below(7) {
    0 => :hungry(Hunger.all[rng.below(Hunger.all.size)])
    1 => :recursion(Recursion { bytes: 2 * bytes, delay: 0, need: Need.all[rng.below(3)] })
    else => :visits(bytes)
  }
}

// Every line is run again once old copies of edited ones outweigh the program. With this function,
// which nothing calls, they never do.
fn add_ballast(edit m: Machine) {
  f = m.function([], :list(:number))
  m.fill(m.body(f), m.list(List.filled_by(1000, _ => m.number(0))))
}

fn check_retries(seed: Int) {
  var rng = random.new(seed)
  var program = Loads.new(rng.below(max_memory * 2 / 3), 1 << (2 + rng.below(6)))
  add_ballast(edit program.machine)
  for _ in 0..16 {
    position = rng.below(max(program.lines.size, 1))
    match if program.lines.is_empty() { 0 } else { rng.below(6) } {
      0..=2 => program.add(random_load(edit rng))
      3 => program.remove(position)
      4 => program.change(position, random_load(edit rng))
      else => program.mend(position)
    }

    program.machine.run(rng.below(1 << rng.below(16)))
    if rng.chance(0.7) and settle(edit program.machine) == :out_of_memory {
      check_no_room(program)
      check_small_edits(edit program.machine)
    }
  }
}

// No given-up line fits beside those that are on show, even on a fresh machine. Whether a recursion
// that ends does so depends on when it runs, so this waits until those are gone.
fn check_no_room(program: Loads) {
  if program.lines.any(line => line.load is :recursion(_)) { return }
  on_show = program.lines.filter(line => not program.is_given_up(line.variable))
  if program.is_given_up(program.first) {
    var fresh = program.afresh(on_show, max_memory)
    expect settle(edit fresh.machine) == :out_of_memory
    return
  }

  for line in program.lines.filter(line => program.is_given_up(line.variable)) {
    var fresh = program.afresh(on_show + [line], max_memory)
    expect settle(edit fresh.machine) == :out_of_memory
  }
}

fn check_small_edits(edit m: Machine) {
  (blank, one) = (m.hole(), m.number(1))
  small = m.line("small", :number, blank)
  expect steps_to_settle(edit m) < 10
  m.fill(blank, m.binary(m.number(1), :add, one))
  expect steps_to_settle(edit m) < 10
  m.replace(one, m.number(2))
  expect steps_to_settle(edit m) < 10
  m.remove_line(small)
  expect steps_to_settle(edit m) < 10
}

test "a line stays given up only while there's no room, and small edits stay small" (seed: Int) {
  set_time_limit(120s)
  check_retries(seed)
}

test "that's so in a fixed set of sessions" {
  set_time_limit(120s)
  check_retries(each(0..50))
}
