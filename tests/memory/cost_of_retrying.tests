// Trying a given-up line again comes to an end, and small edits beside one stay quick.
import holes { Machine }
import ../../samples/pieces { add_fibonacci, add_slow, add_sum, repeated_sum, sum }
import ../helpers/hungry { Hunger, add_recursion, hungry_piece }
import ../helpers/machines { settle, small_machine, steps_to_settle }
import ../helpers/reading { shown }

test "small edits beside a line that can't fit take a few steps" {
  set_time_limit(120s)
  var m = Machine.new()
  add_sum(edit m, 3_000_000, m.hole())
  slow = add_slow(edit m)
  expect settle(edit m) == :out_of_memory and shown(m, slow) == "832040"

  one = m.number(1)
  small = m.line("small", :number, m.binary(m.number(1), :add, one))
  expect steps_to_settle(edit m) < 100
  m.replace(one, m.number(2))
  expect steps_to_settle(edit m) < 100 and shown(m, small) == "3"
  m.remove_line(small)
  expect steps_to_settle(edit m) < 100
}

test "filling or removing a smaller loop doesn't rerun a line that can't fit even alone" {
  var m = small_machine()
  blank = m.hole()
  smaller = add_sum(edit m, 80, blank)
  add_sum(edit m, 3000, m.hole())
  expect settle(edit m) == :out_of_memory

  if each(true, false) { m.fill(blank, m.number(1)) } else { m.remove_line(smaller) }
  expect steps_to_settle(edit m) < 200
}

test "fillings that can't have freed enough room don't start the run over" {
  var m = small_machine()
  (many, one) = (m.hole(), m.hole())
  large = m.binary(repeated_sum(edit m, 800, many), :add, one)
  _ = m.line("large", :number, large)
  add_sum(edit m, 3000, m.hole())
  expect settle(edit m) == :out_of_memory

  // These resume much work between them, but only in lines that have been added since.
  var other = copy m
  for _ in 0..5 {
    blank = other.hole()
    add_sum(edit other, 100, blank)
    expect steps_to_settle(edit other) < 1000
    other.fill(blank, other.number(1))
    expect steps_to_settle(edit other) < 1000
  }

  // These are in the line that has the room, but resume little.
  m.fill(one, m.number(1))
  expect steps_to_settle(edit m) < 10
  m.fill(many, m.unary(:negate, m.hole()))
  expect steps_to_settle(edit m) < 10
}

test "filling a hole that a given-up line never reached doesn't run it again" {
  var m = small_machine()
  (earlier, unreached) = (m.hole(), m.hole())
  _ = m.line("earlier", :number, earlier)
  _ = m.line("a", :number, m.binary(hungry_piece(edit m, each(Hunger.all)), :add, unreached))
  expect m.run() == :out_of_memory

  start = m.steps()
  for hole in [earlier, unreached] { m.fill(hole, m.number(1)) }
  expect m.run() == :out_of_memory and m.steps() - start < 5
}

test "a line isn't tried for ever if it fits only while those that need it wait" {
  var m = small_machine()
  (i, x) = (m.variable("i", :number), m.variable("x", :number))
  a = m.line("a", :number, m.let(x, sum(edit m, i, 800, m.hole()), m.number(1)))
  holes = [m.hole(), m.hole()]
  for hole in holes {
    is_one = m.binary(m.get(a), :equal, m.number(1))
    _ = m.line("needy", :number, m.if_else(is_one, sum(edit m, i, 650, hole), m.number(0)))
  }

  expect m.run() == :out_of_memory and shown(m, a) == "(out of memory)"

  // Its line is waiting, and so it has no visits now.
  m.fill(holes[0], m.number(1))
  expect m.run() == :finished and m.visits(holes[1]).size == 650
}

test "a line isn't tried for ever if it's the largest whenever it wakes several recursions" {
  var m = small_machine()
  (f, i, x) = (add_recursion(edit m), m.variable("i", :number), m.variable("x", :number))
  a = m.line("a", :number, m.let(x, sum(edit m, i, 800, m.hole()), m.number(5000)))
  for _ in 0..3 { _ = m.line("needy", :number, m.call(f, [m.get(a)])) }
  expect m.run() == :out_of_memory and shown(m, a) == "(out of memory)"
}

test "trying 30 lines that share a blank comes to an end, and filling it brings them all" {
  set_time_limit(300s)
  var m = Machine.new()
  (n, blank) = (m.variable("n", :number), m.hole())
  fib = add_fibonacci(edit m, n, blank)
  lines = List.filled_by(30, _ => m.line("line", :number, m.call(fib, [m.number(25)])))
  expect steps_to_settle(edit m) < 500_000_000

  m.fill(blank, m.get(n))
  expect settle(edit m) == :finished and lines.all(line => shown(m, line) == "75025")
}
