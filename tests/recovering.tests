// An edit that makes the program fit brings the answers, whatever ran out of memory before.
import holes { Function, Machine, Piece, Variable }
import ../samples/pieces { add_depth, add_fibonacci, add_sum, add_total, repeated_sum, sum }
import ./helpers/hungry { Hunger, hungry_piece }
import ./helpers/machines { settle, small_machine }
import ./helpers/reading { seen, shown }

test "a long loop gets its answer once its marked piece is replaced" {
  set_time_limit(120s)
  var m = Machine.new()
  (i, marked) = (m.variable("i", :number), m.text("x"))
  total = m.line("total", :number, sum(edit m, i, 3_000_000, marked))
  twice = m.line("twice", :number, m.binary(m.get(total), :multiply, m.number(2)))
  results = [total, twice].map(line => m.result(line) else panic("it's a line"))
  expect settle(edit m) == :out_of_memory

  later = m.line("later", :number, m.binary(m.number(1), :add, m.number(1)))
  expect settle(edit m) == :out_of_memory and shown(m, later) == "2"
  expect seen(m, marked) == ["sum=0 i=1"]

  m.fill(marked, m.get(i))
  expect settle(edit m) == :finished
  expect shown(m, total) == "4500001500000" and shown(m, twice) == "9000003000000"
  expect results.map(result => m.describe(result)) == ["4500001500000", "9000003000000"]
}

// Adds a line for Fibonacci of 32, whose base case is this hole.
fn add_fibonacci_line(edit m: Machine, n: Variable, hole: Piece) -> Variable {
  m.line("a", :number, m.call(add_fibonacci(edit m, n, hole), [m.number(32)]))
}

test "Fibonacci gets its answer once its base case is filled, in long runs or short ones" {
  set_time_limit(120s)
  steps = each(10_000_000, 100_000)
  var m = Machine.new()
  (n, hole) = (m.variable("n", :number), m.hole())
  a = add_fibonacci_line(edit m, n, hole)
  expect settle(edit m, steps) == :out_of_memory

  m.fill(hole, m.get(n))
  expect settle(edit m, steps) == :finished and shown(m, a) == "2178309"
}

test "a loop whose body is built an operator at a time gets its answer" {
  set_time_limit(120s)
  var m = Machine.new()
  i = m.variable("i", :number)
  var hole = m.hole()
  total = m.line("total", :number, sum(edit m, i, 1_000_000, hole))
  _ = settle(edit m)
  for _ in 0..8 {
    next = m.hole()
    m.fill(hole, m.binary(m.get(i), :add, next))
    _ = settle(edit m)
    hole = next
  }

  m.fill(hole, m.number(1))
  expect settle(edit m) == :finished and shown(m, total) == "4000005000000"
}

test "another line's hole has just one visit after that, which sees the answer" {
  set_time_limit(120s)
  var m = Machine.new()
  (n, hole) = (m.variable("n", :number), m.hole())
  _ = add_fibonacci_line(edit m, n, hole)
  (k, other) = (m.variable("k", :number), m.hole())
  _ = m.line("b", :number, m.let(k, m.number(7), m.binary(m.get(k), :add, other)))
  expect settle(edit m) == :out_of_memory

  m.fill(hole, m.get(n))
  expect settle(edit m) == :finished and seen(m, other) == ["a=2178309 k=7"]
}

test "filling another line's hole brings the answer of a loop that needed it" {
  var m = small_machine()
  hole = m.hole()
  source = m.line("source", :number, hole)
  relay = m.line("relay", :number, m.binary(m.get(source), :add, m.number(1)))
  total = m.line("total", :number, repeated_sum(edit m, 10_000, m.get(relay)))
  expect m.run() == :out_of_memory

  m.fill(hole, m.number(2))
  expect m.run() == :finished and shown(m, total) == "30000"
}

test "a line that others crowded out comes back once their holes are filled" {
  var m = small_machine()
  i = m.variable("i", :number)
  holes = List.filled_by(4, _ => m.hole())
  for index, passes in [700, 500, 500, 500] {
    _ = m.line("line", :number, sum(edit m, i, passes, holes[index]))
    m.run()
  }

  expect m.run() == :out_of_memory and m.visits(holes[0]).size == 1

  for hole in holes[1..] { m.fill(hole, m.number(1)) }
  expect m.run() == :finished and m.visits(holes[0]).size == 700
}

test "filling a hole that a given-up line never reached doesn't run it again" {
  var m = small_machine()
  (earlier, unreached) = (m.hole(), m.hole())
  _ = m.line("earlier", :number, earlier)
  _ = m.line("a", :number, m.binary(hungry_piece(edit m, each(Hunger.all)), :add, unreached))
  expect m.run() == :out_of_memory

  start = m.steps()
  for hole in [earlier, unreached] { m.fill(hole, m.number(1)) }
  expect m.run() == :out_of_memory and m.steps() - start < 5
}

test "a line that fits comes back once those that crowded it out have been given up" {
  var m = small_machine()
  holes = [m.hole(), m.hole()]
  for index, passes in [770, 580] {
    _ = m.line("fits", :number, repeated_sum(edit m, passes, holes[index]))
  }

  expect m.run() == :finished

  hunger = each(Hunger.all)
  hungry = List.filled_by(10, _ => m.line("hungry", :number, hungry_piece(edit m, hunger)))
  expect m.run() == :out_of_memory and hungry.all(line => shown(m, line) == "(out of memory)")
  expect holes.map(hole => m.visits(hole).size) == [770, 580]
}

// Recurses as deep as its argument, and takes 5,000 passes of a loop there.
fn add_recursion(edit m: Machine) -> Function {
  add_depth(edit m, repeated_sum(edit m, 5000, m.number(0)))
}

test "recursions that fit one after another all end, though a filling starts them together" {
  var m = small_machine()
  (f, hole) = (add_recursion(edit m), m.hole())
  depth = m.line("depth", :number, hole)
  lines = List.filled_by(4, place => {
    delay = repeated_sum(edit m, 100_000 * place, m.number(0))
    is_deep = m.binary(m.binary(delay, :add, m.get(depth)), :greater, m.number(0))
    m.line("line", :number, m.if_else(is_deep, m.call(f, [m.get(depth)]), m.number(0)))
  })

  expect m.run() == :finished

  m.fill(hole, m.number(5000))
  expect m.run() == :finished and lines.all(line => shown(m, line) == "5000")
}

test "so do those that are added one by one, each while the last is at its deepest" {
  var m = small_machine()
  f = add_recursion(edit m)
  lines = List.filled_by(4, _ => {
    m.run(5000)
    m.line("line", :number, m.call(f, [m.number(5000)]))
  })

  expect m.run() == :finished and lines.all(line => shown(m, line) == "5000")
}

test "a line isn't tried for ever if it fits only while those that need it wait" {
  var m = small_machine()
  (i, x) = (m.variable("i", :number), m.variable("x", :number))
  a = m.line("a", :number, m.let(x, sum(edit m, i, 800, m.hole()), m.number(1)))
  holes = [m.hole(), m.hole()]
  for hole in holes {
    is_one = m.binary(m.get(a), :equal, m.number(1))
    _ = m.line("needy", :number, m.if_else(is_one, sum(edit m, i, 650, hole), m.number(0)))
  }

  expect m.run() == :out_of_memory and shown(m, a) == "(out of memory)"

  // Its line is waiting, and so it has no visits now.
  m.fill(holes[0], m.number(1))
  expect m.run() == :finished and m.visits(holes[1]).size == 650
}

test "nor is one that's the largest whenever it wakes several recursions" {
  var m = small_machine()
  (f, i, x) = (add_recursion(edit m), m.variable("i", :number), m.variable("x", :number))
  a = m.line("a", :number, m.let(x, sum(edit m, i, 800, m.hole()), m.number(5000)))
  for _ in 0..3 { _ = m.line("needy", :number, m.call(f, [m.get(a)])) }
  expect m.run() == :out_of_memory and shown(m, a) == "(out of memory)"
}

test "deep recursions all end once the oversized loops below them are removed" {
  set_time_limit(120s)
  var m = Machine.new()
  (total, hole, has_loop) = (add_total(edit m), m.hole(), each(false, true))
  deep = List.filled_by(if has_loop { 2 } else { 3 }, _ => {
    m.line("deep", :number, m.call(total, [m.number(6_000_000)]))
  })

  oversized = List.filled_by(4, _ => add_sum(edit m, 3_000_000, m.hole()))
  if has_loop { add_sum(edit m, 1_200_000, hole) }
  expect settle(edit m) == :out_of_memory

  for line in oversized { m.remove_line(line) }
  expect settle(edit m) == :finished and deep.all(line => shown(m, line) == "18000003000000")
  expect not has_loop or m.visits(hole).size == 1_200_000
}
