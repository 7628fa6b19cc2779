// A given-up line comes back once it has been mended, or the others no longer need its room.
import holes { Machine, Number, Piece, Variable, max_number }
import ../../samples/pieces { add_fibonacci, add_sum, repeated_sum, sum, summing }
import ../helpers/hungry { Hunger, hungry_piece }
import ../helpers/machines { settle, small_machine }
import ../helpers/reading { seen, shown }

test "a long loop gets its answer once its marked piece is replaced" {
  set_time_limit(120s)
  var m = Machine.new()
  (i, marked) = (m.variable("i", :number), m.text("x"))
  total = m.line("total", :number, sum(edit m, i, 3_000_000, marked))
  twice = m.line("twice", :number, m.binary(m.get(total), :multiply, m.number(2)))
  results = [total, twice].map(line => m.result(line) else panic("it's a line"))
  expect settle(edit m) == :out_of_memory

  later = m.line("later", :number, m.binary(m.number(1), :add, m.number(1)))
  expect settle(edit m) == :out_of_memory and shown(m, later) == "2"
  expect seen(m, marked) == ["sum=0 i=1"]

  m.fill(marked, m.get(i))
  expect settle(edit m) == :finished
  expect shown(m, total) == "4500001500000" and shown(m, twice) == "9000003000000"
  expect results.map(result => m.describe(result)) == ["4500001500000", "9000003000000"]
}

// Adds a line for Fibonacci of 32, whose base case is this hole.
fn add_fibonacci_line(edit m: Machine, n: Variable, hole: Piece) -> Variable {
  m.line("a", :number, m.call(add_fibonacci(edit m, n, hole), [m.number(32)]))
}

test "Fibonacci gets its answer once its base case is filled, in long runs or short ones" {
  set_time_limit(120s)
  steps = each(10_000_000, 100_000)
  var m = Machine.new()
  (n, hole) = (m.variable("n", :number), m.hole())
  a = add_fibonacci_line(edit m, n, hole)
  expect settle(edit m, steps) == :out_of_memory

  m.fill(hole, m.get(n))
  expect settle(edit m, steps) == :finished and shown(m, a) == "2178309"
}

test "a loop whose body is built an operator at a time gets its answer" {
  set_time_limit(120s)
  var m = Machine.new()
  i = m.variable("i", :number)
  var hole = m.hole()
  total = m.line("total", :number, sum(edit m, i, 1_000_000, hole))
  _ = settle(edit m)
  for _ in 0..8 {
    next = m.hole()
    m.fill(hole, m.binary(m.get(i), :add, next))
    _ = settle(edit m)
    hole = next
  }

  m.fill(hole, m.number(1))
  expect settle(edit m) == :finished and shown(m, total) == "4000005000000"
}

test "once a given-up line comes back, a hole below it has one visit, which sees its answer" {
  set_time_limit(120s)
  var m = Machine.new()
  (n, hole) = (m.variable("n", :number), m.hole())
  _ = add_fibonacci_line(edit m, n, hole)
  (k, other) = (m.variable("k", :number), m.hole())
  _ = m.line("b", :number, m.let(k, m.number(7), m.binary(m.get(k), :add, other)))
  expect settle(edit m) == :out_of_memory

  m.fill(hole, m.get(n))
  expect settle(edit m) == :finished and seen(m, other) == ["a=2178309 k=7"]
}

test "filling another line's hole brings the answer of a loop that needed it" {
  var m = small_machine()
  hole = m.hole()
  source = m.line("source", :number, hole)
  relay = m.line("relay", :number, m.binary(m.get(source), :add, m.number(1)))
  total = m.line("total", :number, repeated_sum(edit m, 10_000, m.get(relay)))
  expect m.run() == :out_of_memory

  m.fill(hole, m.number(2))
  expect m.run() == :finished and shown(m, total) == "30000"
}

test "taking out an endless piece and a given-up one lets the run finish" {
  set_time_limit(120s)
  var m = Machine.new()
  (n, i) = (m.variable("n", :number), m.variable("i", :number))
  f = m.function([n], :number)
  m.fill(m.body(f), m.call(f, [m.hole()]))
  a = m.line("a", :number, m.call(f, [m.number(1)]))
  count = m.number(100_000_000_000_000_000)
  spin = m.line("spin", :number, m.repeat(summing(edit m, i, count, m.get(i))))
  b = m.line("b", :number, m.binary(m.get(a), :add, m.number(1)))
  expect m.run(100_000_000) == :paused and shown(m, a) == "(out of memory)"

  m.replace(m.body(f), m.get(n))
  m.replace(count, m.number(10))
  expect m.run() == :finished and m.holes().is_empty()
  expect [a, spin, b].map(line => shown(m, line)) == ["1", "55", "2"]
}

test "a line that fills the memory in any way can be removed at any moment" {
  var m = small_machine()
  hole = m.hole()
  _ = m.line("fits", :number, repeated_sum(edit m, 500, hole))
  hungry = m.line("hungry", :number, hungry_piece(edit m, each(Hunger.all)))
  while m.run(97) == :paused {
    var edited = copy m
    edited.remove_line(hungry)
    expect edited.run() == :finished and edited.visits(hole).size == 500
  }

  m.remove_line(hungry)
  expect m.run() == :finished and m.visits(hole).size == 500
}

test "a line can be removed while its visits are being searched for the earliest" {
  var m = small_machine()
  (i, f) = (m.variable("i", :number), m.function([m.variable("n", :number)], :number))
  _ = m.line("fits", :number, sum(edit m, i, 300, m.call(f, [m.get(i)])))
  hungry = m.line("hungry", :number, sum(edit m, i, max_number, m.call(f, [m.get(i)])))
  while m.run(300) == :paused {
    var edited = copy m
    edited.remove_line(hungry)
    expect edited.run() == :finished and edited.visits(m.body(f)).size == 300
  }
}

test "a line that others crowded out comes back once their holes are filled" {
  var m = small_machine()
  i = m.variable("i", :number)
  holes = List.filled_by(4, _ => m.hole())
  for index, passes in [700, 500, 500, 500] {
    _ = m.line("line", :number, sum(edit m, i, passes, holes[index]))
    m.run()
  }

  expect m.run() == :out_of_memory and m.visits(holes[0]).size == 1

  for hole in holes[1..] { m.fill(hole, m.number(1)) }
  expect m.run() == :finished and m.visits(holes[0]).size == 700
}

test "a line that fits comes back once those that crowded it out have been given up" {
  var m = small_machine()
  holes = [m.hole(), m.hole()]
  for index, passes in [770, 580] {
    _ = m.line("fits", :number, repeated_sum(edit m, passes, holes[index]))
  }

  expect m.run() == :finished

  hunger = each(Hunger.all)
  hungry = List.filled_by(10, _ => m.line("hungry", :number, hungry_piece(edit m, hunger)))
  expect m.run() == :out_of_memory and hungry.all(line => shown(m, line) == "(out of memory)")
  expect holes.map(hole => m.visits(hole).size) == [770, 580]
}

test "a line that others crowded out comes back once they're removed" {
  var m = small_machine()
  (i, hole) = (m.variable("i", :number), m.hole())
  _ = m.line("largest", :number, sum(edit m, i, 700, hole))
  others = List.filled_by(3, _ => m.line("other", :number, sum(edit m, i, 500, m.hole())))
  expect m.run() == :out_of_memory

  // It doesn't wait for the others to be done.
  is_endless = each(false, true)
  if is_endless {
    _ = m.line("endless", :number, sum(edit m, i, max_number, m.number(0)))
  }

  for other in others { m.remove_line(other) }
  expect m.run(100_000) == if is_endless { :paused } else { :finished }
  expect m.visits(hole).size == 700
}

test "a line of over half the memory comes back when removing another is the only edit" {
  var m = small_machine()
  (i, hole) = (m.variable("i", :number), m.hole())
  _ = m.line("largest", :number, sum(edit m, i, 1200, hole))
  expect m.run() == :finished
  other = m.line("other", :number, sum(edit m, i, 900, m.hole()))
  expect m.run() == :out_of_memory and m.visits(hole).size == 1

  m.remove_line(other)
  expect m.run() == :finished and m.visits(hole).size == 1200
}

// Adds the sum of `i * blank`.
fn add_products(edit m: Machine, passes: Number, blank: Piece) -> ignorable Variable {
  i = m.variable("i", :number)
  m.line("products", :number, sum(edit m, i, passes, m.binary(m.get(i), :multiply, blank)))
}

test "a recursion with no base case is the only line that ends up given up" {
  set_time_limit(120s)
  var m = Machine.new()
  blanks = [m.hole(), m.hole()]
  for blank in blanks { add_products(edit m, 1_000_000, blank) }
  expect settle(edit m) == :finished

  n = m.variable("n", :number)
  f = m.function([n], :number)
  again = m.call(f, [m.binary(m.get(n), :subtract, m.number(1))])
  m.fill(m.body(f), m.binary(m.get(n), :add, again))
  r = m.line("r", :number, m.call(f, [m.number(1)]))
  expect settle(edit m) == :out_of_memory and shown(m, r) == "(out of memory)"
  expect blanks.all(blank => m.visits(blank).size == 1_000_000)

  m.replace(m.body(f), m.get(n))
  expect settle(edit m) == :finished and shown(m, r) == "1"
  expect blanks.all(blank => m.visits(blank).size == 1_000_000)

  m.remove_line(r)
  expect settle(edit m) == :finished and blanks.all(blank => m.visits(blank).size == 1_000_000)
}

test "a line of over half the memory comes back when another's blank is filled" {
  set_time_limit(120s)
  var m = Machine.new()
  (first, second) = (m.hole(), m.hole())
  add_products(edit m, 1_200_000, first)
  b = add_products(edit m, 1_000_000, second)
  expect settle(edit m) == :out_of_memory

  m.fill(second, m.number(2))
  expect settle(edit m) == :finished and shown(m, b) == "1000001000000"
  expect m.visits(first).size == 1_200_000
}

test "a line of over half the memory comes back when the oversized lines beside it are removed" {
  set_time_limit(120s)
  var m = Machine.new()
  blank = m.hole()
  add_products(edit m, 1_200_000, blank)
  oversized = List.filled_by(3, _ => add_sum(edit m, 3_000_000, m.text("x")))
  expect settle(edit m) == :out_of_memory

  for line in oversized { m.remove_line(line) }
  expect settle(edit m) == :finished and m.visits(blank).size == 1_200_000
}

test "a line that only just fits alone comes back when a tiny loop is filled or removed" {
  var m = small_machine()
  (few, many) = (m.hole(), m.hole())
  tiny = add_sum(edit m, 5, few)
  add_sum(edit m, 1920, many)
  expect settle(edit m) == :out_of_memory

  if each(true, false) { m.fill(few, m.number(1)) } else { m.remove_line(tiny) }
  expect settle(edit m) == :finished and m.visits(many).size == 1920
}
