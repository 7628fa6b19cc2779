// A line that was given up to make room for others comes back once they no longer need it.
import holes { Machine, Number, Piece, Variable }
import ./helpers { shown }
import ./hungry { add_slow, add_sum, settle, sum }

// Adds the sum of `i * blank`.
fn add_products(edit m: Machine, passes: Number, blank: Piece) -> ignorable Variable {
  i = m.variable("i", :number)
  m.line("products", :number, sum(edit m, i, passes, m.binary(m.get(i), :multiply, blank)))
}

test "a recursion with no base case is the only line that ends up given up" {
  set_time_limit(120s)
  var m = Machine.new()
  blanks = [m.hole(), m.hole()]
  for blank in blanks { add_products(edit m, 1_000_000, blank) }
  expect settle(edit m) == :finished

  n = m.variable("n", :number)
  f = m.function([n], :number)
  again = m.call(f, [m.binary(m.get(n), :subtract, m.number(1))])
  m.fill(m.body(f), m.binary(m.get(n), :add, again))
  r = m.line("r", :number, m.call(f, [m.number(1)]))
  expect settle(edit m) == :out_of_memory and shown(m, r) == "(out of memory)"
  expect blanks.all(blank => m.visits(blank).size == 1_000_000)

  m.replace(m.body(f), m.get(n))
  expect settle(edit m) == :finished and shown(m, r) == "1"
  expect blanks.all(blank => m.visits(blank).size == 1_000_000)

  m.remove_line(r)
  expect settle(edit m) == :finished and blanks.all(blank => m.visits(blank).size == 1_000_000)
}

test "a line of over half the memory comes back when another's blank is filled" {
  set_time_limit(120s)
  var m = Machine.new()
  (first, second) = (m.hole(), m.hole())
  add_products(edit m, 1_200_000, first)
  b = add_products(edit m, 1_000_000, second)
  expect settle(edit m) == :out_of_memory

  m.fill(second, m.number(2))
  expect settle(edit m) == :finished and shown(m, b) == "1000001000000"
  expect m.visits(first).size == 1_200_000
}

test "it comes back when the oversized lines beside it are removed" {
  set_time_limit(120s)
  var m = Machine.new()
  blank = m.hole()
  add_products(edit m, 1_200_000, blank)
  oversized = List.filled_by(3, _ => add_sum(edit m, 3_000_000, m.text("x")))
  expect settle(edit m) == :out_of_memory

  for line in oversized { m.remove_line(line) }
  expect settle(edit m) == :finished and m.visits(blank).size == 1_200_000
}

// Takes a machine with a line that can't fit.
fn steps_to_settle(edit m: Machine) -> Int {
  start = m.steps()
  expect settle(edit m) == :out_of_memory
  m.steps() - start
}

test "small edits beside a line that can't fit take a few steps" {
  set_time_limit(120s)
  var m = Machine.new()
  add_sum(edit m, 3_000_000, m.hole())
  slow = add_slow(edit m)
  expect settle(edit m) == :out_of_memory and shown(m, slow) == "832040"

  one = m.number(1)
  small = m.line("small", :number, m.binary(m.number(1), :add, one))
  expect steps_to_settle(edit m) < 100
  m.replace(one, m.number(2))
  expect steps_to_settle(edit m) < 100 and shown(m, small) == "3"
  m.remove_line(small)
  expect steps_to_settle(edit m) < 100
}
