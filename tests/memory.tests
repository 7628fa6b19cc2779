import holes { Loop, Machine, Number, Options, Piece }
import ./helpers/reading { seen, shown }

fn small_machine() -> Machine {
  Machine.new(Options { max_memory: 200_000, steps_per_turn: 100 })
}

// Adds `term` to 0, this many times.
fn sum(edit m: Machine, times: Number, term: Piece) -> Piece {
  so_far = m.variable("total", :number)
  each = m.variable("i", :number)
  body = m.binary(m.get(so_far), :add, term)
  m.repeat(Loop { each, over: m.number(times), so_far, start: m.number(0), body })
}

test "recursions with no way out are given up, and other lines can still be edited" {
  var m = small_machine()
  f = m.function([], :number)
  m.fill(m.body(f), m.binary(m.number(1), :add, m.call(f, [])))
  endless = List.filled_by(3, _ => m.line("endless", :number, m.call(f, [])))
  hole = m.hole()
  other = m.line("other", :number, m.binary(hole, :add, m.number(1)))
  expect m.run() == :out_of_memory
  expect endless.all(line => shown(m, line) == "(out of memory)")

  m.fill(hole, sum(edit m, 1000, m.number(2)))
  expect m.run() == :out_of_memory and shown(m, other) == "2001"
}

test "a call that's its function's last work takes no memory" {
  var m = small_machine()
  f = m.function([], :number)
  m.fill(m.body(f), m.call(f, []))
  _ = m.line("endless", :number, m.call(f, []))
  expect m.run(200_000) == :paused
}

test "a line with too much suspended work is given up" {
  var m = small_machine()
  hole = m.hole()
  long = m.line("long", :number, sum(edit m, 1_000_000, hole))
  other = m.line("other", :number, m.number(1))
  expect m.run() == :out_of_memory and m.run() == :out_of_memory
  expect shown(m, other) == "1" and shown(m, long) == "(out of memory)"
  expect seen(m, hole) == ["total=0 i=1"]
}

test "work isn't suspended on a value that another line is about to have" {
  var m = small_machine()
  slow = m.line("slow", :number, sum(edit m, 10_000, m.number(1)))
  a = m.line("a", :number, sum(edit m, 10_000, m.get(slow)))
  expect m.run() == :finished and shown(m, a) == "100000000"
}

test "resumed work isn't suspended on a value that an earlier part of its line is about to have" {
  var m = small_machine()
  x = m.variable("x", :number)
  outer = m.hole()
  inner = m.hole()
  later = m.hole()
  a = m.line("a", :number, m.let(x, outer, later))
  m.run()
  m.fill(outer, m.binary(inner, :add, m.number(1)))
  m.run()

  // The visit to `inner` is the newer one, and is filled last, but has to run first.
  m.fill(later, sum(edit m, 10_000, m.get(x)))
  m.fill(inner, m.number(1))
  expect m.run() == :finished and shown(m, a) == "20000"
}

test "a filling that would multiply the visits past the limit gets its line given up" {
  var m = small_machine()
  hole = m.hole()
  a = m.line("a", :number, sum(edit m, 1000, hole))
  expect m.run() == :finished

  inner = m.hole()
  var filling = inner
  for _ in 0..20 { filling = m.binary(filling, :add, m.hole()) }
  m.fill(hole, filling)
  expect m.run() == :out_of_memory and m.run() == :out_of_memory
  expect shown(m, a) == "(out of memory)" and seen(m, inner) == ["total=0 i=1"]
}

test "work isn't suspended on a value that's waiting for a slow line" {
  var m = small_machine()
  hole = m.hole()
  slow = m.line("slow", :number, hole)
  next = m.line("next", :number, m.binary(m.get(slow), :add, m.number(1)))
  m.run()

  m.fill(hole, sum(edit m, 10_000, m.number(1)))
  a = m.line("a", :number, sum(edit m, 10_000, m.get(next)))
  expect m.run() == :finished and shown(m, a) == "100010000"
}

test "a recursion with no way out doesn't stop the machine through the lines that need it" {
  var m = small_machine()
  f = m.function([], :number)
  endless = m.line("endless", :number, m.call(f, []))
  next = m.line("next", :number, m.binary(m.get(endless), :add, m.number(1)))
  m.run()

  m.fill(m.body(f), m.binary(m.number(1), :add, m.call(f, [])))
  _ = m.line("a", :number, sum(edit m, 10_000, m.get(next)))
  m.run()

  other = m.line("other", :number, sum(edit m, 1000, m.number(2)))
  expect m.run() == :out_of_memory and shown(m, other) == "2000"
}

test "a deep recursion that has ended doesn't get a later line given up" {
  var m = small_machine()
  n = m.variable("n", :number)
  f = m.function([n], :number)
  again = m.binary(m.number(1), :add, m.call(f, [m.binary(m.get(n), :subtract, m.number(1))]))
  m.fill(m.body(f), m.if_else(m.binary(m.get(n), :equal, m.number(0)), m.number(0), again))
  deep = m.line("deep", :number, m.call(f, [m.number(8000)]))
  expect m.run() == :finished and shown(m, deep) == "8000"

  plain = m.line("plain", :number, sum(edit m, 50_000, m.number(1)))
  endless = m.line("endless", :number, m.call(f, [m.number(-1)]))
  expect m.run() == :out_of_memory and shown(m, endless) == "(out of memory)"
  expect shown(m, plain) == "50000"
}
