import ../samples/pieces { add_depth, repeated_sum }
import ./helpers/machines { small_machine }
import ./helpers/reading { seen, shown }

test "recursions with no way out are given up, and other lines can still be edited" {
  var m = small_machine()
  f = m.function([], :number)
  m.fill(m.body(f), m.binary(m.number(1), :add, m.call(f, [])))
  endless = List.filled_by(3, _ => m.line("endless", :number, m.call(f, [])))
  hole = m.hole()
  other = m.line("other", :number, m.binary(hole, :add, m.number(1)))
  expect m.run() == :out_of_memory
  expect endless.all(line => shown(m, line) == "(out of memory)")

  m.fill(hole, repeated_sum(edit m, 1000, m.number(2)))
  expect m.run() == :out_of_memory and shown(m, other) == "2001"
}

test "a call that's its function's last work takes no memory" {
  var m = small_machine()
  f = m.function([], :number)
  m.fill(m.body(f), m.call(f, []))
  _ = m.line("endless", :number, m.call(f, []))
  expect m.run(200_000) == :paused
}

test "a line with too much suspended work is given up" {
  var m = small_machine()
  hole = m.hole()
  long = m.line("long", :number, repeated_sum(edit m, 1_000_000, hole))
  other = m.line("other", :number, m.number(1))
  expect m.run() == :out_of_memory and m.run() == :out_of_memory
  expect shown(m, other) == "1" and shown(m, long) == "(out of memory)"
  expect seen(m, hole) == ["sum=0 i=1"]
}

test "work isn't suspended on a value that another line is about to have" {
  var m = small_machine()
  slow = m.line("slow", :number, repeated_sum(edit m, 10_000, m.number(1)))
  a = m.line("a", :number, repeated_sum(edit m, 10_000, m.get(slow)))
  expect m.run() == :finished and shown(m, a) == "100000000"
}

test "resumed work isn't suspended on a value that an earlier part of its line is about to have" {
  var m = small_machine()
  x = m.variable("x", :number)
  outer = m.hole()
  inner = m.hole()
  later = m.hole()
  a = m.line("a", :number, m.let(x, outer, later))
  m.run()
  m.fill(outer, m.binary(inner, :add, m.number(1)))
  m.run()

  // The visit to `inner` is the newer one, and is filled last, but has to run first.
  m.fill(later, repeated_sum(edit m, 10_000, m.get(x)))
  m.fill(inner, m.number(1))
  expect m.run() == :finished and shown(m, a) == "20000"
}

test "a filling that would multiply the visits past the limit gets its line given up" {
  var m = small_machine()
  hole = m.hole()
  a = m.line("a", :number, repeated_sum(edit m, 1000, hole))
  expect m.run() == :finished

  inner = m.hole()
  var filling = inner
  for _ in 0..20 { filling = m.binary(filling, :add, m.hole()) }
  m.fill(hole, filling)
  expect m.run() == :out_of_memory and m.run() == :out_of_memory
  expect shown(m, a) == "(out of memory)" and seen(m, inner) == ["sum=0 i=1"]
}

test "work isn't suspended on a value that's waiting for a slow line" {
  var m = small_machine()
  hole = m.hole()
  slow = m.line("slow", :number, hole)
  next = m.line("next", :number, m.binary(m.get(slow), :add, m.number(1)))
  m.run()

  m.fill(hole, repeated_sum(edit m, 10_000, m.number(1)))
  a = m.line("a", :number, repeated_sum(edit m, 10_000, m.get(next)))
  expect m.run() == :finished and shown(m, a) == "100010000"
}

test "a recursion with no way out doesn't stop the machine through the lines that need it" {
  var m = small_machine()
  f = m.function([], :number)
  endless = m.line("endless", :number, m.call(f, []))
  next = m.line("next", :number, m.binary(m.get(endless), :add, m.number(1)))
  m.run()

  m.fill(m.body(f), m.binary(m.number(1), :add, m.call(f, [])))
  _ = m.line("a", :number, repeated_sum(edit m, 10_000, m.get(next)))
  m.run()

  other = m.line("other", :number, repeated_sum(edit m, 1000, m.number(2)))
  expect m.run() == :out_of_memory and shown(m, other) == "2000"
}

test "a deep recursion that has ended doesn't get a later line given up" {
  var m = small_machine()
  f = add_depth(edit m, m.number(0))
  deep = m.line("deep", :number, m.call(f, [m.number(8000)]))
  expect m.run() == :finished and shown(m, deep) == "8000"

  plain = m.line("plain", :number, repeated_sum(edit m, 50_000, m.number(1)))
  endless = m.line("endless", :number, m.call(f, [m.number(-1)]))
  expect m.run() == :out_of_memory and shown(m, endless) == "(out of memory)"
  expect shown(m, plain) == "50000"
}
