// Which line is given up when the memory fills, and that the others go on.
import holes { Machine, Options }
import ../../samples/pieces { add_comparison, add_depth, add_sum, add_total, repeated_sum, sum }
import ../helpers/hungry { Hunger, endless_list, endless_visits, hungry_piece }
import ../helpers/machines { settle, small_machine }
import ../helpers/reading { seen, shown }

test "a line that fills the memory with visits stops no line above or below it" {
  set_time_limit(120s)
  var m = Machine.new()
  i = m.variable("i", :number)
  long = m.line("long", :number, sum(edit m, i, 20_000_000, m.get(i)))
  hole = m.hole()
  a = m.line("a", :number, endless_visits(edit m, m.number(1), hole))
  expect settle(edit m) == :out_of_memory
  expect shown(m, long) == "200000010000000" and shown(m, a) == "(out of memory)"
  expect seen(m, hole) == ["n=1"]

  start = m.steps()
  (k, blank) = (m.variable("k", :number), m.hole())
  b = m.line("b", :number, m.let(k, m.number(7), m.binary(m.get(k), :add, blank)))
  expect settle(edit m) == :out_of_memory
  expect seen(m, blank) == ["long=200000010000000 a=(out of memory) k=7"]

  m.fill(blank, m.number(1))
  expect settle(edit m) == :out_of_memory and shown(m, b) == "8"
  expect m.steps() - start < 100_000
}

test "lines go on however many have been given up" {
  set_time_limit(120s)
  var m = Machine.new()
  hole = m.hole()
  f = m.function([m.variable("n", :number)], :number)
  m.fill(m.body(f), m.call(f, [hole]))
  lines = List.filled_by(10, n => {
    call = m.line("call", :number, m.call(f, [m.number(n)]))
    two = m.line("two", :number, m.binary(m.number(1), :add, m.number(1)))
    expect settle(edit m) == :out_of_memory
    (call, two)
  })

  expect seen(m, hole) == List.filled_by(10, n => "n={n}")
  for (call, two) in lines {
    expect shown(m, call) == "(out of memory)" and shown(m, two) == "2"
  }
}

test "a list that grows without end stops only its own line" {
  set_time_limit(120s)
  var m = Machine.new()
  a = m.line("a", :number, endless_list(edit m))
  expect settle(edit m) == :out_of_memory and shown(m, a) == "(out of memory)"

  later = m.line("later", :number, m.binary(m.number(1), :add, m.number(1)))
  expect settle(edit m) == :out_of_memory and shown(m, later) == "2"
}

test "the line that takes the most is given up, and not the one that takes the last byte" {
  var m = small_machine()
  i = m.variable("i", :number)
  (many, few) = (m.hole(), m.hole())
  large = m.line("large", :number, sum(edit m, i, 1500, many))
  expect m.run() == :finished

  _ = m.line("small", :number, sum(edit m, i, 500, few))
  expect m.run() == :out_of_memory
  expect shown(m, large) == "(out of memory)" and m.visits(few).size == 500
}

test "a filling that multiplies one line's visits gets that line given up first" {
  var m = small_machine()
  (i, many, few) = (m.variable("i", :number), m.hole(), m.hole())
  large = m.line("large", :number, sum(edit m, i, 1100, many))
  small = m.line("small", :number, sum(edit m, i, 50, few))
  expect m.run() == :finished

  var filling = m.hole()
  for _ in 0..200 { filling = m.unary(:negate, filling) }
  m.fill(few, filling)
  while m.run(100) == :paused { expect shown(m, large) != "(out of memory)" }
  expect shown(m, small) == "(out of memory)" and m.visits(many).size == 1100
}

test "a line that needs one that was given up waits, and its holes before that are visited" {
  var m = small_machine()
  a = m.line("a", :number, hungry_piece(edit m, each(Hunger.all)))
  (before, after) = (m.hole(), m.hole())
  doubled = m.binary(m.get(a), :multiply, m.number(2))
  b = m.line("b", :list(:number), m.list([before, doubled, after]))
  expect m.run() == :out_of_memory and shown(m, b) == "…"
  expect seen(m, before) == ["a=(out of memory)"] and m.visits(after).is_empty()
}

test "giving up a recursion repeats no other line's work" {
  var m = small_machine()
  i = m.variable("i", :number)
  _ = m.line("long", :number, sum(edit m, i, 1_000_000, m.get(i)))
  m.run()

  start = m.steps()
  _ = m.line("endless", :number, hungry_piece(edit m, :calls))
  expect m.run() == :out_of_memory and m.steps() - start < 50_000
}

test "recursions with no way out are given up, and other lines can still be edited" {
  var m = small_machine()
  f = m.function([], :number)
  m.fill(m.body(f), m.binary(m.number(1), :add, m.call(f, [])))
  endless = List.filled_by(3, _ => m.line("endless", :number, m.call(f, [])))
  hole = m.hole()
  other = m.line("other", :number, m.binary(hole, :add, m.number(1)))
  expect m.run() == :out_of_memory
  expect endless.all(line => shown(m, line) == "(out of memory)")

  m.fill(hole, repeated_sum(edit m, 1000, m.number(2)))
  expect m.run() == :out_of_memory and shown(m, other) == "2001"
}

test "a line with too much suspended work is given up" {
  var m = small_machine()
  hole = m.hole()
  long = m.line("long", :number, repeated_sum(edit m, 1_000_000, hole))
  other = m.line("other", :number, m.number(1))
  expect m.run() == :out_of_memory and m.run() == :out_of_memory
  expect shown(m, other) == "1" and shown(m, long) == "(out of memory)"
  expect seen(m, hole) == ["sum=0 i=1"]
}

test "a filling that would multiply the visits past the limit gets its line given up" {
  var m = small_machine()
  hole = m.hole()
  a = m.line("a", :number, repeated_sum(edit m, 1000, hole))
  expect m.run() == :finished

  inner = m.hole()
  var filling = inner
  for _ in 0..20 { filling = m.binary(filling, :add, m.hole()) }
  m.fill(hole, filling)
  expect m.run() == :out_of_memory and m.run() == :out_of_memory
  expect shown(m, a) == "(out of memory)" and seen(m, inner) == ["sum=0 i=1"]
}

test "a recursion with no way out doesn't stop the machine through the lines that need it" {
  var m = small_machine()
  f = m.function([], :number)
  endless = m.line("endless", :number, m.call(f, []))
  next = m.line("next", :number, m.binary(m.get(endless), :add, m.number(1)))
  m.run()

  m.fill(m.body(f), m.binary(m.number(1), :add, m.call(f, [])))
  _ = m.line("a", :number, repeated_sum(edit m, 10_000, m.get(next)))
  m.run()

  other = m.line("other", :number, repeated_sum(edit m, 1000, m.number(2)))
  expect m.run() == :out_of_memory and shown(m, other) == "2000"
}

test "a deep recursion that has ended doesn't get a later line given up" {
  var m = small_machine()
  f = add_depth(edit m, m.number(0))
  deep = m.line("deep", :number, m.call(f, [m.number(8000)]))
  expect m.run() == :finished and shown(m, deep) == "8000"

  plain = m.line("plain", :number, repeated_sum(edit m, 50_000, m.number(1)))
  endless = m.line("endless", :number, m.call(f, [m.number(-1)]))
  expect m.run() == :out_of_memory and shown(m, endless) == "(out of memory)"
  expect shown(m, plain) == "50000"
}

test "a comparison of long texts gets its answer, at whichever pause another line fills the memory" {
  var m = small_machine()
  same = add_comparison(edit m, 500, m.text("a"))
  while m.run(100) == :paused {
    var edited = copy m
    hole = edited.hole()
    long = add_sum(edit edited, 1_000_000, hole)
    expect settle(edit edited) == :out_of_memory and shown(edited, long) == "(out of memory)"
    expect shown(edited, same) == "true" and seen(edited, hole) == ["same=true sum=0 i=1"]
  }
}

test "a loop is given up for one visit too many, since a run has to end within the limit" {
  var m = small_machine()
  (hole, fits) = (m.hole(), each(true, false))
  add_sum(edit m, if fits { 1923 } else { 1924 }, hole)
  expect settle(edit m) == if fits { :finished } else { :out_of_memory }
  expect m.visits(hole).size == if fits { 1923 } else { 1 }
}

test "a recursion may go a little over the limit on the way, but is given up past that" {
  var m = small_machine()
  (total, fits) = (add_total(edit m), each(true, false))
  deep = m.line("deep", :number, m.call(total, [m.number(if fits { 13_000 } else { 14_000 })]))
  expect settle(edit m) == if fits { :finished } else { :out_of_memory }
  expect shown(m, deep) == if fits { "84506500" } else { "(out of memory)" }
}

test "with no memory at all, only a line that has to suspend work is given up" {
  var m = Machine.new(Options { max_memory: 0 })
  two = m.line("two", :number, m.binary(m.number(1), :add, m.number(1)))
  expect settle(edit m) == :finished and shown(m, two) == "2"

  hole = m.hole()
  total = add_sum(edit m, 3, hole)
  expect settle(edit m) == :out_of_memory and shown(m, total) == "(out of memory)"
  expect seen(m, hole) == ["two=2 sum=0 i=1"]

  m.fill(hole, m.number(5))
  expect settle(edit m) == :finished and shown(m, two) == "2" and shown(m, total) == "15"
}
