// Edits that fill the memory with the work and the nodes that they leave behind.
import holes { Machine, Number, Options }
import ../../samples/pieces { add_depth, add_slow, repeated_sum, summing }
import ../helpers/machines { settle, small_machine }
import ../helpers/reading { shown }

test "a loop of many visits can be changed a thousand times" {
  set_time_limit(120s)
  var m = Machine.new()
  (i, hole) = (m.variable("i", :number), m.hole())
  var count = m.number(100_000)
  total = m.line("total", :number, m.repeat(summing(edit m, i, count, hole)))
  expect settle(edit m) == :finished
  for passes in 100_001..=101_000 {
    next = m.number(Number(passes))
    m.replace(count, next)
    count = next
    expect settle(edit m) == :finished
  }

  expect m.visits(hole).size == 101_000
  m.fill(hole, m.get(i))
  expect settle(edit m) == :finished and shown(m, total) == "5100550500"
}

test "a deep recursion isn't given up for what an edit left behind" {
  var m = small_machine()
  earlier = m.line("earlier", :number, repeated_sum(edit m, 800, m.hole()))
  expect m.run() == :finished
  m.remove_line(earlier)

  f = add_depth(edit m, m.number(0))
  deep = m.line("deep", :number, m.call(f, [m.number(10_000)]))
  expect m.run() == :finished and shown(m, deep) == "10000"
}

test "a line can be put back after the memory has filled with old copies of another" {
  var m = small_machine()
  (a, b) = (m.line("a", :number, m.hole()), m.line("b", :number, m.number(3)))
  three = m.remove_line(b)
  for _ in 0..1000 {
    _ = m.remove_line(a)
    m.restore_line(a, m.get(b))
    expect m.run() == :finished
  }

  m.restore_line(b, three, above: a)
  expect m.run() == :finished and shown(m, a) == "3"
}

test "many edits between two runs don't fill the memory, however much uses what they change" {
  var m = Machine.new(Options { max_memory: 10_000_000 })
  slow = add_slow(edit m)
  var number = m.number(0), deep = number
  for _ in 0..100 { deep = m.unary(:negate, deep) }
  f = m.function([], :number)
  m.fill(m.body(f), deep)
  var last = m.line("first", :number, m.call(f, []))
  for _ in 0..1000 {
    last = m.line("next", :number, m.binary(m.get(last), :add, m.number(1)))
  }

  expect settle(edit m) == :finished

  start = m.steps()
  for value in 1..=10_000 {
    next = m.number(Number(value))
    m.replace(number, next)
    number = next
  }

  expect shown(m, last) == "…" and m.run() == :finished and shown(m, last) == "11000"
  expect shown(m, slow) == "832040" and m.steps() - start < 10_000
}

test "a number that's on show after old copies of a line were freed goes when its line is touched" {
  var m = small_machine()
  (one, two) = (m.number(1), m.number(2))
  (a, b) = (m.line("a", :number, m.hole()), m.line("b", :number, m.unary(:negate, one)))
  for _ in 0..1000 {
    m.run()
    m.restore_line(a, m.remove_line(a))
    var edited = copy m
    edited.replace(one, two)
    expect shown(m, b) == "-1" and shown(edited, b) == "…"
  }
}
