// Edits to a program that has filled the memory, and edits that fill it with what they leave.
import holes { Machine, Number, Options, max_number }
import ../samples/pieces { add_depth, add_slow, repeated_sum, sum, summing }
import ./helpers/hungry { Hunger, hungry_piece }
import ./helpers/machines { settle, small_machine }
import ./helpers/reading { seen, shown }

test "taking out an endless piece and a given-up one lets the run finish" {
  set_time_limit(120s)
  var m = Machine.new()
  (n, i) = (m.variable("n", :number), m.variable("i", :number))
  f = m.function([n], :number)
  m.fill(m.body(f), m.call(f, [m.hole()]))
  a = m.line("a", :number, m.call(f, [m.number(1)]))
  count = m.number(100_000_000_000_000_000)
  spin = m.line("spin", :number, m.repeat(summing(edit m, i, count, m.get(i))))
  b = m.line("b", :number, m.binary(m.get(a), :add, m.number(1)))
  expect m.run(100_000_000) == :paused and shown(m, a) == "(out of memory)"

  m.replace(m.body(f), m.get(n))
  m.replace(count, m.number(10))
  expect m.run() == :finished and m.holes().is_empty()
  expect [a, spin, b].map(line => shown(m, line)) == ["1", "55", "2"]
}

test "a loop of many visits can be changed a thousand times" {
  set_time_limit(120s)
  var m = Machine.new()
  (i, hole) = (m.variable("i", :number), m.hole())
  var count = m.number(100_000)
  total = m.line("total", :number, m.repeat(summing(edit m, i, count, hole)))
  expect settle(edit m) == :finished
  for passes in 100_001..=101_000 {
    next = m.number(Number(passes))
    m.replace(count, next)
    count = next
    expect settle(edit m) == :finished
  }

  expect m.visits(hole).size == 101_000
  m.fill(hole, m.get(i))
  expect settle(edit m) == :finished and shown(m, total) == "5100550500"
}

test "a line that fills the memory in any way can be removed at any moment" {
  var m = small_machine()
  hole = m.hole()
  _ = m.line("fits", :number, repeated_sum(edit m, 500, hole))
  hungry = m.line("hungry", :number, hungry_piece(edit m, each(Hunger.all)))
  while m.run(97) == :paused {
    var edited = copy m
    edited.remove_line(hungry)
    expect edited.run() == :finished and edited.visits(hole).size == 500
  }

  m.remove_line(hungry)
  expect m.run() == :finished and m.visits(hole).size == 500
}

test "so can one whose visits are being searched for the earliest" {
  var m = small_machine()
  (i, f) = (m.variable("i", :number), m.function([m.variable("n", :number)], :number))
  _ = m.line("fits", :number, sum(edit m, i, 300, m.call(f, [m.get(i)])))
  hungry = m.line("hungry", :number, sum(edit m, i, max_number, m.call(f, [m.get(i)])))
  while m.run(300) == :paused {
    var edited = copy m
    edited.remove_line(hungry)
    expect edited.run() == :finished and edited.visits(m.body(f)).size == 300
  }
}

test "a line that others crowded out comes back once they're removed" {
  var m = small_machine()
  (i, hole) = (m.variable("i", :number), m.hole())
  _ = m.line("largest", :number, sum(edit m, i, 700, hole))
  others = List.filled_by(3, _ => m.line("other", :number, sum(edit m, i, 500, m.hole())))
  expect m.run() == :out_of_memory

  // It doesn't wait for the others to be done.
  is_endless = each(false, true)
  if is_endless {
    _ = m.line("endless", :number, sum(edit m, i, max_number, m.number(0)))
  }

  for other in others { m.remove_line(other) }
  expect m.run(100_000) == if is_endless { :paused } else { :finished }
  expect m.visits(hole).size == 700
}

test "so does one that needs over half the memory, when removing a line is the only edit" {
  var m = small_machine()
  (i, hole) = (m.variable("i", :number), m.hole())
  _ = m.line("largest", :number, sum(edit m, i, 1200, hole))
  expect m.run() == :finished
  other = m.line("other", :number, sum(edit m, i, 900, m.hole()))
  expect m.run() == :out_of_memory and m.visits(hole).size == 1

  m.remove_line(other)
  expect m.run() == :finished and m.visits(hole).size == 1200
}

test "what a given-up line kept goes when it's touched, and stays when another line is" {
  var m = small_machine()
  (n, hole, one, zero) = (m.variable("n", :number), m.hole(), m.number(1), m.number(0))
  f = m.function([n], :number)
  m.fill(m.body(f), m.let(m.variable("unused", :number), hole, m.call(f, [m.get(n)])))
  _ = m.line("a", :number, m.binary(m.binary(m.number(1), :divide, zero), :add, m.call(f, [one])))
  b = m.line("b", :number, m.call(f, [m.number(2)]))
  expect m.run() == :out_of_memory and seen(m, hole) == ["n=1", "n=2"] and m.faults().size == 1
  visit = m.visits(hole)[0]

  m.replace(one, m.number(3))
  m.replace(zero, m.number(1))
  expect seen(m, hole) == ["n=2"] and m.faults().is_empty() and shown(m, b) == "(out of memory)"
  expect m.variables_at(visit).map(binding => m.describe(binding.value)) == ["(gone)"]
  expect m.run() == :out_of_memory and seen(m, hole) == ["n=3", "n=2"] and m.faults().is_empty()
}

test "a number that's on show while the run starts over goes when its line is touched" {
  var m = small_machine()
  one = m.number(1)
  long = m.line("long", :number, repeated_sum(edit m, 100_000, one))
  m.run()
  hungry = m.line("hungry", :number, hungry_piece(edit m, :pairs))
  while shown(m, hungry) != "(out of memory)" { m.run(100) }
  expect shown(m, long) == "100000"

  m.replace(one, m.number(2))
  expect shown(m, long) == "…"
  expect m.run() == :out_of_memory and shown(m, long) == "200000"
}

test "a deep recursion isn't given up for what an edit left behind" {
  var m = small_machine()
  earlier = m.line("earlier", :number, repeated_sum(edit m, 800, m.hole()))
  expect m.run() == :finished
  m.remove_line(earlier)

  f = add_depth(edit m, m.number(0))
  deep = m.line("deep", :number, m.call(f, [m.number(10_000)]))
  expect m.run() == :finished and shown(m, deep) == "10000"
}

test "a line can be put back after the memory has filled with old copies of another" {
  var m = small_machine()
  (a, b) = (m.line("a", :number, m.hole()), m.line("b", :number, m.number(3)))
  three = m.remove_line(b)
  for _ in 0..1000 {
    _ = m.remove_line(a)
    m.restore_line(a, m.get(b))
    expect m.run() == :finished
  }

  m.restore_line(b, three, above: a)
  expect m.run() == :finished and shown(m, a) == "3"
}

test "many edits between two runs don't fill the memory, however much uses what they change" {
  var m = Machine.new(Options { max_memory: 10_000_000 })
  slow = add_slow(edit m)
  var number = m.number(0), deep = number
  for _ in 0..100 { deep = m.unary(:negate, deep) }
  f = m.function([], :number)
  m.fill(m.body(f), deep)
  var last = m.line("first", :number, m.call(f, []))
  for _ in 0..1000 {
    last = m.line("next", :number, m.binary(m.get(last), :add, m.number(1)))
  }

  expect settle(edit m) == :finished

  start = m.steps()
  for value in 1..=10_000 {
    next = m.number(Number(value))
    m.replace(number, next)
    number = next
  }

  expect shown(m, last) == "…" and m.run() == :finished and shown(m, last) == "11000"
  expect shown(m, slow) == "832040" and m.steps() - start < 10_000
}

test "a number that's on show after such copies were freed goes when its line is touched" {
  var m = small_machine()
  (one, two) = (m.number(1), m.number(2))
  (a, b) = (m.line("a", :number, m.hole()), m.line("b", :number, m.unary(:negate, one)))
  for _ in 0..1000 {
    m.run()
    m.restore_line(a, m.remove_line(a))
    var edited = copy m
    edited.replace(one, two)
    expect shown(m, b) == "-1" and shown(edited, b) == "…"
  }
}
