// A line that fills the memory is given up, and the others go on.
import holes { Machine }
import ./helpers { seen, shown }
import ./hungry { endless_list, endless_visits, settle, sum }

test "a line that fills the memory with visits stops no line above or below it" {
  set_time_limit(120s)
  var m = Machine.new()
  i = m.variable("i", :number)
  long = m.line("long", :number, sum(edit m, i, 20_000_000, m.get(i)))
  a = m.line("a", :number, endless_visits(edit m, m.number(1), m.hole()))
  expect settle(edit m) == :out_of_memory
  expect shown(m, long) == "200000010000000" and shown(m, a) == "(out of memory)"

  start = m.steps()
  (k, blank) = (m.variable("k", :number), m.hole())
  b = m.line("b", :number, m.let(k, m.number(7), m.binary(m.get(k), :add, blank)))
  expect settle(edit m) == :out_of_memory
  expect seen(m, blank) == ["long=200000010000000 a=(out of memory) k=7"]

  m.fill(blank, m.number(1))
  expect settle(edit m) == :out_of_memory and shown(m, b) == "8"
  expect m.steps() - start < 100_000
}

test "lines go on however many have been given up" {
  set_time_limit(120s)
  var m = Machine.new()
  f = m.function([m.variable("n", :number)], :number)
  m.fill(m.body(f), m.call(f, [m.hole()]))
  lines = List.filled_by(10, n => {
    call = m.line("call", :number, m.call(f, [m.number(n)]))
    two = m.line("two", :number, m.binary(m.number(1), :add, m.number(1)))
    expect settle(edit m) == :out_of_memory
    (call, two)
  })

  for (call, two) in lines {
    expect shown(m, call) == "(out of memory)" and shown(m, two) == "2"
  }
}

test "a list that grows without end stops only its own line" {
  set_time_limit(120s)
  var m = Machine.new()
  a = m.line("a", :number, endless_list(edit m))
  expect settle(edit m) == :out_of_memory and shown(m, a) == "(out of memory)"

  later = m.line("later", :number, m.binary(m.number(1), :add, m.number(1)))
  expect settle(edit m) == :out_of_memory and shown(m, later) == "2"
}
