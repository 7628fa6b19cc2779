// Times the machine on programs that are far larger than a child's. Build it with optimization.
import holes { Machine, Piece, Variable, max_number }
import ../samples/pieces { add_slow, repeated_sum, sum }

const passes = 1_000_000

fn main() {
  fibonacci()
  arithmetic()
  many_visits()
  one_visit()
  many_lines()
  endless_recursion()
  endless_visits()
}

fn fibonacci() {
  var m = Machine.new()
  time("fibonacci(35)", edit m, add_slow(edit m, 35))
}

fn arithmetic() {
  var m = Machine.new()
  i = m.variable("i", :number)
  line = m.line("a", :number, sum(edit m, i, 20 * passes, term(edit m, i)))
  time("a loop of 20 million passes", edit m, line)
}

fn many_visits() {
  var m = Machine.new()
  i = m.variable("i", :number)
  hole = m.hole()
  line = m.line("a", :number, sum(edit m, i, passes, hole))
  time("a million visits to a hole", edit m, line)
  m.fill(hole, term(edit m, i))
  time("  resuming them", edit m, line)
}

fn one_visit() {
  var m = Machine.new()
  i = m.variable("i", :number)
  hole = m.hole()
  line = m.line("a", :number, m.binary(hole, :add, sum(edit m, i, 20 * passes, term(edit m, i))))
  time("a hole beside that loop", edit m, line)
  m.fill(hole, m.number(1))
  time("  resuming it", edit m, line)
}

fn many_lines() {
  var m = Machine.new()
  hole = m.hole()
  var line = m.line("a", :number, hole)
  for _ in 0..100_000 {
    line = m.line("a", :number, m.binary(m.get(line), :add, m.number(1)))
  }

  time("100,000 lines that need one hole", edit m, line)
  m.fill(hole, m.number(0))
  time("  resuming them", edit m, line)
}

fn endless_recursion() {
  var m = Machine.new()
  f = m.function([], :number)
  m.fill(m.body(f), m.binary(m.number(1), :add, m.call(f, [])))
  time("filling the memory with calls", edit m, m.line("a", :number, m.call(f, [])))
}

fn endless_visits() {
  var m = Machine.new()
  line = m.line("a", :number, repeated_sum(edit m, max_number, m.hole()))
  time("filling the memory with visits", edit m, line)
}

// if i % 3 == 0 then i * 2 else i - 1
fn term(edit m: Machine, i: Variable) -> Piece {
  is_third = m.binary(m.binary(m.get(i), :remainder, m.number(3)), :equal, m.number(0))
  doubled = m.binary(m.get(i), :multiply, m.number(2))
  m.if_else(is_third, doubled, m.binary(m.get(i), :subtract, m.number(1)))
}

fn time(title: Str, edit m: Machine, line: Variable) {
  steps = m.steps()
  start = Clock.monotonic()
  while m.run() == :paused {}
  took = "{Clock.monotonic() - start}"
  result = m.describe(m.result(line) else panic("it's a line"), 50)
  Console.print(
    "{title.pad_end(34)}{took.pad_start(14)}{"{m.steps() - steps}".pad_start(11)} steps  {result}"
  )
}
