// Reading a paused run is as quick as reading any other. Reading takes none of the machine's steps,
// so these tests rely on stet's own limit on a test's time.
import holes { Loop, Machine, Piece, Variable }
import ../samples/pieces { add_sum }
import ./helpers/machines { settle }
import ./helpers/reading { seen, short, shown }

// Adds a line that counts the divisors of 360. Its blank is to be filled with `n`.
fn add_count(edit m: Machine, n: Variable, blank: Piece) -> Variable {
  i = m.variable("i", :number)
  divides = m.binary(m.binary(m.number(360), :remainder, m.get(i)), :equal, m.number(0))
  body = m.if_else(divides, m.binary(m.get(n), :add, m.number(1)), blank)
  cycle = Loop { each: i, over: m.number(100_000), so_far: n, start: m.number(0), body }
  m.line("count", :number, m.repeat(cycle))
}

test "a short form is quick at each pause while a long loop is resumed" {
  set_time_limit(90s)
  var m = Machine.new()
  (n, blank) = (m.variable("n", :number), m.hole())
  count = add_count(edit m, n, blank)
  total = add_sum(edit m, 100_000, m.get(count))
  expect settle(edit m) == :finished

  m.fill(blank, m.get(n))
  while m.run(10_000) == :paused { expect not short(m, total).is_empty() }
  expect shown(m, count) == "24" and short(m, total) == "2400000"
}

test "the descriptions of many visits that see a long loop are quick at each pause" {
  set_time_limit(90s)
  var m = Machine.new()
  (n, blank, other) = (m.variable("n", :number), m.hole(), m.hole())
  _ = add_count(edit m, n, blank)
  add_sum(edit m, 10_000, other)
  expect settle(edit m) == :finished

  m.fill(blank, m.get(n))
  while m.run(10_000) == :paused { expect seen(m, other).size == 10_000 }
  expect seen(m, other).all(visit => visit.starts_with("count=24 "))
}
