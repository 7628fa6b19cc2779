// A screenful of short forms takes about as long as reading its sums once. Reading takes none of
// the machine's steps, so these tests rely on stet's own limit on a test's time.
import holes { Loop, Machine, Piece, Value, Variable }
import ./helpers { blank }
import ./hungry { add_sum, settle }

// The results of these lines, and then the variables at each visit to a hole.
fn screenful(m: Machine, lines: [Variable], hole: Piece) -> List<Value> {
  seen = m.visits(hole).flat_map(visit => m.variables_at(visit).map(binding => binding.value))
  lines.filter_map(line => m.result(line)) + seen
}

test "a long sum is read once for all the visits that see it" {
  var m = Machine.new()
  (i, so_far) = (m.variable("i", :number), m.variable("sum", :number))
  (start, hole) = (m.hole(), m.hole())
  body = m.binary(m.get(so_far), :add, m.get(i))
  cycle = Loop { each: i, over: m.number(2_000_000), so_far, start, body }
  lines = [m.line("a", :number, m.repeat(cycle)), add_sum(edit m, 100, hole)]
  expect settle(edit m) == :finished

  // Each visit sees `a`, `sum` and `i`.
  waiting = m.short_forms(screenful(m, lines, hole))
  expect waiting.size == 302 and waiting[0] == "2000001000000 + {blank(start)}"
  for visit in 0..100 { expect waiting[2 + 3 * visit] == waiting[0] }

  m.fill(start, m.number(1))
  expect settle(edit m) == :finished
  known = m.short_forms(screenful(m, lines, hole))
  for visit in 0..100 { expect known[2 + 3 * visit] == "2000001000001" }
}
