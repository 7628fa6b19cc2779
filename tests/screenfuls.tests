// A screenful of short forms takes about as long as reading its sums once. Reading takes none of
// the machine's steps, so these tests rely on stet's own limit on a test's time.
import holes { Loop, Machine, Piece, Value, Variable }
import random
import ../samples/pieces { add_sum, summing }
import ./helpers/machines { settle }
import ./helpers/reading { blank }

// The results of these lines, and then the variables at each visit to a hole.
fn screenful(m: Machine, lines: [Variable], hole: Piece) -> List<Value> {
  seen = m.visits(hole).flat_map(visit => m.variables_at(visit).map(binding => binding.value))
  lines.filter_map(line => m.result(line)) + seen
}

test "a long sum is read once for all the visits that see it" {
  set_time_limit(90s)
  var m = Machine.new()
  (i, start, hole) = (m.variable("i", :number), m.hole(), m.hole())
  cycle = summing(edit m, i, m.number(2_000_000), m.get(i), start)
  lines = [m.line("a", :number, m.repeat(cycle)), add_sum(edit m, 100, hole)]
  expect settle(edit m) == :finished

  // Each visit sees `a`, `sum` and `i`.
  waiting = m.short_forms(screenful(m, lines, hole))
  expect waiting.size == 302 and waiting[0] == "2000001000000 + {blank(start)}"
  for visit in 0..100 { expect waiting[2 + 3 * visit] == waiting[0] }

  m.fill(start, m.number(1))
  expect settle(edit m) == :finished
  known = m.short_forms(screenful(m, lines, hole))
  for visit in 0..100 { expect known[2 + 3 * visit] == "2000001000001" }
}

// Every visit sees another sum, which shares nearly all its cells with the rest.
test "sums that overlap are read once, in any order, and each gets its own text" {
  set_time_limit(90s)
  var m = Machine.new(), rng = random.new(each(0..8))
  (i, so_far, hole) = (m.variable("i", :number), m.variable("sum", :number), m.hole())
  above = add_sum(edit m, 20_000, m.hole())
  var terms: List<Piece> = [m.get(so_far), hole]
  for variable in [i, so_far, above] {
    if rng.chance(0.5) { terms.push(m.get(variable)) }
  }

  rng.shuffle(edit terms)
  var body = terms[0]
  for term in terms[1..] { body = m.binary(body, :add, term) }
  cycle = Loop { each: i, over: m.number(20_000), so_far, start: m.get(above), body }
  line = m.line("line", :number, m.repeat(cycle))
  expect settle(edit m) == :finished

  var values = screenful(m, [line], hole)
  if rng.chance(0.5) { values.reverse() } else if rng.chance(0.5) { rng.shuffle(edit values) }
  texts = m.short_forms(values)
  for _ in 0..10 {
    index = rng.below(values.size)
    expect texts[index] == m.short_form(values[index])
  }
}
