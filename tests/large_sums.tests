// Short forms of sums that have far more terms than cells, or totals that aren't Numbers.
import big { Integer }
import holes { Loop, Machine, Number, Piece, Variable, max_number }
import random
import ../samples/pieces { sum }
import ./helpers/machines { settle }
import ./helpers/reading { blank, short }

// Adds a line that starts `sum` at `number + rest`, and has this many passes of `sum + sum`.
fn add_doubling(edit m: Machine, number: Number, rest: Piece, passes: Number) -> Variable {
  (i, so_far) = (m.variable("i", :number), m.variable("sum", :number))
  start = m.binary(m.number(number), :add, rest)
  body = m.binary(m.get(so_far), :add, m.get(so_far))
  m.line("line", :number, m.repeat(Loop { each: i, over: m.number(passes), so_far, start, body }))
}

fn many(hole: Piece) -> Text { "{blank(hole)} + {blank(hole)} + {blank(hole)} + …" }

test "a total of more than 18 digits is exact, and isn't a fault" {
  var m = Machine.new()
  (i, a, sign) = (m.variable("i", :number), m.hole(), each(1, -1))
  term = m.binary(a, :add, m.number(Number(sign * max_number)))
  line = m.line("line", :number, sum(edit m, i, 100, term))
  expect settle(edit m) == :finished
  expect short(m, line) == "{sign * max_number}00 + {many(a)}" and m.faults().is_empty()
}

test "a sum that's doubled again and again counts every term" {
  var m = Machine.new()
  a = m.hole()
  line = add_doubling(edit m, 1, a, 130)
  expect settle(edit m) == :finished
  expect short(m, line) == "1361129467683753853853498429727072845824 + {many(a)}"
}

test "a total is left out if it runs further past the width than a number could" {
  var m = Machine.new()
  a = m.hole()
  (long, number) = (add_doubling(edit m, 1, a, 130), add_doubling(edit m, -max_number, m.hole(), 0))
  expect settle(edit m) == :finished and short(m, number, 0) == "{-max_number} + …"
  expect short(m, long, 21) == "1361129467683753853853498429727072845824 + … + … + … + …"
  expect short(m, long, 20) == "… + {many(a)}"
}

test "at any width, a total is worked out to 1,000 digits and no further" {
  var m = Machine.new()
  (a, b, sign) = (m.hole(), m.hole(), Number(each(1, -1)))
  (fits, over) = (add_doubling(edit m, sign, a, 3321), add_doubling(edit m, sign, b, 3322))
  total = Integer.from_int(2).pow(3321).mul_int(sign)
  expect settle(edit m) == :finished and total.abs().decimal().size == 1000
  expect short(m, fits, 1 << 56) == "{total} + {many(a)}"
  expect short(m, over, 1 << 56) == "… + {many(b)}"
}

test "100,000 doublings don't hang, and give no wrong total" {
  var m = Machine.new()
  (a, b) = (m.hole(), m.hole())
  (zero, huge) = (add_doubling(edit m, 0, a, 100_000), add_doubling(edit m, 1, b, 100_000))
  around = m.binary(m.number(1), :add, m.binary(m.get(huge), :add, m.number(1)))
  more = m.line("more", :number, around)
  expect settle(edit m) == :finished and short(m, zero) == "0 + {many(a)}"
  expect short(m, more) == "… + {many(b)}"
}

test "a wide list of running totals doesn't read their shared sum again for each" {
  var m = Machine.new()
  (n, so_far, a) = (m.variable("n", :number), m.variable("sum", :number), m.hole())
  f = m.function([n, so_far], :list(:number))
  fewer = m.binary(m.get(n), :subtract, m.number(1))
  rest = m.call(f, [fewer, m.binary(m.get(so_far), :add, m.number(1))])
  is_done = m.binary(m.get(n), :equal, m.number(0))
  m.fill(m.body(f), m.if_else(is_done, m.list([]), m.prepend(m.get(so_far), rest)))
  line = m.line("totals", :list(:number), m.call(f, [m.number(100_001), a]))
  items = List.filled_by(100_000, index => "{index + 1} + {blank(a)}").join(", ")
  expect settle(edit m) == :finished and short(m, line, 1 << 30) == "[{blank(a)}, {items}]"
}

// Every line adds up copies of 2^3319 and its negative, and is modeled by their signs, in order.
// Seven of them have 1,000 digits, and eight have more.
test "a total is left out just if it passes 1,000 digits on the way, however it's asked for" {
  var m = Machine.new(), rng = random.new(each(0..8))
  var signs: List<List<Int>> = [[1], [-1]]
  var lines = signs.map(sign => add_doubling(edit m, Number(sign[0]), m.hole(), 3319))
  for _ in 0..60 {
    (left, right) = (rng.below(lines.size), rng.below(lines.size))
    lines.push(m.line("line", :number, m.binary(m.get(lines[left]), :add, m.get(lines[right]))))
    signs.push(signs[left] + signs[right])
  }

  expect settle(edit m) == :finished
  together = m.short_forms(lines.filter_map(line => m.result(line)), 2000)
  for index, terms in signs {
    is_too_long = any count in 0..=terms.size { terms[..count].sum().abs() >= 8 }
    total = Integer.from_int(2).pow(3319).mul_int(terms.sum())
    expect together[index].starts_with(if is_too_long { "… + " } else { "{total} + " })
    expect together[index] == short(m, lines[index], 2000)
  }
}
