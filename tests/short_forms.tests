// A value's short form is its description, with each waiting sum gathered up.
import holes { Machine, Number, Options, Piece, max_number }
import ../samples/pieces { sum, summing }
import ./helpers/machines { settle, small_machine }
import ./helpers/reading { blank, short, shown }

// Adds a line, runs it, and returns its short form.
fn run_short(edit m: Machine, piece: Piece) -> Text {
  line = m.line("line", :number, piece)
  expect settle(edit m) == :finished
  short(m, line)
}

// (before + piece) + after
fn between(edit m: Machine, before: Number, piece: Piece, after: Number) -> Piece {
  m.binary(m.binary(m.number(before), :add, piece), :add, m.number(after))
}

test "a short form gathers the known numbers, and the description doesn't" {
  var m = Machine.new()
  a = m.hole()
  line = m.line("line", :number, between(edit m, 1, a, 2))

  // With a line below it, its description is prepared ahead.
  _ = m.line("below", :number, m.hole())
  expect settle(edit m) == :finished
  expect short(m, line) == "3 + {blank(a)}" and shown(m, line) == "(1 + {blank(a)}) + 2"

  m.fill(a, m.number(4))
  expect settle(edit m) == :finished and short(m, line) == "7" and shown(m, line) == "7"
}

test "a total comes first even if it's 0 or negative, but not if there are no numbers" {
  var m = Machine.new()
  (first, second) = (m.hole(), m.hole())
  expect run_short(edit m, between(edit m, 5, first, -5)) == "0 + {blank(first)}"
  expect run_short(edit m, between(edit m, 2, second, -5)) == "-3 + {blank(second)}"

  (a, b, c) = (m.hole(), m.hole(), m.hole())
  expect run_short(edit m, m.binary(a, :add, m.binary(b, :add, c)))
    == "{blank(a)} + {blank(b)} + {blank(c)}"
}

test "a loop's sum is gathered at any length, in its own line and in those that use it" {
  var m = Machine.new()
  (i, a, count) = (m.variable("i", :number), m.hole(), m.number(100))
  term = m.if_else(m.binary(m.get(i), :equal, m.number(50)), a, m.get(i))
  total = m.line("total", :number, m.repeat(summing(edit m, i, count, term)))
  more = m.line("more", :number, m.binary(m.get(total), :add, m.number(7)))
  mean = m.line("mean", :number, m.binary(m.get(total), :divide, m.number(100)))
  list = m.line("list", :list(:number), m.list([m.get(total), m.number(1)]))
  expect settle(edit m) == :finished and short(m, total) == "5000 + {blank(a)}"
  expect shown(m, total) == "((((((… + 94) + 95) + 96) + 97) + 98) + 99) + 100"
  expect short(m, more) == "5007 + {blank(a)}"
  expect short(m, mean) == "(5000 + {blank(a)}) / 100"
  expect short(m, list) == "[5000 + {blank(a)}, 1]"

  m.replace(count, m.number(100_000))
  expect settle(edit m) == :finished and short(m, total) == "5000049950 + {blank(a)}"
  m.fill(a, m.get(i))
  expect settle(edit m) == :finished and short(m, total) == "5000050000"
}

test "a short form has only three terms besides its total, in a result or at a visit" {
  var m = Machine.new()
  (i, hole, passes) = (m.variable("i", :number), m.hole(), each(3, 4))
  a = blank(hole)
  expect run_short(edit m, sum(edit m, i, Number(passes), m.binary(m.get(i), :add, hole)))
    == if passes == 3 { "6 + {a} + {a} + {a}" } else { "10 + {a} + {a} + {a} + …" }

  so_far = m.variables_at(m.visits(hole)[2])[0]
  expect so_far.name == "sum" and m.short_form(so_far.value) == "3 + {a} + {a}"
}

test "a short form gathers only additions, even those inside other operators" {
  var m = Machine.new()
  (a, b, c) = (m.hole(), m.hole(), m.hole())
  left = between(edit m, 1, m.binary(a, :multiply, m.number(2)), 3)
  expect run_short(edit m, m.binary(left, :add, m.binary(m.number(10), :subtract, b)))
    == "4 + ({blank(a)} * 2) + (10 - {blank(b)})"

  doubled = m.binary(between(edit m, 1, c, 2), :multiply, m.number(2))
  expect run_short(edit m, m.binary(doubled, :add, m.number(5))) == "5 + ((3 + {blank(c)}) * 2)"
}

test "a fault and a marked piece are terms of a short form like any other" {
  var m = Machine.new()
  quotient = m.binary(m.number(1), :divide, m.number(0))
  expect run_short(edit m, between(edit m, 1, quotient, 2)) == "3 + (1 / 0)"
  expect m.faults().size == 1

  text = m.text("x")
  expect run_short(edit m, between(edit m, 1, text, 2)) == "3 + !{Int(text)}"
}

test "an addition that's too big is never gathered, even before a paused run finds its fault" {
  var m = Machine.new(Options { steps_per_turn: 1 })
  hole = m.hole()
  first = m.line("first", :number, hole)
  line = m.line("line", :number, between(edit m, max_number, m.get(first), -5))
  expect settle(edit m) == :finished

  m.fill(hole, m.number(1))
  var forms: List<Text> = [short(m, line)]
  while m.run(1) == :paused { forms.push_unique(short(m, line)) }
  expect forms == ["{max_number - 5} + …", "-5 + ({max_number} + 1)"]
  expect short(m, line) == forms[1] and m.faults().size == 1
}

test "a sum is gathered through variables and deep calls" {
  var m = Machine.new()
  (n, rest, a) = (m.variable("n", :number), m.variable("rest", :number), m.hole())
  f = m.function([n], :number)
  again = m.call(f, [m.binary(m.get(n), :subtract, m.number(1))])
  step = m.let(rest, again, m.binary(m.get(n), :add, m.get(rest)))
  m.fill(m.body(f), m.if_else(m.binary(m.get(n), :equal, m.number(0)), a, step))
  expect run_short(edit m, m.call(f, [m.number(100_000)])) == "5000050000 + {blank(a)}"
}

test "a gathered sum is one level of nesting" {
  var m = Machine.new()
  var piece = m.hole()
  for _ in 0..5 { piece = between(edit m, 1, m.unary(:negate, piece), 2) }
  expect run_short(edit m, piece) == "3 + (-(3 + (-(3 + (-(3 + …))))))"
}

test "a short form leaves out what comes after the width" {
  var m = Machine.new()
  (a, b) = (m.hole(), m.hole())
  line = m.line("line", :number, m.binary(between(edit m, 10, a, 20), :add, m.unary(:negate, b)))
  expect settle(edit m) == :finished and short(m, line) == "30 + {blank(a)} + (-{blank(b)})"
  expect short(m, line, 5) == "30 + {blank(a)} + (…)" and short(m, line, 0) == "30 + … + (…)"
}

test "a sum that was kept from a touched line is gone" {
  var m = Machine.new()
  (i, a) = (m.variable("i", :number), m.hole())
  line = m.line("line", :number, sum(edit m, i, 3, a))
  expect settle(edit m) == :finished
  kept = m.variables_at(m.visits(a)[2])[0].value
  m.remove_line(line)
  expect settle(edit m) == :finished and m.short_form(kept) == "(gone)"
}

test "what a given-up line couldn't keep of a sum is one of its terms" {
  var m = small_machine()
  (i, late) = (m.variable("i", :number), m.hole())
  later = m.if_else(m.binary(m.get(i), :equal, m.number(800)), late, m.number(1))
  term = m.if_else(m.binary(m.get(i), :equal, m.number(1)), m.hole(), later)
  line = m.line("line", :number, sum(edit m, i, max_number, term))
  expect settle(edit m) == :out_of_memory and short(m, line) == "(out of memory)"
  expect m.short_form(m.variables_at(m.visits(late)[0])[0].value) == "17 + (out of memory)"
}

test "each of several short forms has the whole width to itself, and there may be none" {
  var m = Machine.new()
  expect m.short_forms([]).is_empty()

  a = m.hole()
  t = m.line("t", :text, m.text("hello world"))
  s = m.line("s", :number, between(edit m, 1, a, 2))
  expect settle(edit m) == :finished
  values = [t, s, t].map(line => m.result(line) else panic("it's a line"))
  expect m.short_forms(values, 5) == [`"hello…"`, "3 + {blank(a)}", `"hello…"`]
}
