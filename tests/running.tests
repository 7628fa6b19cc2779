import holes { Machine, max_number }
import ./helpers/reading { blank, shown }

test "a finished program gives its results" {
  var m = Machine.new()
  x = m.variable("x", :number)
  a = m.line("a", :number, m.let(x, m.number(6), m.binary(m.get(x), :multiply, m.get(x))))
  is_small = m.binary(m.get(a), :less, m.number(10))
  b = m.line("b", :number, m.if_else(is_small, m.number(0), m.unary(:negate, m.get(a))))
  m.run()
  expect shown(m, a) == "36" and shown(m, b) == "-36"
  expect m.result(x) is none
}

test "everything around a hole is worked out" {
  var m = Machine.new()
  hole = m.hole()
  scaled = m.binary(m.binary(m.number(2), :multiply, m.number(3)), :multiply, hole)
  a = m.line("a", :number, m.binary(scaled, :add, m.binary(m.number(9), :subtract, m.number(8))))
  m.run()
  expect shown(m, a) == "(6 * {blank(hole)}) + 1"
}

test "a branch isn't guessed, even if its sides are the same" {
  var m = Machine.new()
  hole = m.hole()
  a = m.line("a", :number, m.if_else(m.unary(:is_not, hole), m.number(1), m.number(1)))
  m.run()
  expect shown(m, a) == "if (not {blank(hole)}) then … else …"
}

test "and and or skip a hole that they don't need, but don't look past one" {
  var m = Machine.new()
  skipped = m.hole()
  needed = m.hole()
  a = m.line("a", :boolean, m.both(m.boolean(false), skipped))
  b = m.line("b", :boolean, m.either(needed, m.boolean(true)))
  m.run()
  expect shown(m, a) == "false" and m.visits(skipped).is_empty()
  expect shown(m, b) == "{blank(needed)} or …"
}

test "a piece of the wrong type doesn't stop other results" {
  var m = Machine.new()
  wrong = m.boolean(true)
  a = m.line("a", :number, m.binary(m.number(1), :add, wrong))
  b = m.line("b", :number, m.if_else(m.boolean(false), m.get(a), m.number(5)))
  m.run()
  expect shown(m, a) == "1 + !{Int(wrong)}" and shown(m, b) == "5"
}

test "a calculation with no answer stays as it is, and says why" {
  var m = Machine.new()
  a = m.line("a", :number, m.binary(m.number(1), :divide, m.number(0)))
  b = m.line("b", :number, m.binary(m.number(max_number), :add, m.number(1)))
  c = m.line("c", :number, m.binary(m.get(a), :add, m.number(2)))
  m.run()
  faults = [a, b, c].map(line => {
    :calculation(calculation) = m.view(try m.result(line)) else return none
    calculation.fault
  })

  expect faults == [some(:division_by_zero), some(:number_too_big), none]
  expect shown(m, c) == "(1 / 0) + 2"
}

test "work that's shared is described briefly" {
  var m = Machine.new()
  var line = m.line("a", :number, m.hole())
  for _ in 0..100 {
    line = m.line("a", :number, m.binary(m.get(line), :add, m.get(line)))
  }

  m.run()
  expect shown(m, line).size < 300
}
