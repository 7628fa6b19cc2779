import holes { Hole, Machine }
import ./helpers/reading { blank, seen, shown }

test "a filling sees the variables around its hole" {
  var m = Machine.new()
  x = m.variable("x", :number)
  hole = m.hole()
  a = m.line("a", :number, m.number(100))
  b = m.line("b", :number, m.let(x, m.number(7), m.binary(hole, :add, m.get(x))))
  m.run()
  before = m.result(b) else panic("b is a line")

  m.fill(hole, m.binary(m.get(a), :multiply, m.get(x)))
  m.run()
  expect shown(m, b) == "707" and m.describe(before) == "707" and m.holes().is_empty()
}

test "a branch is taken once its condition is known, and may reach other holes" {
  var m = Machine.new()
  condition = m.hole()
  yes = m.hole()
  a = m.line("a", :number, m.binary(m.if_else(condition, yes, m.number(2)), :add, m.number(10)))
  m.run()

  m.fill(condition, m.boolean(true))
  m.run()
  expect shown(m, a) == "{blank(yes)} + 10"

  m.fill(yes, m.number(1))
  m.run()
  expect shown(m, a) == "11"
}

test "a hole can be filled before anything has reached it" {
  var m = Machine.new()
  condition = m.hole()
  no = m.hole()
  a = m.line("a", :number, m.if_else(condition, m.number(1), no))
  m.run()
  m.fill(no, m.number(2))
  m.fill(condition, m.boolean(false))
  m.run()
  expect shown(m, a) == "2"
}

test "a filling that doesn't fit is marked, and can be replaced in turn" {
  var m = Machine.new()
  hole = m.hole()
  a = m.line("a", :number, m.binary(m.number(1), :add, hole))
  m.run()

  wrong = m.boolean(true)
  m.fill(hole, wrong)
  m.run()
  expect m.holes() == [Hole { piece: wrong, expected: :number, mark: :wrong_type(:boolean) }]
  expect shown(m, a) == "1 + !{Int(wrong)}"

  m.fill(wrong, m.number(2))
  m.run()
  expect shown(m, a) == "3"
}

test "a filling can't read its own line or one below it" {
  var m = Machine.new()
  hole = m.hole()
  a = m.line("a", :number, hole)
  b = m.line("b", :number, m.number(1))
  uses = [m.get(a), m.get(b)]
  m.fill(hole, m.binary(uses[0], :add, uses[1]))
  expect m.holes() == uses.map(piece => Hole { piece, expected: :number, mark: :out_of_scope })
}

test "only an open hole can be filled, and only with an unused piece" {
  var m = Machine.new()
  hole = m.hole()
  one = m.number(1)
  expect m.fill(hole, one) fails :not_a_hole(_)

  _ = m.line("a", :number, hole)
  expect m.fill(hole, hole) fails :already_used(_)

  m.fill(hole, one)
  expect m.fill(hole, m.number(2)) fails :not_a_hole(_)
}

test "a copy of the machine undoes a filling" {
  var m = Machine.new()
  hole = m.hole()
  a = m.line("a", :number, hole)
  m.run()
  var earlier = copy m

  m.fill(hole, m.number(1))
  m.run()
  earlier.fill(hole, earlier.number(2))
  earlier.run()
  expect shown(m, a) == "1" and shown(earlier, a) == "2"
}

test "a fault that a filling causes is listed in its place" {
  var m = Machine.new()
  hole = m.hole()
  first = m.binary(m.number(1), :divide, hole)
  second = m.binary(m.number(1), :remainder, m.number(0))
  _ = m.line("a", :number, m.binary(first, :add, second))
  m.run()
  expect m.faults().map(fault => fault.piece) == [second]

  m.fill(hole, m.number(0))
  m.run()
  expect m.faults().map(fault => fault.piece) == [first, second]
}

test "a blank that has been filled can be used again, and its old visit can still be read" {
  var m = Machine.new()
  (k, hole) = (m.variable("k", :number), m.hole())
  a = m.line("a", :number, m.let(k, m.number(7), hole))
  m.run()
  visit = m.visits(hole)[0]

  m.fill(hole, m.get(k))
  b = m.line("b", :text, hole)
  expect m.holes() == [Hole { piece: hole, expected: :text, mark: none }]
  expect m.visits(hole).is_empty()

  m.run()
  expect shown(m, a) == "7" and shown(m, b) == blank(hole) and seen(m, hole) == ["a=7"]
  expect m.variables_at(visit).map(binding => m.describe(binding.value)) == ["7"]
}

test "a marked piece that has been filled fits in a place that suits it" {
  var m = Machine.new()
  product = m.binary(m.number(6), :multiply, m.number(7))
  label = m.line("label", :text, m.binary(m.text("Score:"), :join, product))
  m.run()

  hole = m.hole()
  m.fill(product, hole)
  m.fill(hole, m.unary(:as_text, product))
  expect m.run() == :finished and shown(m, label) == "\"Score:42\"" and m.holes().is_empty()
}
