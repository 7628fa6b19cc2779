import holes { Machine, Number }
import ./helpers/machines { settle }
import ./helpers/reading { blank, seen }

test "a visit sees the lines above and the lets around it, but nothing that's hidden or over" {
  var m = Machine.new()
  x = m.variable("x", :number)
  y = m.variable("y", :number)
  hole = m.hole()
  _ = m.line("above", :boolean, m.boolean(true))
  sum = m.binary(m.let(y, m.number(9), m.get(y)), :add, m.let(x, m.number(2), hole))
  _ = m.line("own", :number, m.let(x, m.number(1), sum))
  _ = m.line("below", :number, m.number(0))
  m.run()
  expect seen(m, hole) == ["above=true x=2"]
}

test "a saved variable catches up when the hole that it needed is filled" {
  var m = Machine.new()
  x = m.variable("x", :number)
  first = m.hole()
  marked = m.boolean(false)
  _ = m.line("a", :number, m.let(x, m.binary(first, :add, m.number(1)), marked))
  m.run()
  expect seen(m, marked) == ["x={blank(first)} + 1"]

  m.fill(first, m.number(4))
  m.run()
  expect seen(m, marked) == ["x=5"] and seen(m, first).is_empty()
}

test "neither side of an unknown branch is visited" {
  var m = Machine.new()
  condition = m.hole()
  yes = m.hole()
  no = m.hole()
  _ = m.line("a", :number, m.if_else(condition, yes, no))
  m.run()
  expect [condition, yes, no].map(hole => m.visits(hole).size) == [1, 0, 0]

  m.fill(condition, m.boolean(false))
  m.run()
  expect [condition, yes, no].map(hole => m.visits(hole).size) == [0, 0, 1]
}

test "a suspended result leads to its visit, which outlasts the hole" {
  var m = Machine.new()
  x = m.variable("x", :number)
  hole = m.hole()
  a = m.line("a", :number, m.let(x, m.number(3), hole))
  m.run()
  :hole(visit) = m.view(m.result(a) else panic("a is a line")) else panic("a is a hole")

  m.fill(hole, m.number(0))
  m.run()
  expect visit.hole == hole
  expect m.variables_at(visit).map(binding => m.describe(binding.value)) == ["3"]
}

test "a line is shown as running from a filling until the next run" {
  var m = Machine.new()
  (first, second) = (m.hole(), m.hole())
  _ = m.line("a", :number, m.binary(first, :add, m.number(1)))
  _ = m.line("b", :number, second)
  m.run()
  expect seen(m, second) == ["a={blank(first)} + 1"]

  m.fill(first, m.number(1))
  expect seen(m, second) == ["a=… + 1"] and m.run(0) == :paused
  expect m.run() == :finished and seen(m, second) == ["a=2"]
}

// The first 16 lines are described ahead, when a run ends.
test "a visit that sees 20 lines follows each as it's replaced or removed" {
  var m = Machine.new()
  var numbers = List.filled_by(20, index => index + 1)
  pieces = numbers.map(number => m.number(Number(number)))
  lines = pieces.map(piece => m.line("n", :number, piece))
  hole = m.hole()
  _ = m.line("last", :number, hole)
  expect settle(edit m) == :finished and seen(m, hole) == [numbers.map(n => "n={n}").join(" ")]
  kept = m.result(lines[0]) else panic("it's a line")

  for index in [15, 16] {
    m.replace(pieces[index], m.number(0))
    numbers[index] = 0
  }

  expect settle(edit m) == :finished and seen(m, hole) == [numbers.map(n => "n={n}").join(" ")]

  m.remove_line(lines[0])
  expect settle(edit m) == :finished and m.describe(kept) == "(gone)"
  expect seen(m, hole) == [numbers[1..].map(n => "n={n}").join(" ")]
}
