import holes { Hole, Machine }

test "a hole knows the type that it needs" {
  var m = Machine.new()
  condition = m.hole()
  answer = m.hole()
  _ = m.line("a", :number, m.if_else(condition, m.number(1), answer))
  expect m.holes() == [
    Hole { piece: condition, expected: :boolean, mark: none },
    Hole { piece: answer, expected: :number, mark: none },
  ]
}

test "only the piece of the wrong type is marked, even on a side that isn't taken" {
  var m = Machine.new()
  wrong = m.boolean(true)
  _ = m.line("a", :number, m.if_else(m.boolean(true), m.number(1), wrong))
  expect m.holes() == [Hole { piece: wrong, expected: :number, mark: :wrong_type(:boolean) }]
}

test "a marked piece is one hole, whatever is inside it" {
  var m = Machine.new()
  wrong = m.binary(m.hole(), :add, m.boolean(true))
  _ = m.line("a", :boolean, wrong)
  expect m.holes() == [Hole { piece: wrong, expected: :boolean, mark: :wrong_type(:number) }]
}

test "a variable is marked outside its let" {
  var m = Machine.new()
  x = m.variable("x", :number)
  outside = m.get(x)
  a = m.line("a", :number, m.binary(m.let(x, m.number(1), m.get(x)), :add, outside))
  _ = m.line("b", :number, m.get(a))
  expect m.holes() == [Hole { piece: outside, expected: :number, mark: :out_of_scope }]
}
