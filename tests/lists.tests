import holes { Hole, Machine, Piece, Split }
import ./helpers/reading { blank, shown }

// The first number of a list, or 0.
fn first_of(edit m: Machine, list: Piece) -> Piece {
  first = m.variable("first", :number)
  rest = m.variable("rest", :list(:number))
  m.split(Split { list, if_empty: m.number(0), first, rest, if_items: m.get(first) })
}

test "the known parts of a list can be used" {
  var m = Machine.new()
  item = m.hole()
  rest = m.hole()
  xs = m.line("xs", :list(:number), m.prepend(m.number(1), m.prepend(item, rest)))
  a = m.line("a", :number, first_of(edit m, m.get(xs)))
  m.run()
  expect shown(m, xs) == "[1, {blank(item)}, ..{blank(rest)}]" and shown(m, a) == "1"

  m.fill(rest, m.list([m.number(3), m.number(4)]))
  m.fill(item, m.number(2))
  m.run()
  expect shown(m, xs) == "[1, 2, 3, 4]"
}

test "a list that's missing isn't taken to be empty" {
  var m = Machine.new()
  list = m.hole()
  a = m.line("a", :number, first_of(edit m, list))
  m.run()
  expect shown(m, a) == "split {blank(list)} into …"

  m.fill(list, m.list([]))
  m.run()
  expect shown(m, a) == "0"
}

test "an item of the wrong type is marked by itself" {
  var m = Machine.new()
  wrong = m.list([])
  xs = m.line("xs", :list(:number), m.list([m.number(1), wrong, m.number(3)]))
  m.run()
  expect m.holes() == [Hole { piece: wrong, expected: :number, mark: :unexpected_list }]
  expect shown(m, xs) == "[1, !{Int(wrong)}, 3]"
}

test "a long list is described briefly" {
  var m = Machine.new()
  xs = m.line("xs", :list(:number), m.list(List.filled_by(1000, n => m.number(n))))
  m.run()
  expect m.describe(m.result(xs) else panic("xs is a line"), 10) == "[0, 1, 2, 3, …]"
}
