import holes { Machine }
import ../samples/pieces { summing }
import ./helpers/reading { blank, seen, shown }

test "a hole in a loop is visited on each pass, and each visit is resumed with its own variables" {
  var m = Machine.new()
  i = m.variable("i", :number)
  hole = m.hole()
  a = m.line("a", :number, m.repeat(summing(edit m, i, m.number(3), hole)))
  m.run()
  h = blank(hole)
  expect seen(m, hole) == ["sum=0 i=1", "sum=0 + {h} i=2", "sum=(0 + {h}) + {h} i=3"]

  m.fill(hole, m.binary(m.get(i), :multiply, m.get(i)))
  m.run()
  expect shown(m, a) == "14"
}

test "a loop doesn't guess how many passes to make" {
  var m = Machine.new()
  times = m.hole()
  term = m.hole()
  a = m.line("a", :number, m.repeat(summing(edit m, m.variable("i", :number), times, term)))
  m.run()
  expect shown(m, a) == "repeat {blank(times)} times …" and m.visits(term).is_empty()

  m.fill(times, m.number(-1))
  m.run()
  expect shown(m, a) == "0" and m.visits(term).is_empty()
}

test "a loop goes as far as its list is known, and carries on from there" {
  var m = Machine.new()
  x = m.variable("x", :number)
  rest = m.hole()
  term = m.hole()
  a = m.line("a", :number, m.for_each(summing(edit m, x, m.prepend(m.number(5), rest), term)))
  m.run()
  expect shown(m, a) == "for each x in {blank(rest)} …" and seen(m, term) == ["sum=0 x=5"]

  m.fill(term, m.get(x))
  m.fill(rest, m.list([m.number(6), m.number(7)]))
  m.run()
  expect shown(m, a) == "18"
}

test "a hole can be filled while its loop is paused" {
  var m = Machine.new()
  i = m.variable("i", :number)
  hole = m.hole()
  a = m.line("a", :number, m.repeat(summing(edit m, i, m.number(1000), hole)))
  expect m.run(500) == :paused and 0 < m.visits(hole).size < 1000

  m.fill(hole, m.get(i))
  expect m.run() == :finished and shown(m, a) == "500500"
}

test "a long chain of suspended work is described by its last steps" {
  var m = Machine.new()
  hole = m.hole()
  a = m.line("a", :number, m.repeat(summing(edit m, m.variable("i", :number), m.number(99), hole)))
  m.run()
  expect shown(m, a) == "((((((… + ?) + ?) + ?) + ?) + ?) + ?) + ?".replace("?", blank(hole))
}

test "passes that are suspended together are as they would be one step at a time" {
  var m = Machine.new()
  (i, j) = (m.variable("i", :number), m.variable("j", :number))
  hole = m.hole()
  inner = m.repeat(summing(edit m, j, m.number(6), hole))
  a = m.line("a", :number, m.repeat(summing(edit m, i, m.number(100), inner)))
  var slow = copy m
  m.run()
  while slow.run(1) == :paused {}
  expect seen(m, hole) == seen(slow, hole) and m.steps() == slow.steps()

  m.fill(hole, m.binary(m.get(i), :multiply, m.get(j)))
  expect m.run() == :finished and shown(m, a) == "{5050 * 21}"
}
