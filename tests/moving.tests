// Lines can be removed, and inserted anywhere.
import holes { Machine, max_number }
import ../samples/pieces { add_slow, sum }
import ./helpers/machines { settle }
import ./helpers/reading { seen, shown }

test "a removed line's uses are marked until it's put back where they can see it" {
  var m = Machine.new()
  (three, hole) = (m.number(3), m.hole())
  w = m.line("w", :number, three)
  h = m.line("h", :number, m.number(4))
  use = m.get(w)
  area = m.line("area", :number, m.binary(use, :multiply, m.get(h)))
  c = m.line("c", :number, hole)
  expect settle(edit m) == :finished
  result = m.result(w) else panic("it's a line")

  expect m.remove_line(w) == three
  expect settle(edit m) == :finished and m.result(w) is none and m.describe(result) == "(gone)"
  expect m.holes().map(each => (each.piece, each.mark)) == [(hole, none), (use, :out_of_scope)]
  expect seen(m, hole) == ["h=4 area=!{Int(use)} * 4"]
  expect m.remove_line(w) fails :not_a_line(_)

  m.restore_line(w, three, above: c)
  expect settle(edit m) == :finished and seen(m, hole) == ["h=4 area=!{Int(use)} * 4 w=3"]
  expect m.holes().map(each => (each.piece, each.mark)) == [(hole, none), (use, :out_of_scope)]

  m.remove_line(w)
  expect settle(edit m) == :finished
  m.restore_line(w, three, above: h)
  expect settle(edit m) == :finished and shown(m, area) == "12" and m.describe(result) == "3"
  expect m.holes().map(each => each.piece) == [hole] and seen(m, hole) == ["w=3 h=4 area=12"]
}

test "visits stay in the order of the lines, and a fault goes with its piece" {
  var m = Machine.new()
  (n, hole, one, zero) = (m.variable("n", :number), m.hole(), m.number(1), m.number(0))
  f = m.function([n], :number)
  m.fill(m.body(f), m.binary(m.get(n), :add, hole))
  p = m.line("p", :number, m.call(f, [one]))
  q = m.line("q", :number, m.call(f, [m.number(2)]))
  r = m.line("r", :number, m.binary(m.number(1), :divide, zero))
  expect settle(edit m) == :finished and m.faults().size == 1

  m.replace(one, m.number(9))
  expect seen(m, hole) == ["n=2"] and m.faults().size == 1
  expect settle(edit m) == :finished and seen(m, hole) == ["n=9", "n=2"] and m.faults().size == 1

  _ = m.line("o", :number, m.call(f, [m.number(0)]), above: p)
  expect settle(edit m) == :finished and seen(m, hole) == ["n=0", "n=9", "n=2"]
  expect m.faults().size == 1

  m.remove_line(q)
  expect settle(edit m) == :finished and seen(m, hole) == ["n=0", "n=9"] and m.faults().size == 1

  m.replace(zero, m.number(1))
  expect m.faults().is_empty()
  expect settle(edit m) == :finished and shown(m, r) == "1"
}

test "a line whose marks stay as they were isn't touched, though it names the line that's moved" {
  var m = Machine.new()
  (slow, hole, other) = (add_slow(edit m), m.hole(), m.hole())
  call = m.remove_line(slow)
  w = m.line("w", :number, m.number(3))
  m.restore_line(
    slow,
    m.let(w, m.number(5), m.let(w, m.binary(hole, :add, m.get(w)), call)),
    above: w,
  )
  m.fill(hole, m.binary(other, :add, m.unary(:is_not, m.get(w))))
  expect settle(edit m) == :finished
  start = m.steps()

  m.restore_line(w, m.remove_line(w), above: slow)
  expect shown(m, slow) == "832040"
  expect settle(edit m) == :finished and m.steps() - start < 10

  // The line is now above the hole, but hidden.
  expect seen(m, other) == ["w=5"]
}

test "a use that has the wrong type is out of scope while its line is removed" {
  var m = Machine.new()
  w = m.line("w", :number, m.number(3))
  label = m.line("label", :text, m.get(w))
  three = m.remove_line(w)
  expect m.holes().map(hole => hole.mark) == [:out_of_scope]

  m.restore_line(w, three, above: label)
  expect m.holes().map(hole => hole.mark) == [:wrong_type(:number)]
}

test "only a line that's in the program can be named, and only a removed one put back" {
  var m = Machine.new()
  (k, one, two) = (m.variable("k", :number), m.number(1), m.number(2))
  (a, b) = (m.line("a", :number, one), m.line("b", :number, two))
  m.remove_line(b)
  expect m.remove_line(k) fails :not_a_line(_)
  expect m.line("c", :number, two, above: each(k, b)) fails :not_a_line(_)
  expect m.restore_line(b, two, above: b) fails :not_a_line(_)
  expect m.restore_line(each(k, a), two) fails :not_removed(_)
  expect m.restore_line(b, one) fails :already_used(_)

  m.restore_line(b, two)
  expect m.run() == :finished and shown(m, b) == "2"
}

test "a removed line does nothing more, whatever it was waiting for or in the middle of" {
  var m = Machine.new()
  (n, i, condition) = (m.variable("n", :number), m.variable("i", :number), m.hole())
  (f, inner) = (m.function([n], :number), m.hole())
  is_ready = m.line("is_ready", :boolean, condition)
  waiting =
    m.line("waiting", :number, m.if_else(m.get(is_ready), m.call(f, [m.number(0)]), m.hole()))
  resumed = m.line("resumed", :number, sum(edit m, i, 1000, m.call(f, [m.get(i)])))
  _ = m.line("kept", :number, m.call(f, [m.number(-1)]))
  expect m.run() == :finished

  m.fill(m.body(f), m.let(i, m.binary(m.get(n), :divide, m.number(0)), inner))
  expect m.run(each(10, 500, 3000)) == :paused
  m.remove_line(waiting)
  m.remove_line(resumed)
  m.fill(condition, m.boolean(true))
  expect m.run() == :finished and seen(m, inner) == ["n=-1 i=-1 / 0"] and m.faults().size == 1
}

test "visits are in order when a line's come after those of one that has since been moved" {
  var m = Machine.new()
  f = m.function([m.variable("n", :number)], :number)
  first = m.line("first", :number, m.call(f, [m.number(1)]))
  moved = m.line("moved", :number, m.call(f, [m.number(2)]))
  m.run()

  m.restore_line(moved, m.remove_line(moved), above: first)
  m.run()
  expect seen(m, m.body(f)) == ["n=2", "n=1"]
}

test "a line isn't held up by an endless one that it needed before an edit" {
  var m = Machine.new()
  (i, hole) = (m.variable("i", :number), m.hole())
  spin = m.line("spin", :number, hole)
  use = m.get(spin)
  relay = m.line("relay", :number, m.binary(use, :add, m.number(1)))
  m.run()

  m.replace(use, m.hole())
  m.fill(hole, sum(edit m, i, max_number, m.number(0)))
  last = m.line("last", :number, m.let(i, m.binary(m.get(relay), :add, m.number(1)), m.number(5)))
  expect m.run(100_000) == :paused and shown(m, last) == "5"
}
