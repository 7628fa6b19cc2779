// Any piece that has a place can be replaced, and only the lines that this touches are run again.
import holes { Hole, Machine, max_nesting }
import ../samples/pieces { add_slow, repeated_sum }
import ./helpers/machines { settle }
import ./helpers/reading { blank, seen, shown }

test "replacing a number reruns its line and those that use it, and no other" {
  var m = Machine.new()
  (seven, eight) = (m.number(7), m.number(8))
  a = m.line("a", :number, m.binary(m.number(6), :multiply, seven))
  slow = add_slow(edit m)
  b = m.line("b", :number, m.binary(m.get(a), :add, m.number(1)))
  expect settle(edit m) == :finished
  results = [a, b].map(line => m.result(line) else panic("it's a line"))
  start = m.steps()

  m.replace(seven, eight)
  expect shown(m, a) == "…" and shown(m, b) == "…" and shown(m, slow) == "832040"
  expect results.all(result => m.describe(result) == "…")
  expect settle(edit m) == :finished and shown(m, a) == "48" and shown(m, b) == "49"
  expect results.map(result => m.describe(result)) == ["48", "49"]

  m.replace(eight, seven)
  expect settle(edit m) == :finished and shown(m, a) == "42" and shown(m, b) == "43"
  expect m.steps() - start < 1000
}

test "a marked piece can be changed inside, and wrapped to make it fit" {
  var m = Machine.new()
  seven = m.number(7)
  product = m.binary(m.number(6), :multiply, seven)
  label = m.line("label", :text, m.binary(m.text("Score:"), :join, product))
  expect settle(edit m) == :finished

  is_changed = each(false, true)
  if is_changed { m.replace(seven, m.number(8)) }
  expect settle(edit m) == :finished
  expect m.holes() == [Hole { piece: product, expected: :text, mark: :wrong_type(:number) }]

  hole = m.hole()
  m.replace(product, hole)
  expect settle(edit m) == :finished
  m.fill(hole, m.unary(:as_text, product))
  expect settle(edit m) == :finished and m.holes().is_empty()
  expect shown(m, label) == if is_changed { "\"Score:48\"" } else { "\"Score:42\"" }
}

test "a block can be taken out of a function, and another line's hole sees the new answer" {
  var m = Machine.new()
  (n, two, other) = (m.variable("n", :number), m.number(2), m.hole())
  double = m.function([n], :number)
  m.fill(m.body(double), m.binary(m.get(n), :multiply, two))
  x = m.line("x", :number, m.call(double, [m.number(5)]))
  _ = add_slow(edit m)
  _ = m.line("y", :number, other)
  expect settle(edit m) == :finished
  start = m.steps()

  hole = m.hole()
  m.replace(two, hole)
  expect seen(m, other) == ["x=… slow=832040"]
  expect settle(edit m) == :finished
  expect seen(m, hole) == ["n=5"] and shown(m, x) == "5 * {blank(hole)}"

  m.fill(hole, m.number(3))
  expect settle(edit m) == :finished and shown(m, x) == "15"
  expect seen(m, other) == ["x=15 slow=832040"] and m.steps() - start < 1000
}

test "a piece moves with its fillings, and only its new place decides its marks" {
  var m = Machine.new()
  (k, seven, one) = (m.variable("k", :number), m.number(7), m.number(1))
  (use, first, second, third) = (m.get(k), m.hole(), m.hole(), m.hole())
  addition = m.binary(use, :add, first)
  a = m.line("a", :number, m.let(k, seven, addition))
  _ = m.line("b", :number, second)
  expect settle(edit m) == :finished
  m.fill(first, one)
  expect settle(edit m) == :finished and shown(m, a) == "8"

  m.replace(addition, third)
  expect settle(edit m) == :finished
  m.fill(second, addition)
  expect settle(edit m) == :finished and seen(m, third) == ["k=7"]
  expect m.holes().map(hole => (hole.piece, hole.mark)) == [(use, :out_of_scope), (third, none)]

  m.replace(addition, second)
  expect settle(edit m) == :finished
  m.fill(third, addition)
  expect settle(edit m) == :finished and shown(m, a) == "8" and seen(m, second) == ["a=8"]
  expect m.holes() == [Hole { piece: second, expected: :number, mark: none }]
  expect m.replace(seven, one) fails :already_used(_)
}

test "a part of an unused piece can be replaced, but not by the whole" {
  var m = Machine.new()
  three = m.number(3)
  addition = m.binary(m.number(2), :add, three)
  expect m.replace(three, addition) fails :inside_itself(_)
  expect m.replace(addition, m.number(4)) fails :has_no_place(_)

  m.replace(three, m.number(5))
  a = m.line("a", :number, m.binary(addition, :multiply, three))
  expect m.run() == :finished and shown(m, a) == "21"
}

test "a line of any depth can be changed, but what comes out has to be within the limit to be used" {
  var m = Machine.new()
  var hole = m.hole(), sums = List<holes.Piece>()
  a = m.line("a", :number, hole)
  for _ in 0..100_000 {
    next = m.hole()
    sums.push(m.binary(m.number(1), :add, next))
    m.fill(hole, sums[sums.size - 1])
    hole = next
  }

  zero = m.number(0)
  m.fill(hole, zero)
  m.replace(zero, m.number(5))
  expect m.run() == :finished and shown(m, a) == "100005"

  m.replace(sums[0], hole)
  expect m.replace(hole, sums[0]) fails :nested_too_deeply
  m.replace(sums[max_nesting], zero)
  expect m.replace(hole, sums[0]) fails :nested_too_deeply
  m.replace(sums[max_nesting - 1], m.number(0))
  m.replace(hole, sums[0])
  expect m.run() == :finished and shown(m, a) == "999"
}

test "a line that's paused halfway goes on from there" {
  var m = Machine.new()
  one = m.number(1)
  a = m.line("a", :number, repeated_sum(edit m, 10, one))
  slow = add_slow(edit m)
  var undisturbed = copy m
  expect settle(edit undisturbed) == :finished

  expect m.run(4_000_000) == :paused
  m.replace(one, m.number(2))
  expect settle(edit m) == :finished and shown(m, a) == "20" and shown(m, slow) == "832040"
  expect m.steps() - undisturbed.steps() < 100
}

test "what was kept from a touched line shows what it was, or that it's gone" {
  var m = Machine.new()
  (one, hole, inner) = (m.number(1), m.hole(), m.hole())
  a = m.line("a", :number, one)
  k = m.variable("k", :number)
  b = m.line("b", :list(:number), m.let(k, m.number(7), m.list([m.get(a), hole, inner])))
  m.run()
  :list(first, rest) = m.view(m.result(b) else panic("it's a line")) else panic("it has items")
  visit = m.visits(hole)[0]
  m.fill(inner, m.get(a))
  m.run()

  m.replace(one, m.number(2))
  expect m.run() == :finished and shown(m, b) == "[2, {blank(hole)}, 2]"
  expect m.describe(first) == "1" and m.describe(rest) == "[(gone), (gone)]"
  expect m.variables_at(visit).map(seen => (seen.name, m.view(seen.value) is :gone))
    == [("k", true)]
  expect m.visits(hole).size == 1 and not m.visits(hole).has(visit)
}

test "a line can be changed again before it has been run" {
  var m = Machine.new()
  (one, hole) = (m.number(1), m.hole())
  a = m.line("a", :number, one)
  m.replace(one, m.binary(hole, :add, m.number(2)))
  expect m.run() == :finished and shown(m, a) == "{blank(hole)} + 2"

  m.fill(hole, repeated_sum(edit m, 3, m.number(1)))
  expect m.run() == :finished and shown(m, a) == "5"
}

test "a touched line that has nothing to work out shows its value before the next run" {
  var m = Machine.new()
  (one, two) = (m.number(1), m.number(2))
  a = m.line("a", :number, one)
  b = m.line("b", :number, m.get(a))
  c = m.line("c", :number, m.unary(:negate, m.get(a)))
  expect settle(edit m) == :finished

  m.replace(one, two)
  expect [a, b, c].map(line => shown(m, line)) == ["2", "2", "…"]
}
