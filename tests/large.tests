// Sizes that the random sessions never reach.
import holes { Loop, Machine, max_nesting }
import ../samples/pieces { add_sum, summing }
import ./helpers/reading { shown }

test "the deepest piece that can be built is run, and its hole can take another as deep" {
  var m = Machine.new()
  holes = [m.hole(), m.hole()]
  pieces = holes.map(hole => {
    var piece = hole
    for _ in 1..max_nesting { piece = m.if_else(m.boolean(true), piece, m.number(0)) }
    piece
  })

  a = m.line("a", :number, pieces[0])
  m.run()
  m.fill(holes[0], pieces[1])
  m.run()
  m.fill(holes[1], m.number(7))
  expect m.run() == :finished and shown(m, a) == "7"
}

test "a list of many holes takes a few steps for each" {
  var m = Machine.new()
  holes = List.filled_by(5000, _ => m.hole())
  x = m.variable("x", :number)
  a = m.line("a", :number, m.for_each(summing(edit m, x, m.list(holes), m.get(x))))
  m.run()
  for hole in reverse holes {
    m.fill(hole, m.number(2))
    m.run()
  }

  expect shown(m, a) == "10000" and m.steps() < 20 * holes.size
}

test "a hole can be filled with another again and again" {
  var m = Machine.new()
  var hole = m.hole()
  a = m.line("a", :number, hole)
  for _ in 0..5000 {
    next = m.hole()
    m.fill(hole, m.binary(m.number(1), :add, next))
    m.run()
    hole = next
  }

  m.fill(hole, m.number(0))
  expect m.run() == :finished and shown(m, a) == "5000"
}

test "filling the items of a list that's counted takes a few steps for each" {
  var m = Machine.new()
  size = 1000
  (i, total) = (m.variable("i", :number), m.variable("total", :number))
  so_far = m.variable("items", :list(:number))
  (item, compared) = (m.hole(), m.hole())

  // Each item goes on the front, so the count meets them in the opposite order to their visits.
  body = m.prepend(item, m.get(so_far))
  making = Loop { each: i, over: m.number(size), so_far, start: m.list([]), body }
  items = m.line("items", :list(:number), m.repeat(making))

  one_more = m.binary(m.get(total), :add, m.number(1))
  count = m.line("count", :number, m.for_each(Loop {
    each: i,
    over: m.get(items),
    so_far: total,
    start: m.number(0),
    body: m.if_else(m.binary(compared, :equal, m.number(size)), one_more, m.get(total)),
  }))

  sum = add_sum(edit m, size, m.get(count))
  m.run()
  m.fill(compared, m.get(i))
  m.run()

  start = m.steps()
  m.fill(item, m.get(i))
  expect m.run() == :finished and shown(m, sum) == "{size}"
  expect m.steps() - start < 10 * size
}
