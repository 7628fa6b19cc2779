import holes { Loop, Machine }
import ./helpers/reading { blank, shown }

test "a text is joined up to its hole" {
  var m = Machine.new()
  hole = m.hole()
  start = m.binary(m.text("\"Zoë\" is "), :join, m.unary(:as_text, m.number(9)))
  a = m.line("a", :text, m.binary(start, :join, hole))
  size = m.line("size", :number, m.unary(:length, m.get(a)))
  m.run()
  expect shown(m, a) == `"\"Zoë\" is 9" ++ ` + blank(hole)

  m.fill(hole, m.text("!"))
  m.run()
  expect shown(m, size) == "11"
}

test "texts are the same however they were joined" {
  var m = Machine.new()
  left = m.binary(m.text("ab"), :join, m.text("c"))
  right = m.binary(m.text("a"), :join, m.text("bc"))
  a = m.line("a", :boolean, m.binary(left, :same_text, right))
  m.run()
  expect shown(m, a) == "true"
}

test "doubling a text again and again is a fault, and takes no time" {
  var m = Machine.new()
  each = m.variable("i", :number)
  so_far = m.variable("text", :text)
  body = m.binary(m.get(so_far), :join, m.get(so_far))
  doubling = Loop { each, over: m.number(20), so_far, start: m.text("é"), body }
  a = m.line("a", :text, m.repeat(doubling))
  expect m.run(200) == :finished

  value = m.result(a) else panic("a is a line")
  expect m.view(value) is :calculation(join) and join.fault == :text_too_long
  expect m.describe(value, 5) == `"éé…" ++ …`
}
