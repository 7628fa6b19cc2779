// Comparing long texts takes only the steps that it needs, and other lines go on meanwhile.
import holes { Loop, Machine, Number, Piece }
import ./helpers { shown }
import ./hungry { add_slow }

fn stars(edit m: Machine, count: Number) -> Piece {
  (each, so_far) = (m.variable("i", :number), m.variable("t", :text))
  body = m.binary(m.get(so_far), :join, m.text("*"))
  m.repeat(Loop { each, over: m.number(count), so_far, start: m.text(""), body })
}

test "growing texts that differ in their first letter compare quickly" {
  var m = Machine.new()
  (n, s, t) = (m.variable("n", :number), m.variable("s", :text), m.variable("t", :text))
  f = m.function([n, s, t], :number)
  same = m.if_else(m.binary(m.get(s), :same_text, m.get(t)), m.number(1), m.number(0))
  longer = [s, t].map(text => m.binary(m.get(text), :join, m.text("*")))
  rest = m.call(f, [m.binary(m.get(n), :subtract, m.number(1))] + longer)
  is_done = m.binary(m.get(n), :less, m.number(1))
  m.fill(m.body(f), m.if_else(is_done, m.number(0), m.binary(same, :add, rest)))

  differing = m.line("differing", :number, m.call(f, [m.number(100_000), m.text("a"), m.text("b")]))
  expect m.run(20_000_000) == :finished and shown(m, differing) == "0"

  equal = m.line("equal", :number, m.call(f, [m.number(1000), m.text("a"), m.text("a")]))
  expect m.run(20_000_000) == :finished and shown(m, equal) == "1000"
}

test "an endless loop that compares long texts doesn't hold up another line" {
  set_time_limit(120s)
  var m = Machine.new()
  texts = List.filled_by(each(1, 2), _ => m.variable("s", :text))
  g = m.function(texts, :number)
  is_same = m.binary(m.get(texts[0]), :same_text, m.get(texts[texts.size - 1]))
  m.fill(m.body(g), m.if_else(is_same, m.call(g, texts.map(text => m.get(text))), m.number(0)))
  _ = m.line("endless", :number, m.call(g, texts.map(_ => stars(edit m, 1_000_000))))

  // It takes 90 million steps by itself.
  slow = add_slow(edit m, 35)
  expect m.run(200_000_000) == :paused and shown(m, slow) == "9227465"
}
