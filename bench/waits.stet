// Times three things that a child would have to wait for, if they took time by the size of a value.
import holes { Loop, Machine, Number, Piece, Value, Variable }

type Wait = growing_texts | beside_comparisons | screenful

fn main() {
  for wait in Wait.all {
    start = Clock.monotonic()
    answer = match wait {
      :growing_texts => compare_growing_texts()
      :beside_comparisons => run_beside_comparisons()
      :screenful => show_screenful()
    }

    time = Clock.monotonic() - start
    Log.line("{wait}: {time.ms()} ms")
    Console.print("{wait} {answer}{if time > 10s { ", but too slowly" } else { "" }}")
  }
}

// The texts differ in their first letter, and grow to the longest that's allowed.
fn compare_growing_texts() -> Text {
  var m = Machine.new()
  (n, s, t) = (m.variable("n", :number), m.variable("s", :text), m.variable("t", :text))
  f = m.function([n, s, t], :number)
  same = m.if_else(m.binary(m.get(s), :same_text, m.get(t)), m.number(1), m.number(0))
  longer = [s, t].map(text => m.binary(m.get(text), :join, m.text("*")))
  rest = m.call(f, [m.binary(m.get(n), :subtract, m.number(1))] + longer)
  is_done = m.binary(m.get(n), :less, m.number(1))
  m.fill(m.body(f), m.if_else(is_done, m.number(0), m.binary(same, :add, rest)))
  answer_of(edit m, add_line(edit m, m.call(f, [m.number(999_999), m.text("a"), m.text("b")])))
}

// Fibonacci of 35, while another line compares two texts of a million stars without end.
fn run_beside_comparisons() -> Text {
  var m = Machine.new()
  (n, s, t) = (m.variable("n", :number), m.variable("s", :text), m.variable("t", :text))
  g = m.function([s, t], :number)
  again = m.call(g, [m.get(s), m.get(t)])
  m.fill(m.body(g), m.if_else(m.binary(m.get(s), :same_text, m.get(t)), again, m.number(0)))
  stars = [s, t].map(so_far => {
    body = m.binary(m.get(so_far), :join, m.text("*"))
    m.repeat(Loop { each: n, over: m.number(1_000_000), so_far, start: m.text(""), body })
  })

  _ = add_line(edit m, m.call(g, stars))

  fib = m.function([n], :number)
  calls = [1, 2].map(back => m.call(fib, [m.binary(m.get(n), :subtract, m.number(back))]))
  is_small = m.binary(m.get(n), :less, m.number(2))
  m.fill(m.body(fib), m.if_else(is_small, m.get(n), m.binary(calls[0], :add, calls[1])))
  answer_of(edit m, add_line(edit m, m.call(fib, [m.number(35)])))
}

// The variables at 100 visits, below a waiting sum that nearly fills the memory.
fn show_screenful() -> Text {
  var m = Machine.new()
  (start, blank, i) = (m.hole(), m.hole(), m.variable("i", :number))
  _ = add_line(edit m, sum(edit m, start, i, 3_000_000, m.get(i)))
  _ = add_line(edit m, sum(edit m, m.number(0), i, 100, blank))
  while m.run() == :paused {}

  seen = m.visits(blank).flat_map(visit => m.variables_at(visit))
  m.short_forms(seen.map(variable => variable.value)).last_items(3).join(", ")
}

fn sum(edit m: Machine, start: Piece, each: Variable, passes: Number, term: Piece) -> Piece {
  so_far = m.variable("sum", :number)
  body = m.binary(m.get(so_far), :add, term)
  m.repeat(Loop { each, over: m.number(passes), so_far, start, body })
}

fn add_line(edit m: Machine, piece: Piece) -> Value {
  m.result(m.line("line", :number, piece)) else panic("it's a line")
}

fn answer_of(edit m: Machine, result: Value) -> Text {
  while m.run() == :paused and m.view(result) is :running {}
  m.describe(result)
}
