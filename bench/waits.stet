// Times three things that a child would have to wait for, if they took time by the size of a value.
import holes { Machine, Variable }
import ../samples/pieces { add_growing_comparisons, add_slow, add_sum, stars, summing }

type Wait = growing_texts | beside_comparisons | screenful

fn main() {
  for wait in Wait.all {
    start = Clock.monotonic()
    answer = match wait {
      :growing_texts => compare_growing_texts()
      :beside_comparisons => run_beside_comparisons()
      :screenful => show_screenful()
    }

    time = Clock.monotonic() - start
    Log.line("{wait}: {time.ms()} ms")
    Console.print("{wait} {answer}{if time > 10s { ", but too slowly" } else { "" }}")
  }
}

// The texts differ in their first letter, and grow to the longest that's allowed.
fn compare_growing_texts() -> Text {
  var m = Machine.new()
  f = add_growing_comparisons(edit m)
  call = m.call(f, [m.number(999_999), m.text("a"), m.text("b")])
  answer_of(edit m, m.line("count", :number, call))
}

// Fibonacci of 35, while another line compares two texts of a million stars without end.
fn run_beside_comparisons() -> Text {
  var m = Machine.new()
  (s, t) = (m.variable("s", :text), m.variable("t", :text))
  g = m.function([s, t], :number)
  again = m.call(g, [m.get(s), m.get(t)])
  m.fill(m.body(g), m.if_else(m.binary(m.get(s), :same_text, m.get(t)), again, m.number(0)))
  _ = m.line("endless", :number, m.call(g, [s, t].map(_ => stars(edit m, 1_000_000))))
  answer_of(edit m, add_slow(edit m, 35))
}

// The variables at 100 visits, below a waiting sum that nearly fills the memory.
fn show_screenful() -> Text {
  var m = Machine.new()
  (start, blank, i) = (m.hole(), m.hole(), m.variable("i", :number))
  _ = m.line("long", :number, m.repeat(summing(edit m, i, m.number(3_000_000), m.get(i), start)))
  add_sum(edit m, 100, blank)
  while m.run() == :paused {}

  seen = m.visits(blank).flat_map(visit => m.variables_at(visit))
  m.short_forms(seen.map(variable => variable.value)).last_items(3).join(", ")
}

fn answer_of(edit m: Machine, line: Variable) -> Text {
  result = m.result(line) else panic("it's a line")
  while m.run() == :paused and m.view(result) is :running {}
  m.describe(result)
}
