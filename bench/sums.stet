// Times the short forms of sums that nearly fill the default memory. It takes the name of one, so
// that each can have its peak memory measured, or else runs them all.
import holes { Loop, Machine, Number, Piece, Variable }

// Each is a loop that starts `sum` at the line above it. That line adds `start` to a blank, and
// then doubles it `doublings` times.
table Shape    | passes: Number | start: Number | doublings: Number {
  counting     | 100_000        | 0             | 0
  long_count   | 3_000_000      | 0             | 0
  many_blanks  | 2_000_000      | 0             | 0
  doubled_zero | 3_000_000      | 0             | 0
  doubled_one  | 3_000_000      | 1             | 0
  long_total   | 3_000_000      | 1             | 3290
}

fn main() {
  for shape in Shape.all {
    if not Env.args().all(word => word == shape.name) { continue }
    var m = Machine.new()
    line = add_lines(edit m, shape)
    while m.run() == :paused {}

    start = Clock.monotonic()
    text = m.short_form(m.result(line) else panic("it's a line"))
    Log.line("{shape}: {(Clock.monotonic() - start).ms()} ms")
    Console.print("{shape} {text}")
  }
}

fn add_lines(edit m: Machine, shape: Shape) -> Variable {
  (i, sum) = (m.variable("i", :number), m.variable("sum", :number))
  first = m.line("first", :number, m.repeat(Loop {
    each: i,
    start: m.binary(m.hole(), :add, m.number(shape.start)),
    over: m.number(shape.doublings),
    so_far: sum,
    body: add(edit m, sum, sum),
  }))

  body = match shape {
    :counting | :long_count => add(edit m, sum, i)
    :many_blanks => m.binary(m.binary(m.get(i), :add, m.hole()), :add, m.get(sum))
    :doubled_zero | :doubled_one => add(edit m, sum, sum)
    :long_total => add(edit m, first, sum)
  }

  (over, start) = (m.number(shape.passes), m.get(first))
  m.line("total", :number, m.repeat(Loop { each: i, over, so_far: sum, start, body }))
}

fn add(edit m: Machine, left: Variable, right: Variable) -> Piece {
  m.binary(m.get(left), :add, m.get(right))
}
