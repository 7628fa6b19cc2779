// The loops and recursions that the tests and the benchmarks build again and again.
import holes { Function, Loop, Machine, Number, Piece, Variable }

// A loop that adds `term` to `sum` on each pass. That starts at `start`, or else at 0.
pub fn summing(
  edit m: Machine,
  each: Variable,
  over: Piece,
  term: Piece,
  start: Piece? = none,
) -> Loop {
  so_far = m.variable("sum", :number)
  body = m.binary(m.get(so_far), :add, term)
  Loop { each, over, so_far, start: start else m.number(0), body }
}

// Adds up `term` for each `i` from 1 to `passes`.
pub fn sum(edit m: Machine, i: Variable, passes: Number, term: Piece) -> Piece {
  m.repeat(summing(edit m, i, m.number(passes), term))
}

// As `sum`, for a term that doesn't read `i`.
pub fn repeated_sum(edit m: Machine, passes: Number, term: Piece) -> Piece {
  sum(edit m, m.variable("i", :number), passes, term)
}

// Adds a line that's a `repeated_sum`.
pub fn add_sum(edit m: Machine, passes: Number, term: Piece) -> ignorable Variable {
  m.line("total", :number, repeated_sum(edit m, passes, term))
}

// A loop that makes a text of this many stars, one at a time.
pub fn stars(edit m: Machine, count: Number) -> Piece {
  (each, so_far) = (m.variable("i", :number), m.variable("t", :text))
  body = m.binary(m.get(so_far), :join, m.text("*"))
  m.repeat(Loop { each, over: m.number(count), so_far, start: m.text(""), body })
}

// Adds `fib(n) = if n < 2 then base else fib(n - 1) + fib(n - 2)`.
pub fn add_fibonacci(edit m: Machine, n: Variable, base: Piece) -> Function {
  fib = m.function([n], :number)
  calls = [1, 2].map(back => m.call(fib, [m.binary(m.get(n), :subtract, m.number(back))]))
  is_small = m.binary(m.get(n), :less, m.number(2))
  m.fill(m.body(fib), m.if_else(is_small, base, m.binary(calls[0], :add, calls[1])))
  fib
}

// Adds a line for a Fibonacci number. The 30th is 832040 and takes about eight million steps.
pub fn add_slow(edit m: Machine, which: Number = 30) -> Variable {
  n = m.variable("n", :number)
  fib = add_fibonacci(edit m, n, m.get(n))
  m.line("slow", :number, m.call(fib, [m.number(which)]))
}

// Adds `total(n) = if n < 1 then 0 else n + total(n - 1)`, whose calls take 16 bytes each.
pub fn add_total(edit m: Machine) -> Function {
  n = m.variable("n", :number)
  total = m.function([n], :number)
  rest = m.call(total, [m.binary(m.get(n), :subtract, m.number(1))])
  is_done = m.binary(m.get(n), :less, m.number(1))
  m.fill(m.body(total), m.if_else(is_done, m.number(0), m.binary(m.get(n), :add, rest)))
  total
}

// Adds `depth(n) = if n == 0 then bottom else 1 + depth(n - 1)`.
pub fn add_depth(edit m: Machine, bottom: Piece) -> Function {
  n = m.variable("n", :number)
  depth = m.function([n], :number)
  again = m.binary(m.number(1), :add, m.call(depth, [m.binary(m.get(n), :subtract, m.number(1))]))
  m.fill(m.body(depth), m.if_else(m.binary(m.get(n), :equal, m.number(0)), bottom, again))
  depth
}

// Adds `f(n, s, t)`, which compares two texts `n` times, and adds a star to both after each. It
// counts the times that they were the same.
pub fn add_growing_comparisons(edit m: Machine) -> Function {
  (n, s, t) = (m.variable("n", :number), m.variable("s", :text), m.variable("t", :text))
  f = m.function([n, s, t], :number)
  same = m.if_else(m.binary(m.get(s), :same_text, m.get(t)), m.number(1), m.number(0))
  longer = [s, t].map(text => m.binary(m.get(text), :join, m.text("*")))
  rest = m.call(f, [m.binary(m.get(n), :subtract, m.number(1))] + longer)
  is_done = m.binary(m.get(n), :less, m.number(1))
  m.fill(m.body(f), m.if_else(is_done, m.number(0), m.binary(same, :add, rest)))
  f
}

// Adds a line that compares `stars ++ "a"` with `stars ++ last`, each with stars of its own.
pub fn add_comparison(edit m: Machine, count: Number, last: Piece) -> Variable {
  sides = [m.text("a"), last].map(letter => m.binary(stars(edit m, count), :join, letter))
  m.line("same", :boolean, m.binary(sides[0], :same_text, sides[1]))
}
