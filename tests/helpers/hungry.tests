// Pieces that take much memory, and a way to run them.
import holes { Function, Loop, Machine, Number, Piece, Progress, Variable, max_number }

// Each fills any memory, in its own way.
pub type Hunger = calls | visits | passes | branches | pairs | texts | calls_and_visits

// Runs until it's no longer paused, as an editor does after each edit.
pub fn settle(edit m: Machine, steps: Size = 10_000_000) -> Progress {
  loop {
    progress = m.run(steps)
    if progress != :paused { return progress }
  }
}

// Adds `term` to `sum`, which starts at 0, for each `i` from 1 to `passes`.
pub fn sum(edit m: Machine, i: Variable, passes: Number, term: Piece) -> Piece {
  so_far = m.variable("sum", :number)
  body = m.binary(m.get(so_far), :add, term)
  m.repeat(Loop { each: i, over: m.number(passes), so_far, start: m.number(0), body })
}

// Calls a new `f(n) = f(hole)`, which fills the memory with visits.
pub fn endless_visits(edit m: Machine, argument: Piece, hole: Piece) -> Piece {
  f = m.function([m.variable("n", :number)], :number)
  m.fill(m.body(f), m.call(f, [hole]))
  m.call(f, [argument])
}

// Calls a new `g(list) = g(prepend(1, list))`, which fills it with values.
pub fn endless_list(edit m: Machine) -> Piece {
  list = m.variable("list", :list(:number))
  g = m.function([list], :number)
  m.fill(m.body(g), m.call(g, [m.prepend(m.number(1), m.get(list))]))
  m.call(g, [m.list([])])
}

pub fn hungry_piece(edit m: Machine, hunger: Hunger) -> Piece {
  i = m.variable("i", :number)
  match hunger {
    :visits => endless_visits(edit m, m.number(1), m.hole())
    :pairs => endless_list(edit m)
    :passes => sum(edit m, i, max_number, m.hole())
    :texts => sum(edit m, i, max_number, m.unary(:length, m.unary(:as_text, m.get(i))))
    :branches => {
      condition = m.variable("condition", :boolean)
      choice = m.if_else(m.get(condition), m.get(i), m.number(0))
      m.let(condition, m.hole(), sum(edit m, i, max_number, choice))
    }
    :calls | :calls_and_visits => {
      f = m.function([], :number)
      term = if hunger == :calls { m.number(1) } else { m.hole() }
      m.fill(m.body(f), m.binary(term, :add, m.call(f, [])))
      m.call(f, [])
    }
  }
}

// Adds a line for a Fibonacci number. The 30th is 832040 and takes about eight million steps.
pub fn add_slow(edit m: Machine, which: Number = 30) -> Variable {
  n = m.variable("n", :number)
  fib = m.function([n], :number)
  calls = [1, 2].map(back => m.call(fib, [m.binary(m.get(n), :subtract, m.number(back))]))
  is_small = m.binary(m.get(n), :less, m.number(2))
  m.fill(m.body(fib), m.if_else(is_small, m.get(n), m.binary(calls[0], :add, calls[1])))
  m.line("slow", :number, m.call(fib, [m.number(which)]))
}

// Adds `total(n) = if n < 1 then 0 else n + total(n - 1)`, whose calls take 16 bytes each.
pub fn add_total(edit m: Machine) -> Function {
  n = m.variable("n", :number)
  total = m.function([n], :number)
  rest = m.call(total, [m.binary(m.get(n), :subtract, m.number(1))])
  is_done = m.binary(m.get(n), :less, m.number(1))
  m.fill(m.body(total), m.if_else(is_done, m.number(0), m.binary(m.get(n), :add, rest)))
  total
}

// Adds a line that's a `sum`.
pub fn add_sum(edit m: Machine, passes: Number, term: Piece) -> ignorable Variable {
  m.line("total", :number, sum(edit m, m.variable("i", :number), passes, term))
}
