// Pieces that take much memory, or fill it.
import holes { Function, Machine, Piece, max_number }
import ../../samples/pieces { add_depth, repeated_sum, sum }

// Each fills any memory, in its own way.
pub type Hunger = calls | visits | passes | branches | pairs | texts | calls_and_visits

// Calls a new `f(n) = f(hole)`, which fills the memory with visits.
pub fn endless_visits(edit m: Machine, argument: Piece, hole: Piece) -> Piece {
  f = m.function([m.variable("n", :number)], :number)
  m.fill(m.body(f), m.call(f, [hole]))
  m.call(f, [argument])
}

// Calls a new `g(list) = g(prepend(1, list))`, which fills it with values.
pub fn endless_list(edit m: Machine) -> Piece {
  list = m.variable("list", :list(:number))
  g = m.function([list], :number)
  m.fill(m.body(g), m.call(g, [m.prepend(m.number(1), m.get(list))]))
  m.call(g, [m.list([])])
}

pub fn hungry_piece(edit m: Machine, hunger: Hunger) -> Piece {
  i = m.variable("i", :number)
  match hunger {
    :visits => endless_visits(edit m, m.number(1), m.hole())
    :pairs => endless_list(edit m)
    :passes => sum(edit m, i, max_number, m.hole())
    :texts => sum(edit m, i, max_number, m.unary(:length, m.unary(:as_text, m.get(i))))
    :branches => {
      condition = m.variable("condition", :boolean)
      choice = m.if_else(m.get(condition), m.get(i), m.number(0))
      m.let(condition, m.hole(), sum(edit m, i, max_number, choice))
    }
    :calls | :calls_and_visits => {
      f = m.function([], :number)
      term = if hunger == :calls { m.number(1) } else { m.hole() }
      m.fill(m.body(f), m.binary(term, :add, m.call(f, [])))
      m.call(f, [])
    }
  }
}

// Recurses as deep as its argument, and takes 5,000 passes of a loop there.
pub fn add_recursion(edit m: Machine) -> Function {
  add_depth(edit m, repeated_sum(edit m, 5000, m.number(0)))
}
