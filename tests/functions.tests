import holes { Function, Hole, Machine, Piece, Variable }
import ./helpers/reading { blank, seen, shown }

// f(n) = if n == 0 then `base` else n + f(n - 1)
fn add_recursive_sum(edit m: Machine, n: Variable, base: Piece) -> Function {
  f = m.function([n], :number)
  rest = m.call(f, [m.binary(m.get(n), :subtract, m.number(1))])
  is_zero = m.binary(m.get(n), :equal, m.number(0))
  m.fill(m.body(f), m.if_else(is_zero, base, m.binary(m.get(n), :add, rest)))
  f
}

test "a function with no body yet shows the arguments of each call" {
  var m = Machine.new()
  n = m.variable("n", :number)
  f = m.function([n], :number)
  a = m.line("a", :number, m.call(f, [m.number(3)]))
  b = m.line("b", :number, m.binary(m.call(f, [m.number(4)]), :add, m.get(a)))
  m.run()
  expect seen(m, m.body(f)) == ["n=3", "n=4"]

  m.fill(m.body(f), m.binary(m.get(n), :multiply, m.get(n)))
  m.run()
  expect shown(m, a) == "9" and shown(m, b) == "25"
}

test "a recursion runs down to its missing base case" {
  var m = Machine.new()
  base = m.hole()
  f = add_recursive_sum(edit m, m.variable("n", :number), base)
  a = m.line("a", :number, m.call(f, [m.number(2)]))
  m.run()
  expect shown(m, a) == "2 + (1 + {blank(base)})" and seen(m, base) == ["n=0"]
}

test "a deep recursion suspends and resumes without using the host's stack" {
  var m = Machine.new()
  base = m.hole()
  f = add_recursive_sum(edit m, m.variable("n", :number), base)
  a = m.line("a", :number, m.call(f, [m.number(100_000)]))
  m.run()
  m.fill(base, m.number(0))
  m.run()
  expect shown(m, a) == "5000050000"
}

test "a visit that's made late still takes its place in the order" {
  var m = Machine.new()
  f = m.function([m.variable("n", :number)], :number)
  condition = m.hole()
  late = m.if_else(condition, m.call(f, [m.number(1)]), m.number(0))
  _ = m.line("a", :number, m.binary(late, :add, m.call(f, [m.number(2)])))
  m.run()
  m.fill(condition, m.boolean(true))
  m.run()
  expect seen(m, m.body(f)) == ["n=1", "n=2"]
}

test "a call with the wrong number of arguments is marked" {
  var m = Machine.new()
  f = m.function([m.variable("n", :number)], :number)
  call = m.call(f, [])
  _ = m.line("a", :number, call)
  expect m.holes().has(Hole { piece: call, expected: :number, mark: :wrong_argument_count })
}

test "a call that's its function's last work can pass its parameters in any order" {
  var m = Machine.new()
  parameters = ["a", "b", "c"].map(name => m.variable(name, :number))
  shown_at = m.function(parameters, :number)
  passing = m.function(parameters[..2], :number)
  picks = [each(0, 1), each(0, 1), each(0, 1)]
  arguments = picks.map(pick => m.binary(m.get(parameters[pick]), :add, m.number(10)))
  m.fill(m.body(passing), m.call(shown_at, arguments))
  _ = m.line("line", :number, m.call(passing, [m.number(0), m.number(1)]))
  m.run()
  expect seen(m, m.body(shown_at)) == ["a=1{picks[0]} b=1{picks[1]} c=1{picks[2]}"]
}
