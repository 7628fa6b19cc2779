test "a piece can only be in one place" {
  var program = Program.new()
  one = program.build(:number(1))
  expect program.build(:binary(:add, one, one)) fails :already_used(_)

  // The refusal didn't use it up.
  negated = program.build(:unary(:negate, one))
  expect program.build(:unary(:negate, one)) fails :already_used(_)

  _ = program.add_line("a", :number, negated)
  expect program.add_line("b", :number, negated) fails :already_used(_)
}

test "a piece, a variable or a function that was never made is refused" {
  var program = Program.new()
  expect program.build(:unary(:negate, Piece(0))) fails :unknown_piece(_)
  expect program.build(:get(Variable(0))) fails :unknown_variable(_)
  expect program.build(:call(Function(0), [])) fails :unknown_function(_)
}

test "nesting stops at its limit" {
  var program = Program.new()
  var piece = program.build(:hole)
  for _ in 1..max_nesting { piece = program.build(:unary(:negate, piece)) }
  expect program.build(:unary(:negate, piece)) fails :nested_too_deeply
}

test "a piece that comes out is as deep as its fillings have made it" {
  var program = Program.new()
  (hole, other) = (program.build(:hole), program.build(:hole))
  outer = program.build(:unary(:negate, hole))
  _ = program.add_line("a", :number, outer)

  height = each(max_nesting, max_nesting + 1)
  var filling = program.build(:number(1))
  for _ in 2..height { filling = program.build(:unary(:negate, filling)) }
  program.fill(hole, filling)
  program.fill(outer, other)

  expect program.form(outer) == :unary(:negate, filling)
  expect program.build(:unary(:negate, outer)) fails :nested_too_deeply
  if height > max_nesting {
    expect program.fill(other, outer) fails :nested_too_deeply
    expect program.add_line("b", :number, outer) fails :nested_too_deeply
  } else {
    program.fill(other, outer)
  }
}
