test "a piece can only be in one place" {
  var program = Program.new()
  one = program.build(:number(1))
  expect program.build(:binary(:add, one, one)) fails :already_used(_)

  // The refusal didn't use it up.
  negated = program.build(:unary(:negate, one))
  expect program.build(:unary(:negate, one)) fails :already_used(_)

  program.use(negated)
  expect program.use(negated) fails :already_used(_)
}

test "a piece, a variable or a function that was never made is refused" {
  var program = Program.new()
  expect program.build(:unary(:negate, Piece(0))) fails :unknown_piece(_)
  expect program.build(:get(Variable(0))) fails :unknown_variable(_)
  expect program.build(:call(Function(0), [])) fails :unknown_function(_)
}

test "nesting stops at its limit" {
  var program = Program.new()
  var piece = program.build(:hole)
  for _ in 1..max_nesting { piece = program.build(:unary(:negate, piece)) }
  expect program.build(:unary(:negate, piece)) fails :nested_too_deeply
}
