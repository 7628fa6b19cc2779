import ./operations { on_numbers }

test "a shortcut goes the way that its comparison would" {
  operator = each(Binary.all)
  left = each(-1, 0, 1)
  orderings = orderings_of(operator) else return
  expect on_numbers(operator, left, 0) == Int(is_among(orderings, left, 0))
}
