test "an answer has at most 18 digits" {
  expect add(max_number - 1, 1) == max_number
  expect add(max_number, 1) is none
  expect subtract(-max_number, 1) is none
  expect multiply(1_000_000_000, 1_000_000_000) is none
  expect multiply(max_number, max_number) is none
}

test divide {
  7, 2   => 3
  -7, 2  => -4
  7, -2  => -4
  -7, -2 => 3
  7, 0   => none
}

test remainder {
  7, 2  => 1
  -7, 2 => 1
  7, -2 => -1
  7, 0  => none
}
