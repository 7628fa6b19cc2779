// The numbers of a child's program, and arithmetic that's either exact or says what went wrong.

must not panic

// Numbers have up to 18 digits. The rest of a 64-bit word is kept for values that aren't known yet.
pub const max_number = 999_999_999_999_999_999

pub type Number = Int where -max_number <= it <= max_number

// Each of these returns none if there's no answer that's a Number.

pub fn add(a: Number, b: Number) -> Number? {
  claim if result is some(sum) { sum == a + b } else { not fits(a + b) }

  Number.of(a + b)
}

pub fn subtract(a: Number, b: Number) -> Number? {
  claim if result is some(difference) { difference == a - b } else { not fits(a - b) }

  Number.of(a - b)
}

pub fn multiply(a: Number, b: Number) -> Number? {
  claim if result is some(product) { product == a * b } else { not fits(a * b) }

  Number.of(try Int(a).checked_mul(b))
}

// Rounds down, so -7 / 2 is -4.
pub fn divide(a: Number, b: Number) -> Number? {
  claim (result is none) == (b == 0)
  claim if result is some(quotient) { is_left_over(a - quotient * b, b) }

  if b == 0 { return none }
  Number(Int(a).floor_div(b))
}

pub fn remainder(a: Number, b: Number) -> Number? {
  claim (result is none) == (b == 0)
  claim if result is some(left) { divide(a, b) is some(quotient) and quotient * b + left == a }

  if b == 0 { return none }
  Number(Int(a).floor_mod(b))
}

spec fn fits(n: Int) -> Bool { -1_000_000_000_000_000_000 < n < 1_000_000_000_000_000_000 }

spec fn is_left_over(left: Int, divisor: Int) -> Bool { 0 <= left < divisor or divisor < left <= 0 }
