// Adds up a sum's known numbers. The total is only for showing, and needn't fit in a Number.
import big { Integer, Nat }

// A loop that doubles a sum can give it a total of a million digits. Working that out would hang
// the editor, so a total is left out if it passes 1,000 on the way, from left to right.
const too_long_from = Nat.from_u64(10).pow(1000)

// Numbers that come to this much pass that limit, whatever comes before them.
const given_up_from = too_long_from.add(too_long_from)

pub type Total = no_numbers | exact(Integer) | too_long

// Some numbers in a row. Their `total` is the same however they were grouped to add them up.
pub type Subtotal = no_numbers | added(Added) | given_up

// On its way from 0 to `sum`, the total may have turned back. `lowest` and `highest` are the
// furthest points at which it did, so numbers of one sign need neither.
pub type Added { sum: Integer, lowest: Frozen<Integer>? = none, highest: Frozen<Integer>? = none }
  claim value_or_zero(@lowest) <= 0 <= value_or_zero(@highest)

pub fn Subtotal.of(number: Int) -> Subtotal {
  claim result.goes_on_from(:no_numbers, number, min(number, 0), max(number, 0))

  :added(Added { sum: Integer.from_int(number) })
}

// Adds more numbers on the right.
pub fn Subtotal.add(edit self, later: Subtotal) {
  claim match later {
    :no_numbers => self == old self
    :added(more) => @goes_on_from(old self, more.end(), more.low(), more.high())
    :given_up => self is :given_up
  }

  match later {
    :no_numbers => {}
    :given_up => self = :given_up
    :added(_) if self is :no_numbers => self = later
    :added(more) => if edit self is :added(added) {
      added.add(more)
      if added.sum.magnitude.compare(given_up_from) >= 0 { self = :given_up }
    }
  }
}

pub fn Subtotal.total(self) -> Total {
  claim match self {
    :no_numbers => result is :no_numbers
    :added(added) if -limit() < added.low() and added.high() < limit() => {
      result is :exact(sum) and sum.value() == added.end()
    }
    :added(_) | :given_up => result is :too_long
  }

  match self {
    :no_numbers => :no_numbers
    :added(added) if added.stays_short() => :exact(added.sum)
    :added(_) | :given_up => :too_long
  }
}

fn Added.add(edit self, later: Added) {
  claim @is_after(old self, later.end(), later.low(), later.high())

  if @sum.negative != later.sum.negative { @turn_at(@sum) }
  if later.lowest is some(point) { @turn_at(@sum.add(point)) }
  if later.highest is some(point) { @turn_at(@sum.add(point)) }
  @sum = @sum.add(later.sum)
}

fn Added.turn_at(edit self, take point: Integer) {
  if point.negative {
    if @lowest is some(lowest) and lowest.compare(point) <= 0 { return }
    @lowest = Frozen.of(point)
  } else {
    if @highest is some(highest) and highest.compare(point) >= 0 { return }
    @highest = Frozen.of(point)
  }
}

fn Added.stays_short(self) -> Bool {
  if @lowest is some(point) and not is_short(point) { return false }
  if @highest is some(point) and not is_short(point) { return false }
  is_short(@sum)
}

fn is_short(number: Integer) -> Bool { number.magnitude.compare(too_long_from) < 0 }

// Whether it's `before`, and then numbers whose own total gets to `end` by way of `low` and `high`.
// It's never a wrong number, and is only given up at twice the limit.
pub spec fn Subtotal.goes_on_from(self, before: Subtotal, end: Int, low: Int, high: Int) -> Bool {
  match before {
    :no_numbers => {
      self is :added(added) and added.end() == end and added.low() == low and added.high() == high
    }
    :added(so_far) if -2 * limit() < so_far.end() + end < 2 * limit() => {
      self is :added(added) and added.is_after(so_far, end, low, high)
    }
    :added(_) | :given_up => self is :given_up
  }
}

spec fn Added.is_after(self, before: Added, end: Int, low: Int, high: Int) -> Bool {
  @end() == before.end() + end
    and @low() == min(before.low(), before.end() + low)
    and @high() == max(before.high(), before.end() + high)
}

pub spec fn Added.end(self) -> Int { @sum.value() }

pub spec fn Added.low(self) -> Int { min(value_or_zero(@lowest), @end()) }

pub spec fn Added.high(self) -> Int { max(value_or_zero(@highest), @end()) }

spec fn value_or_zero(point: Frozen<Integer>?) -> Int {
  if point is some(number) { number.value() } else { 0 }
}

spec fn limit() -> Int { too_long_from.value() }
