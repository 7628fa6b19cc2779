// What a short form needs to know of a sum's terms, however many there are.
import big { Integer, Nat }
import ./words { Word, is_known }

pub const written_terms = 3

// A loop that doubles a sum can give it a total of a million digits. Working that out would hang
// the editor, so adding up stops at the first number of more than 1,000.
const too_long_from = Nat.from_u64(10).pow(1000)

// The total of the known numbers. It's only for showing, and needn't fit in a Number.
pub type Total = no_numbers | exact(Integer) | too_long

pub type Terms {
  pub readonly total: Total = :no_numbers,
  // The first of the terms that aren't known: those that are written, and one to show there's more.
  pub readonly others: List<Word> = [],
}
  claim @others.size <= 4

pub fn Terms.new() -> Terms {
  claim result.total is :no_numbers and result.others.is_empty()

  Terms {}
}

// Adds a term on the right.
pub fn Terms.push(edit self, term: Word) {
  claim if is_known(term) {
    @others == old @others and is_total_of(@total, old @total, term)
  } else {
    @others == first_four(old @others + [term]) and @total == old @total
  }

  if is_known(term) {
    @total = @total.plus(:exact(Integer.from_int(term)))
  } else if @others.size <= written_terms {
    @others.push(term)
  }
}

// Adds another sum's terms on the right.
pub fn Terms.append(edit self, later: Terms) {
  claim @others == first_four(old @others + later.others)
  claim match later.total {
    :no_numbers => @total == old @total
    :exact(number) => is_total_of(@total, old @total, number.value())
    :too_long => @total is :too_long
  }

  @total = @total.plus(later.total)
  @others.extend(later.others.first_items(written_terms + 1 - @others.size))
}

fn Total.plus(self, other: Total) -> Total {
  if other is :no_numbers { return self }
  if self is :no_numbers { return other }
  :exact(left) = self else return :too_long
  :exact(right) = other else return :too_long
  sum = left.add(right)
  if sum.magnitude.compare(too_long_from) < 0 { :exact(sum) } else { :too_long }
}

// A total is never a wrong number, and is only given up once it has reached the limit.
spec fn is_total_of(total: Total, before: Total, number: Int) -> Bool {
  match before {
    :no_numbers => total is :exact(sum) and sum.value() == number
    :exact(so_far) if is_within_limit(so_far.value() + number) => {
      total is :exact(sum) and sum.value() == so_far.value() + number
    }
    :exact(_) | :too_long => total is :too_long
  }
}

spec fn is_within_limit(number: Int) -> Bool {
  -too_long_from.value() < number < too_long_from.value()
}

spec fn first_four(terms: [Word]) -> [Word] { terms[..min(terms.size, 4)] }
