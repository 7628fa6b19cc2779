// What a short form needs to know of a sum's terms, however many there are.
import big { Integer }
import ./words { Word, is_known }

pub const written_terms = 3

// A loop that doubles a sum can give it a total of a million digits. Working that out would hang
// the editor, so adding up stops at the first number of more than 1,000.
const too_long_from = Integer.from_int(10).pow(1000)

// The total of the known numbers. It's only for showing, and needn't fit in a Number.
pub type Total = no_numbers | exact(Integer) | too_long

pub type Terms {
  pub readonly total: Total = :no_numbers,
  // The first of the terms that aren't known: those that are written, and one to show there's more.
  pub readonly others: List<Word> = [],
}

pub fn Terms.new() -> Terms { Terms {} }

// Adds a term on the right.
pub fn Terms.push(edit self, term: Word) {
  if is_known(term) {
    @total = @total.plus(:exact(Integer.from_int(term)))
  } else if @others.size <= written_terms {
    @others.push(term)
  }
}

// Adds another sum's terms on the right.
pub fn Terms.append(edit self, later: Terms) {
  @total = @total.plus(later.total)
  @others.extend(later.others.first_items(written_terms + 1 - @others.size))
}

fn Total.plus(self, other: Total) -> Total {
  if other is :no_numbers { return self }
  if self is :no_numbers { return other }
  :exact(left) = self else return :too_long
  :exact(right) = other else return :too_long
  sum = left.add(right)
  if sum.magnitude.compare(too_long_from.magnitude) < 0 { :exact(sum) } else { :too_long }
}
