// What a short form needs to know of a sum's terms, however many there are.
import big { Integer }
import ./words { Word, is_known }

pub const written_terms = 3

// The total of the known numbers. It's only for showing, and needn't fit in a Number.
pub type Total = no_numbers | exact(Integer)

pub type Terms {
  pub readonly total: Total = :no_numbers,
  // The first of the terms that aren't known: those that are written, and one to show there's more.
  pub readonly others: List<Word> = [],
}

pub fn Terms.new() -> Terms { Terms {} }

// Adds a term on the right.
pub fn Terms.push(edit self, term: Word) {
  if is_known(term) {
    @total = @total.plus(Integer.from_int(term))
  } else if @others.size <= written_terms {
    @others.push(term)
  }
}

fn Total.plus(self, number: Integer) -> Total {
  match self {
    :no_numbers => :exact(number)
    :exact(so_far) => :exact(so_far.add(number))
  }
}
