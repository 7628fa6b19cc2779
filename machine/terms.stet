// What a short form needs to know of a sum's terms, however many there are.
import ./totals { Subtotal }
import ./words { Word, is_known }

pub const written_terms = 3

pub type Terms {
  pub readonly known: Subtotal = :no_numbers,
  // The first of the terms that aren't known: those that are written, and one to show there's more.
  pub readonly others: List<Word> = [],
}
  claim @others.size <= 4

pub fn Terms.new() -> Terms {
  claim result.known is :no_numbers and result.others.is_empty()

  Terms {}
}

// Adds a term on the right.
pub fn Terms.push(edit self, term: Word) {
  claim if is_known(term) {
    @others == old @others and @known.goes_on_from(old @known, term, min(term, 0), max(term, 0))
  } else {
    @others == first_four(old @others + [term]) and @known == old @known
  }

  if is_known(term) {
    @known.add(Subtotal.of(term))
  } else if @others.size <= written_terms {
    @others.push(term)
  }
}

// Adds another sum's terms on the right.
pub fn Terms.append(edit self, later: Terms) {
  claim @others == first_four(old @others + later.others)
  claim match later.known {
    :no_numbers => @known == old @known
    :added(more) => @known.goes_on_from(old @known, more.end(), more.low(), more.high())
    :given_up => @known is :given_up
  }

  @known.add(later.known)
  @others.extend(later.others.first_items(written_terms + 1 - @others.size))
}

spec fn first_four(terms: [Word]) -> [Word] { terms[..min(terms.size, 4)] }
