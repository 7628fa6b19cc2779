// Finding the terms of a sum, for its short form.
part of holes

import ./machine/terms { Terms }

// The sides of a sum, or none for any other value. Takes a word that `shown` has followed.
inline fn Machine.sides_of_sum(self, word: Word) -> (Word, Word)? {
  cell = try cell_of(word)
  if @work(cell) is not :waiting(:binary(:add)) { return none }
  (left, right) = (@shown(@operand(cell, 0)), @shown(@operand(cell, 1)))

  // With both sides known it's only waiting for a paused run, which may find that it has a fault.
  if is_known(left) and is_known(right) { none } else { (left, right) }
}

// A sum can be millions of cells deep, so this doesn't recurse.
fn Machine.gather(self, sum: Word) -> Terms {
  var terms = Terms.new(), unread: List<Word> = [sum]
  while unread.pop() is some(word) {
    if @sides_of_sum(word) is some((left, right)) {
      unread.extend([right, left])
    } else {
      terms.push(word)
    }
  }

  terms
}
