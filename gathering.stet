// Finding the terms of a sum, for its short form.
part of holes

import ./machine/terms { Terms }

// Sums share their sides, so a loop of `sum + sum` has twice the terms after each pass. Remembering
// every sum would take more memory than the run did, so only one in this many is. That one is never
// opened again, which keeps the work within this many times the number of cells.
const remembered_every = 8

type Unread = side(Word) | end_of(Word)

fn Machine.is_sum(self, cell: Cell) -> Bool { @sides_of_sum(pending(cell)) is not none }

// The sides of a sum, or none for any other value. Takes a word that `shown` has followed.
inline fn Machine.sides_of_sum(self, word: Word) -> (Word, Word)? {
  cell = try cell_of(word)
  if @shown_work(cell) is not :waiting(:binary(:add)) { return none }
  (left, right) = (@shown_operand(cell, 0), @shown_operand(cell, 1))

  // With both sides known it's only waiting for a paused run, which may find that it has a fault.
  if is_known(left) and is_known(right) { none } else { (left, right) }
}

// A sum can be millions of cells deep, so this doesn't recurse. `remembered` has the terms of some
// of the sums that have been read so far.
fn Machine.gather(self, sum: Word, edit remembered: Map<Word, Terms>) -> Terms {
  var terms = Terms.new(), outer = List<Terms>(), unread: List<Unread> = [:side(sum)], opened = 0
  while unread.pop() is some(next) {
    match next {
      :side(word) => {
        (left, right) = @sides_of_sum(word) else {
          terms.push(word)
          continue
        }

        if remembered.get(word) is some(inner) {
          terms.append(inner)
          continue
        }

        // Its terms are gathered apart from those before it, until its end.
        if opened % remembered_every == 0 {
          outer.push(replace(edit terms, Terms.new()))
          unread.push(:end_of(word))
        }

        opened += 1
        unread.push(:side(right))
        unread.push(:side(left))
      }
      :end_of(word) => {
        inner = replace(edit terms, outer.pop() else panic("each end has a start"))
        terms.append(inner)
        remembered[word] = inner
      }
    }
  }

  terms
}
