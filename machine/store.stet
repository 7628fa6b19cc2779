// The lists and texts of a run. A word of one of those types is a position here. Nothing is ever
// freed, since any saved variable may refer to it.
import ./words { Word }

pub const empty_list: Word = 0

// Either half may be pending, so a list can be used before all of it is known.
pub data Pair { first: Word, rest: Word }

// Joining two texts copies neither, so a loop that builds one takes memory only for its passes.
// Neither half is empty, so a text has fewer joins than characters.
type Rope = letters(Text) | joined(Word, Word)
type StoredText { length: Int, rope: Rope }

pub type Store { pairs: List<Pair> = [], texts: List<StoredText> = [] }

pub fn Store.new() -> Store { Store {} }

// An estimate, which allows for the digits of a number but not for a long text in the program.
pub fn Store.bytes(self) -> Int { 16 * @pairs.size + 64 * @texts.size }

pub fn Store.pair(self, list: Word) -> Pair? {
  if list == empty_list { none } else { @pairs[list - 1] }
}

pub fn Store.prepend(edit self, first: Word, rest: Word) -> Word {
  @pairs.push(Pair { first, rest })
  @pairs.size
}

// Adds an item after the last pair of a list that's still being made, which nothing else can see
// yet. Returns the new last pair.
pub fn Store.append(edit self, last: Word, item: Word) -> Word {
  added = @prepend(item, empty_list)
  if last != empty_list { @pairs[last - 1].rest = added }
  added
}

pub fn Store.add_text(edit self, take text: Text) -> Word {
  @texts.push(StoredText { length: text.char_count(), rope: :letters(text) })
  @texts.size - 1
}

// In characters.
pub fn Store.length(self, text: Word) -> Int { @texts[text].length }

pub fn Store.join(edit self, left: Word, right: Word) -> Word {
  if @length(left) == 0 { return right }
  if @length(right) == 0 { return left }
  @texts.push(StoredText { length: @length(left) + @length(right), rope: :joined(left, right) })
  @texts.size - 1
}

pub fn Store.text(self, text: Word) -> Text {
  var out = "", left_to_write: List<Word> = [text]
  while left_to_write.pop() is some(next) {
    match @texts[next].rope {
      :letters(letters) => out.add(letters)
      :joined(left, right) => left_to_write.extend([right, left])
    }
  }

  out
}
