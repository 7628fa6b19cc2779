// The texts of a program and of its run. A text's word is its position on one of two shelves.
part comparing, text_cursor

import ./words { Word, is_known }

// What a text that the run has made counts for, which allows for the digits of a number.
const text_bytes = 64

// Joining two texts copies neither, so a loop that builds one takes memory only for its passes.
// Neither half is empty, so a text has fewer joins than characters.
type Rope =
  | letters(Size, Size)  // Where they start and end.
  | joined(u32, u32)

// A loop that adds to a text leaves its first letter a million left halves down. So each join has a
// shortcut to the text that's 2^rank - 1 of them down, as in a skew-binary list.
type StoredText { length: Int, rope: Rope, shortcut: u32 = 0, rank: u8 = 0 }

type Shelf { texts: List<StoredText> = [], letters: Text = "" }

// The texts that are written in the program outlast a run, so they're apart from those that it
// makes. The lowest bit of a text's word says which shelf it's on.
const written = 0
const made = 1

pub type Texts { shelves: [Shelf; 2] = [Shelf {}, Shelf {}] }

pub fn Texts.new() -> Texts { Texts {} }

// Just the texts that are written in the program.
pub fn Texts.emptied(self) -> Texts { Texts { shelves: [@shelves[written], Shelf {}] } }

pub fn Texts.bytes(self) -> Int { text_bytes * @shelves[made].texts.size }

// Adds a text that's written in the program.
pub fn Texts.add_text(edit self, text: Str) -> Word { @add_letters(written, text) }

// Copies a text from an earlier run of the same program, if it fits in what's left of `room`.
pub fn Texts.copy_text(edit self, from: Texts, text: Word, edit room: Int) -> Word? {
  if text & 1 == written { return text }
  if text_bytes + from.length(text) > room { return none }
  letters = from.text(text)
  room -= text_bytes + letters.size
  @add_letters(made, letters)
}

pub fn Texts.add_digits(edit self, number: Int) -> Word {
  edit letters = @shelves[made].letters
  start = letters.size
  letters.add_int(number)
  end = letters.size
  @add_stored(made, StoredText { length: end - start, rope: :letters(start, end) })
}

// In characters.
pub fn Texts.length(self, text: Word) -> Int { @stored(text).length }

pub fn Texts.join(edit self, left: Word, right: Word) -> Word {
  if @length(left) == 0 { return right }
  if @length(right) == 0 { return left }
  var joined = StoredText {
    length: @length(left) + @length(right),
    rope: :joined(u32(left), u32(right)),
    shortcut: u32(left),
    rank: 1,
  }

  near = @stored(left)
  if near.rank > 0 and near.rank == @stored(near.shortcut).rank {
    (joined.shortcut, joined.rank) = (@stored(near.shortcut).shortcut, near.rank + 1)
  }

  @add_stored(made, joined)
}

pub fn Texts.text(self, text: Word) -> Text {
  var out = ""
  @read(text, letters => {
    out.add(letters)
    true
  })

  out
}

// Passes on as many whole characters from the start of a text as fit in `size` bytes, some at a
// time. Returns whether that was all of it.
pub fn Texts.read_start(self, text: Word, size: Size, use: fn(Str)) -> Bool {
  var room = size
  @read(text, letters => {
    fitting = letters.first_bytes(room)
    use(fitting)
    room -= fitting.size
    fitting.size == letters.size
  })
}

// Passes on each run of a text's letters, and returns false as soon as `wants_more` does.
fn Texts.read(self, text: Word, wants_more: fn(Str) -> Bool) -> ignorable Bool {
  var cursor = Cursor.new(text)
  while @move_on(edit cursor) {
    Span { shelf, start, end } = cursor.span
    if not wants_more(@shelves[shelf].letters[start..end]) { return false }
  }

  true
}

inline fn Texts.stored(self, text: Word) -> read StoredText { @shelves[text & 1].texts[text >> 1] }

fn Texts.add_letters(edit self, shelf: Int, text: Str) -> Word {
  start = @shelves[shelf].letters.size
  @shelves[shelf].letters.add(text)
  rope = Rope.letters(start, start + text.size)
  @add_stored(shelf, StoredText { length: text.char_count(), rope })
}

fn Texts.add_stored(edit self, shelf: Int, text: StoredText) -> Word {
  edit texts = @shelves[shelf].texts
  texts.push(text)
  2 * (texts.size - 1) + shelf
}
