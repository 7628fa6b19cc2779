// The lists and texts of a run. A word of one of those types is a position here. Nothing is freed
// while the run lasts, since any saved variable may refer to it.
part comparing

import ./words { Word }

// Above this a list is one of the small pairs, and below it one of the large ones.
pub const empty_list: Word = 0

const text_bytes = 64

// Either half may be pending, so a list can be used before all of it is known.
pub data Pair { first: Word, rest: Word }

data SmallPair { first: i32, rest: i32 }

// Joining two texts copies neither, so a loop that builds one takes memory only for its passes.
// Neither half is empty, so a text has fewer joins than characters.
type Rope =
  | letters(Size, Size)  // Where they start and end.
  | joined(u32, u32)

// A loop that adds to a text leaves its first letter a million left halves down. So each join has a
// shortcut to the text that's 2^rank - 1 of them down, as in a skew-binary list.
type StoredText { length: Int, rope: Rope, shortcut: u32 = 0, rank: u8 = 0 }

type Unread = all_of(u32) | past_shortcut(u32)

// Bytes that lie together on a shelf.
data Span { shelf: u32 = 0, start: Size = 0, end: Size = 0 }

// A place in a text. What's left is `span`, and then `later` from its end.
type Cursor { span: Span = Span {}, later: List<Unread>, opened: Int = 0 }

type Shelf { texts: List<StoredText> = [], letters: Text = "" }

// The texts that are written in the program outlast a run, so they're apart from those that it
// makes. The lowest bit of a text's word says which shelf it's on.
const written = 0
const made = 1

pub type Store {
  small_pairs: List<SmallPair> = [],
  large_pairs: List<Pair> = [],
  shelves: [Shelf; 2] = [Shelf {}, Shelf {}],
}

pub fn Store.new() -> Store { Store {} }

// A store for another run of the same program.
pub fn Store.emptied(self) -> Store { Store { shelves: [@shelves[written], Shelf {}] } }

// An estimate of what the run has made, which allows for the digits of a number.
pub fn Store.bytes(self) -> Int {
  16 * (@small_pairs.size + @large_pairs.size) + text_bytes * @shelves[made].texts.size
}

pub inline fn Store.pair(self, list: Word) -> Pair? {
  if list > empty_list {
    small = @small_pairs[list - 1]
    return Pair { first: small.first, rest: small.rest }
  }

  if list == empty_list { none } else { @large_pairs[-1 - list] }
}

pub inline fn Store.prepend(edit self, first: Word, rest: Word) -> Word {
  claim @pair(result) == Pair { first, rest }

  // A list that a visit saved stays as it was.
  claim every list in -(old @large_pairs.size)..=old @small_pairs.size {
    @pair(list) == (old self).pair(list)
  }

  if i32.of(first) is some(small_first) and i32.of(rest) is some(small_rest) {
    @small_pairs.push(SmallPair { first: small_first, rest: small_rest })
    return @small_pairs.size
  }

  @large_pairs.push(Pair { first, rest })
  -@large_pairs.size
}

// Adds an item after the last pair of a list that's still being made, which nothing else can see
// yet. Returns the new last pair.
pub fn Store.append(edit self, last: Word, item: Word) -> Word {
  @large_pairs.push(Pair { first: item, rest: empty_list })
  if last != empty_list { @large_pairs[-1 - last].rest = -@large_pairs.size }
  -@large_pairs.size
}

// Adds a text that's written in the program.
pub fn Store.add_text(edit self, text: Str) -> Word { @add_letters(written, text) }

// Copies a text from the store that this one was emptied from, if it fits in what's left of `room`.
pub fn Store.copy_text(edit self, from: Store, text: Word, edit room: Int) -> Word? {
  if text & 1 == written { return text }
  if text_bytes + from.length(text) > room { return none }
  letters = from.text(text)
  room -= text_bytes + letters.size
  @add_letters(made, letters)
}

pub fn Store.add_digits(edit self, number: Int) -> Word {
  edit letters = @shelves[made].letters
  start = letters.size
  letters.add_int(number)
  end = letters.size
  @add_stored(made, StoredText { length: end - start, rope: :letters(start, end) })
}

// In characters.
pub fn Store.length(self, text: Word) -> Int { @stored(text).length }

pub fn Store.join(edit self, left: Word, right: Word) -> Word {
  if @length(left) == 0 { return right }
  if @length(right) == 0 { return left }
  var joined = StoredText {
    length: @length(left) + @length(right),
    rope: :joined(u32(left), u32(right)),
    shortcut: u32(left),
    rank: 1,
  }

  near = @stored(left)
  if near.rank > 0 and near.rank == @stored(near.shortcut).rank {
    (joined.shortcut, joined.rank) = (@stored(near.shortcut).shortcut, near.rank + 1)
  }

  @add_stored(made, joined)
}

pub fn Store.text(self, text: Word) -> Text {
  var out = ""
  @read(text, letters => {
    out.add(letters)
    true
  })

  out
}

// Passes on as many whole characters from the start of a text as fit in `size` bytes, some at a
// time. Returns whether that was all of it.
pub fn Store.read_start(self, text: Word, size: Size, use: fn(Str)) -> Bool {
  var room = size
  @read(text, letters => {
    fitting = letters.first_bytes(room)
    use(fitting)
    room -= fitting.size
    fitting.size == letters.size
  })
}

// Passes on each run of a text's letters, and returns false as soon as `wants_more` does.
fn Store.read(self, text: Word, wants_more: fn(Str) -> Bool) -> ignorable Bool {
  var cursor = Cursor.new(text)
  while @move_on(edit cursor) {
    Span { shelf, start, end } = cursor.span
    if not wants_more(@shelves[shelf].letters[start..end]) { return false }
  }

  true
}

fn Cursor.new(text: Word) -> Cursor { Cursor { later: [:all_of(u32(text))] } }

// Moves to the next run of letters, or returns false at the end. The joins that it opens on the way
// go by the logarithm of the text's length.
inline fn Store.move_on(self, edit cursor: Cursor) -> ignorable Bool {
  var next = cursor.later.pop() else return false
  loop {
    cursor.opened += 1
    match next {
      :all_of(text) => {
        stored = @stored(text)
        if stored.rope is :letters(start, end) {
          cursor.span = Span { shelf: text & 1, start, end }
          return true
        }

        cursor.later.push(:past_shortcut(text))
        next = :all_of(stored.shortcut)
      }
      :past_shortcut(text) => {
        stored = @stored(text)
        :joined(left, right) = stored.rope else panic("only a join has a shortcut")
        next = :all_of(right)

        // The shortcut goes to the left half, and then takes two more.
        if stored.rank > 1 {
          cursor.later.push(next)
          cursor.later.push(:past_shortcut(left))
          next = :past_shortcut(@stored(left).shortcut)
        }
      }
    }
  }
}

inline fn Store.stored(self, text: Word) -> read StoredText { @shelves[text & 1].texts[text >> 1] }

fn Store.add_letters(edit self, shelf: Int, text: Str) -> Word {
  start = @shelves[shelf].letters.size
  @shelves[shelf].letters.add(text)
  rope = Rope.letters(start, start + text.size)
  @add_stored(shelf, StoredText { length: text.char_count(), rope })
}

fn Store.add_stored(edit self, shelf: Int, text: StoredText) -> Word {
  edit texts = @shelves[shelf].texts
  texts.push(text)
  2 * (texts.size - 1) + shelf
}
