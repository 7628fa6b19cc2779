// Reads a text from its start, a run of letters at a time, without going through all its joins.
part of texts

type Unread = all_of(u32) | past_shortcut(u32)

const unread_bytes = 8

// Bytes that lie together on a shelf.
data Span { shelf: u32 = 0, start: Size = 0, end: Size = 0 }

// A place in a text. What's left is `span`, and then `later` from its end.
type Cursor { span: Span = Span {}, later: List<Unread>, opened: Int = 0 }

fn Cursor.new(text: Word) -> Cursor { Cursor { later: [:all_of(u32(text))] } }

// Moves to the next run of letters, or returns false at the end. The joins that it opens on the way
// go by the logarithm of the text's length.
inline fn Texts.move_on(self, edit cursor: Cursor) -> ignorable Bool {
  var next = cursor.later.pop() else return false
  loop {
    cursor.opened += 1
    match next {
      :all_of(text) => {
        stored = @stored(text)
        if stored.rope is :letters(start, end) {
          cursor.span = Span { shelf: text & 1, start, end }
          return true
        }

        cursor.later.push(:past_shortcut(text))
        next = :all_of(stored.shortcut)
      }
      :past_shortcut(text) => {
        stored = @stored(text)
        :joined(left, right) = stored.rope else panic("only a join has a shortcut")
        next = :all_of(right)

        // The shortcut goes to the left half, and then takes two more.
        if stored.rank > 1 {
          cursor.later.push(next)
          cursor.later.push(:past_shortcut(left))
          next = :past_shortcut(@stored(left).shortcut)
        }
      }
    }
  }
}

fn Span.size(self) -> Int { @end - @start }

// They may end inside a character.
inline fn Texts.first_bytes(self, span: Span, size: Int) -> [u8] {
  @shelves[span.shelf].letters.bytes[span.start..span.start + size]
}
