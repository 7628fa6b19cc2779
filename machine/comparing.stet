// Tells whether two texts are the same, and counts the steps that it takes.
//
// Most comparisons are short, and Graph.apply does them at once like any other calculation. A long
// one can take millions of steps, so it's left to a Thread, which holds a Comparison and can pause.
part of texts

// Texts of up to this many characters are compared at once.
const short_length = 8

// These make a step of a long comparison take about as long as an instruction does, so that turns
// are fair.
const steps_to_start = 40
const steps_per_join = 2
const steps_per_span = 3
const bytes_compared_per_step = 32

// At most this many bytes are compared between two chances to pause.
const longest_span = 256

data ShortText { bytes: [u8; 4 * short_length] = [0; 4 * short_length], size: Size = 0 }

// How far a long comparison has got. It reads both texts from their starts.
pub type Comparison { left: Cursor, right: Cursor }

// Whether both texts are known, and it takes a Comparison to tell if they're the same.
pub inline fn Texts.is_long_comparison(self, left: Word, right: Word) -> Bool {
  is_known(left)
    and is_known(right)
    and @may_differ_inside(left, right)
    and @length(left) > short_length
}

// Whether two texts have to be read to compare them.
fn Texts.may_differ_inside(self, left: Word, right: Word) -> Bool {
  left != right and 0 < @length(left) and @length(left) == @length(right)
}

// Whether two known texts are the same. It takes a step for each character, if it has to read them.
pub fn Texts.compare_short(self, left: Word, right: Word, edit steps: Int) -> Bool {
  require not @is_long_comparison(left, right)

  if not @may_differ_inside(left, right) { return @length(left) == @length(right) }
  steps += @length(left)
  var first = ShortText {}, second = ShortText {}
  @spell_out(left, edit first)
  @spell_out(right, edit second)
  first == second
}

// allow(may-not-terminate): each half is shorter than the whole.
fn Texts.spell_out(self, text: Word, edit to: ShortText) {
  match @stored(text).rope {
    :letters(start, end) => for byte in @shelves[text & 1].letters.bytes[start..end] {
      to.bytes[to.size] = byte
      to.size += 1
    }
    :joined(left, right) => {
      @spell_out(left, edit to)
      @spell_out(right, edit to)
    }
  }
}

pub fn Comparison.new(left: Word, right: Word, edit steps: Int) -> Comparison {
  steps += steps_to_start
  Comparison { left: Cursor.new(left), right: Cursor.new(right) }
}

pub fn Comparison.bytes(self) -> Int { unread_bytes * (@left.later.size + @right.later.size) }

// Returns whether the texts are the same, or none if the steps reach `until` first. It always gets
// a little further.
pub fn Comparison.go_on(edit self, texts: Texts, edit steps: Int, until: Int) -> Bool? {
  loop {
    if @left.span.size() == 0 { texts.move_on(edit @left) }
    if @right.span.size() == 0 { texts.move_on(edit @right) }
    size = min(min(@left.span.size(), @right.span.size()), longest_span)
    opened = replace(edit @left.opened, 0) + replace(edit @right.opened, 0)
    steps += steps_per_join * opened + steps_per_span + size / bytes_compared_per_step

    if size == 0 { return @left.span.size() == @right.span.size() }
    if texts.first_bytes(@left.span, size) != texts.first_bytes(@right.span, size) { return false }
    @left.span.start += size
    @right.span.start += size
    if steps >= until { return none }
  }
}
