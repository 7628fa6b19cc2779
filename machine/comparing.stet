// Compares two long texts from their starts. That can take millions of steps, so it can be paused.
part of texts

// Texts of up to this many characters are compared at once.
const short_length = 8

// These make a step take about as long as an instruction does, so that turns are fair.
const steps_to_start = 40
const steps_per_join = 2
const steps_per_span = 3
const bytes_per_step = 32

// At most this many bytes are compared between two chances to pause.
const longest_span = 256

data ShortText { bytes: [u8; 4 * short_length] = [0; 4 * short_length], size: Size = 0 }

pub type Comparison { left: Cursor, right: Cursor }

// Whether it takes a Comparison to tell if two texts are the same.
pub fn Texts.is_slow_to_compare(self, left: Word, right: Word) -> Bool {
  @may_differ_inside(left, right) and @length(left) > short_length
}

// Whether two texts have to be read to compare them.
pub fn Texts.may_differ_inside(self, left: Word, right: Word) -> Bool {
  left != right and 0 < @length(left) and @length(left) == @length(right)
}

pub fn Texts.is_same_text(self, left: Word, right: Word) -> Bool {
  require not @is_slow_to_compare(left, right)

  if not @may_differ_inside(left, right) { return @length(left) == @length(right) }
  var first = ShortText {}, second = ShortText {}
  @spell_out(left, edit first)
  @spell_out(right, edit second)
  first == second
}

// allow(may-not-terminate): each half is shorter than the whole.
fn Texts.spell_out(self, text: Word, edit to: ShortText) {
  match @stored(text).rope {
    :letters(start, end) => for byte in @shelves[text & 1].letters.bytes[start..end] {
      to.bytes[to.size] = byte
      to.size += 1
    }
    :joined(left, right) => {
      @spell_out(left, edit to)
      @spell_out(right, edit to)
    }
  }
}

pub fn Comparison.new(left: Word, right: Word, edit steps: Int) -> Comparison {
  steps += steps_to_start
  Comparison { left: Cursor.new(left), right: Cursor.new(right) }
}

pub fn Comparison.bytes(self) -> Int { 8 * (@left.later.size + @right.later.size) }

// Returns whether the texts are the same, or none if the steps reach `until` first. It always gets
// a little further.
pub fn Comparison.go_on(edit self, texts: Texts, edit steps: Int, until: Int) -> Bool? {
  loop {
    if @left.span.size() == 0 { texts.move_on(edit @left) }
    if @right.span.size() == 0 { texts.move_on(edit @right) }
    size = min(min(@left.span.size(), @right.span.size()), longest_span)
    opened = replace(edit @left.opened, 0) + replace(edit @right.opened, 0)
    steps += steps_per_join * opened + steps_per_span + size / bytes_per_step

    if size == 0 { return @left.span.size() == @right.span.size() }
    if texts.first_bytes(@left.span, size) != texts.first_bytes(@right.span, size) { return false }
    @left.span.start += size
    @right.span.start += size
    if steps >= until { return none }
  }
}
