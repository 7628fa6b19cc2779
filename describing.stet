// Writing a value as text for a child to read.
part of holes

import ./machine/lists { Pair, empty_list }
import ./machine/terms { written_terms }
import ./machine/totals { Total }

// Suspended work can be millions of cells deep, and only its last few steps are worth reading.
const shown_depth = 6

const usual_width = 200

// Every visit sees the lines above its hole, so an editor asks for the same few again and again.
// This many are described ahead, when a run ends.
const prepared_lines = 16

const escaped = ascii_set("\\\"\n")

// A number is never cut, so it can run this far past the width.
const longest_number = "{-max_number}".size

type Description {
  out: Text = "",
  width: Size,
  // Whether waiting sums are gathered up, as they are in a short form.
  is_short: Bool = false,
  // The terms of sums that have been gathered. Values share sums, so this lasts the whole call.
  remembered: Map<Word, Terms> = Map(),
}

// Writes a value, as in `(6 * ?3) + 1`. A hole is `?` and its piece's number, or `!` if it's
// marked. What's nested deeply, or comes after about `width` bytes, is written as `…`.
pub fn Machine.describe(self, value: Value, width: Size = usual_width) -> Text {
  if width == usual_width and value.line is some(line) and line < @prepared.size {
    return @prepared[line]
  }

  var description = Description { width }
  word = @word_of(value)
  if value.type is :text | :list(_) or cell_of(word) is not none { description.out.reserve(96) }
  @write(edit description, word, value.type, 0)
  take description.out
}

// Writes a value as `describe` does, but with each waiting sum gathered up, so `(1 + ?3) + 2` is
// `3 + ?3`. The total of its known numbers comes first, and then up to three other terms. This
// reads the whole of each sum that it writes, so use `short_forms` for more than one value.
pub fn Machine.short_form(self, value: Value, width: Size = usual_width) -> Text {
  @short_forms([value], width)[0]
}

// The short form of each of these values. The sums that they share are read only once.
pub fn Machine.short_forms(self, values: [Value], width: Size = usual_width) -> List<Text> {
  var description = Description { width, is_short: true }
  values.map(value => {
    @write(edit description, @word_of(value), value.type, 0)
    replace(edit description.out, "")
  })
}

fn Machine.prepare_descriptions(edit self) {
  if @checker.open.is_empty() { return }

  // The newest line is mostly the last, which no hole sees.
  lines = @checker.scopes.line_variables
  for index in 0..min(lines.size - 1, prepared_lines) {
    text = @describe(@line_value(u32(index), @program.declaration(lines[index]).type))
    @prepared.push(text)
  }
}

// Takes a word that `shown` has followed. An operand that has parts is put in brackets.
// allow(may-not-terminate): each call is one level deeper, up to shown_depth.
fn Machine.write(
  self,
  edit to: Description,
  word: Word,
  type: Type,
  depth: Int,
  is_operand: Bool = false,
) {
  if cell_of(word) is some(cell) { return @write_cell(edit to, cell, depth, is_operand) }
  if to.is_full() { return to.out.add("…") }
  match type {
    :number => to.out.add_int(word)
    :boolean => to.out.add(if word == 0 { "false" } else { "true" })
    :text => @write_text(edit to, word)
    :list(item) => match @runner.graph.store.lists.pair(word) {
      none => to.out.add("[]")
      some(_) if depth > shown_depth => to.out.add("…")
      some(pair) => @write_list(edit to, pair, item, depth)
    }
  }
}

fn Machine.write_cell(self, edit to: Description, cell: Cell, depth: Int, is_operand: Bool) {
  work = @shown_work(cell)
  has_parts = work is :waiting(_) | :stuck(_) | :branch
  if has_parts and depth > shown_depth { return to.out.add("…") }
  if has_parts and is_operand { to.out.push('(') }
  match work {
    _ if to.is_full() => to.out.add("…")
    :visit(hole) => {
      blank = @checker.blanks[hole]
      to.out.push(if blank.mark is none { '?' } else { '!' })
      to.out.add_int(Int(blank.piece))
    }
    :waiting(operator) | :stuck(operator) => match operator {
      :unary(unary) => {
        to.out.add(unary.symbol)
        @write_operand(edit to, cell, 0, unary.takes, depth)
      }
      :binary(_) if to.is_short and @is_sum(cell) => @write_sum(edit to, cell, depth)
      :binary(binary) => {
        takes = binary.takes
        @write_operand(edit to, cell, 0, takes, depth)
        to.out.add(" {binary.symbol} ")
        @write_operand(edit to, cell, 1, takes, depth)
      }
    }
    :branch => @write_branch(edit to, cell, depth)
    :running => to.out.add("…")
    :abandoned => to.out.add("(out of memory)")
    :gone => to.out.add("(gone)")
  }

  if has_parts and is_operand { to.out.push(')') }
}

fn Machine.write_sum(self, edit to: Description, cell: Cell, depth: Int) {
  sum = @gather(pending(cell), edit to.remembered)
  to.write_total(sum.known.total())
  for index, term in sum.others.first_items(written_terms) {
    if index > 0 { to.out.add(" + ") }
    @write(edit to, term, :number, depth + 1, is_operand: true)
  }

  if sum.others.size > written_terms { to.out.add(" + …") }
}

fn Machine.write_branch(self, edit to: Description, cell: Cell, depth: Int) {
  piece = @piece_of(cell)
  form = @program.form(piece)
  if form is :for_each(cycle) {
    to.out.add("for each {@program.declaration(cycle.each).name}")
  }

  (before, after): (Str, Str) = match form {
    :if_else(_, _, _) => ("if ", " then … else …")
    :both(_, _) => ("", " and …")
    :either(_, _) => ("", " or …")
    :split(_) => ("split ", " into …")
    :repeat(_) => ("repeat ", " times …")
    :for_each(_) => (" in ", " …")
    else => panic("no other piece branches")
  }

  to.out.add(before)
  @write_operand(edit to, cell, 0, @program.subject_type(piece), depth)
  to.out.add(after)
}

inline fn Machine.write_operand(
  self,
  edit to: Description,
  cell: Cell,
  index: u32,
  type: Type,
  depth: Int,
) {
  @write(edit to, @shown_operand(cell, index), type, depth + 1, is_operand: true)
}

// A rest that isn't known is written after two dots, as in `[1, 2, ..?5]`.
fn Machine.write_list(self, edit to: Description, first: Pair, item: Type, depth: Int) {
  var pair = first
  to.out.push('[')
  loop {
    @write(edit to, @shown(pair.first), item, depth + 1)
    rest = @shown(pair.rest)
    if rest == empty_list { break }
    if to.is_full() { return to.out.add(", …]") }
    to.out.add(", ")
    if cell_of(rest) is some(cell) {
      to.out.add("..")
      @write_cell(edit to, cell, depth + 1, true)
      break
    }

    pair = @runner.graph.store.lists.pair(rest) else panic("the rest isn't empty")
  }

  to.out.push(']')
}

fn Machine.write_text(self, edit to: Description, text: Word) {
  room = to.width - to.out.size
  to.out.push('"')
  is_whole =
    @runner.graph.store.texts.read_start(text, room, letters => write_escaped(edit to.out, letters))
  to.out.add(if is_whole { "\"" } else { "…\"" })
}

fn write_escaped(edit out: Text, letters: Str) {
  var rest = letters
  while rest.find_in(escaped) is some(at) {
    out.add(rest[..at])
    out.push('\\')
    out.add(if rest[at] == '\n' { "n" } else { rest[at..at + 1] })
    rest = rest[at + 1..]
  }

  out.add(rest)
}

// A total that's too long is left out whole, so the terms after it still have room.
fn Description.write_total(edit self, total: Total) {
  digits: Text = match total {
    :no_numbers => return
    :exact(number) => number.decimal()
    :too_long => "…"
  }

  @out.add(if @out.size + digits.size - longest_number <= @width { digits } else { "…" })
  @out.add(" + ")
}

fn Description.is_full(self) -> Bool { @out.size > @width }
