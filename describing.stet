// Writing a value as text for a child to read.
part of holes

// Suspended work can be millions of cells deep, and only its last few steps are worth reading.
const shown_depth = 6

const escaped = ascii_set("\\\"\n")

// Writes a value, as in `(6 * ?3) + 1`. A hole is `?` and its piece's number, or `!` if it's
// marked. What's nested deeply, or comes after about `width` bytes, is written as `…`.
pub fn Machine.describe(self, value: Value, width: Size = 200) -> Text {
  var out = ""
  @write(edit out, value, 0, width)
  out
}

// allow(may-not-terminate): each call is one level deeper, up to shown_depth.
fn Machine.write(self, edit out: Text, value: Value, depth: Int, width: Size) {
  if out.size > width { return out.add("…") }
  word = @runner.graph.shown(@tree, value.word)
  if value.type is :text and cell_of(word) is none { return @write_text(edit out, word, width) }

  view = @view(value)
  if depth > shown_depth and view is :list(_, _) | :calculation(_) | :branch(_, _) {
    return out.add("…")
  }

  match view {
    :number(number) => out.add_int(number)
    :boolean(boolean) => out.add("{boolean}")
    :text(_) => panic("a text has been written already")
    :empty_list => out.add("[]")
    :list(first, rest) => @write_list(edit out, first, rest, depth, width)
    :hole(visit) => {
      is_marked = @checker.blank(visit.hole).mark is not none
      out.add("{if is_marked { "!" } else { "?" }}{Int(visit.hole)}")
    }
    :calculation(calculation) => match calculation.operator {
      :unary(operator) => {
        out.add(operator.symbol)
        @write_operand(edit out, calculation.operands[0], depth, width)
      }
      :binary(operator) => {
        @write_operand(edit out, calculation.operands[0], depth, width)
        out.add(" {operator.symbol} ")
        @write_operand(edit out, calculation.operands[1], depth, width)
      }
    }
    :branch(piece, subject) => {
      (before, after): (Text, Str) = match @program.form(piece) {
        :if_else(_, _, _) => ("if ", " then … else …")
        :both(_, _) => ("", " and …")
        :either(_, _) => ("", " or …")
        :split(_) => ("split ", " into …")
        :repeat(_) => ("repeat ", " times …")
        :for_each(cycle) => ("for each {@program.declaration(cycle.each).name} in ", " …")
        else => panic("no other piece branches")
      }

      out.add(before)
      @write_operand(edit out, subject, depth, width)
      out.add(after)
    }
    :running => out.add("…")
    :abandoned => out.add("(out of memory)")
  }
}

fn Machine.write_operand(self, edit out: Text, operand: Value, depth: Int, width: Size) {
  is_compound = depth < shown_depth and @view(operand) is :calculation(_) | :branch(_, _)
  if is_compound { out.add("(") }
  @write(edit out, operand, depth + 1, width)
  if is_compound { out.add(")") }
}

// A rest that isn't known is written after two dots, as in `[1, 2, ..?5]`.
fn Machine.write_list(
  self,
  edit out: Text,
  first: Value,
  take rest: Value,
  depth: Int,
  width: Size,
) {
  out.add("[")
  @write(edit out, first, depth + 1, width)
  loop {
    match @view(rest) {
      :empty_list => return out.add("]")
      _ if out.size > width => return out.add(", …]")
      :list(item, others) => {
        out.add(", ")
        @write(edit out, item, depth + 1, width)
        rest = others
      }
      else => {
        out.add(", ..")
        @write_operand(edit out, rest, depth, width)
        return out.add("]")
      }
    }
  }
}

fn Machine.write_text(self, edit out: Text, text: Word, width: Size) {
  room = width - out.size
  out.push('"')
  is_whole = @runner.graph.store.read_start(text, room, letters => write_escaped(edit out, letters))
  out.add(if is_whole { "\"" } else { "…\"" })
}

fn write_escaped(edit out: Text, letters: Str) {
  var rest = letters
  while rest.find_in(escaped) is some(at) {
    out.add(rest[..at])
    out.push('\\')
    out.add(if rest[at] == '\n' { "n" } else { rest[at..at + 1] })
    rest = rest[at + 1..]
  }

  out.add(rest)
}
