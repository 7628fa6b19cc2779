// Writing a value as text for a child to read.
part of holes

// Suspended work can be millions of cells deep, and only its last few steps are worth reading.
const shown_depth = 8

// Writes a value, as in `(6 * ?3) + 1`. A hole is `?` and its piece's number, or `!` if it's
// marked. What's nested deeply, or comes after about `width` bytes, is written as `…`.
pub fn Machine.describe(self, value: Value, width: Size = 200) -> Text {
  var out = ""
  @write(edit out, value, 0, width)
  out
}

// allow(may-not-terminate): each call is one level deeper, up to shown_depth.
fn Machine.write(self, edit out: Text, value: Value, depth: Int, width: Size) {
  if depth > shown_depth or out.size > width { return out.add("…") }

  match @view(value) {
    :number(number) => out.add_int(number)
    :boolean(boolean) => out.add("{boolean}")
    :hole(visit) => {
      is_marked = @open_hole(visit.hole).mark is not none
      out.add("{if is_marked { "!" } else { "?" }}{Int(visit.hole)}")
    }
    :calculation(calculation) => match calculation.operator {
      :unary(operator) => {
        out.add(operator.symbol)
        @write_operand(edit out, calculation.operands[0], depth, width)
      }
      :binary(operator) => {
        @write_operand(edit out, calculation.operands[0], depth, width)
        out.add(" {operator.symbol} ")
        @write_operand(edit out, calculation.operands[1], depth, width)
      }
    }
    :branch(_, subject) => {
      out.add("if ")
      @write_operand(edit out, subject, depth, width)
      out.add(" then … else …")
    }
    :running => out.add("…")
  }
}

fn Machine.write_operand(self, edit out: Text, operand: Value, depth: Int, width: Size) {
  is_compound = depth < shown_depth and @view(operand) is :calculation(_) | :branch(_, _)
  if is_compound { out.add("(") }
  @write(edit out, operand, depth + 1, width)
  if is_compound { out.add(")") }
}
