// A plain version of `describe` and `short_form`, which reads a value only through `view`.
import holes { Machine, Piece, Value }

const shown_depth = 6

// `phrases` has what's written before and after the subject of each piece that branches.
pub data Describer {
  machine: read Machine,
  phrases: Map<Piece, (Text, Text)>,
  marked: List<Piece>,
  width: Size,
  is_short: Bool = false,
}

pub fn Describer.describe(self, value: Value) -> Text {
  var out = ""
  @write(edit out, value, 0)
  out
}

fn Describer.write(self, edit out: Text, value: Value, depth: Int) {
  if out.size > @width { return out.add("…") }
  view = @machine.view(value)
  if depth > shown_depth and view is :list(_, _) | :calculation(_) | :branch(_, _) {
    return out.add("…")
  }

  match view {
    :number(number) => out.add_int(number)
    :boolean(boolean) => out.add("{boolean}")
    :text(text) => {
      start = text.first_bytes(@width - out.size)
      escaped = start.replace("\\", "\\\\").replace("\"", "\\\"").replace("\n", "\\n")
      out.add("\"{escaped}{if start.size < text.size { "…" } else { "" }}\"")
    }
    :empty_list => out.add("[]")
    :list(first, rest) => @write_list(edit out, first, rest, depth)
    :hole(visit) => out.add("{if @marked.has(visit.hole) { "!" } else { "?" }}{Int(visit.hole)}")
    :calculation(_) if @is_short and @sides(value) is not none => @write_sum(edit out, value, depth)
    :calculation(calculation) => match calculation.operator {
      :unary(operator) => {
        out.add(operator.symbol)
        @write_operand(edit out, calculation.operands[0], depth)
      }
      :binary(operator) => {
        @write_operand(edit out, calculation.operands[0], depth)
        out.add(" {operator.symbol} ")
        @write_operand(edit out, calculation.operands[1], depth)
      }
    }
    :branch(piece, subject) => {
      (before, after) = @phrases.get(piece) else panic("the piece branches")
      out.add(before)
      @write_operand(edit out, subject, depth)
      out.add(after)
    }
    :running => out.add("…")
    :abandoned => out.add("(out of memory)")
    :gone => out.add("(gone)")
  }
}

// A sum is an addition that's waiting for a side.
fn Describer.sides(self, value: Value) -> List<Value>? {
  :calculation(calculation) = @machine.view(value) else return none
  is_waiting = calculation.operands.any(side => @number(side) is none)
  if calculation.operator == :binary(:add) and is_waiting { calculation.operands } else { none }
}

fn Describer.number(self, value: Value) -> i128? {
  if @machine.view(value) is :number(number) { i128(number) } else { none }
}

fn Describer.terms(self, value: Value) -> List<Value> {
  (@sides(value) else return [value]).flat_map(side => @terms(side))
}

fn Describer.write_sum(self, edit out: Text, sum: Value, depth: Int) {
  (terms, start) = (@terms(sum), out.size)
  numbers = terms.filter_map(term => @number(term))
  if not numbers.is_empty() {
    // A total may go past the width only as far as a number can, which is by a sign and 18 digits.
    total = "{numbers.sum()}"
    out.add(if start + total.size > @width + 19 { "…" } else { total })
  }

  for index, term in terms.filter(term => @number(term) is none) {
    if out.size > start { out.add(" + ") }
    if index == 3 { return out.add("…") }
    @write_operand(edit out, term, depth)
  }
}

fn Describer.write_operand(self, edit out: Text, operand: Value, depth: Int) {
  is_compound = depth < shown_depth and @machine.view(operand) is :calculation(_) | :branch(_, _)
  if is_compound { out.add("(") }
  @write(edit out, operand, depth + 1)
  if is_compound { out.add(")") }
}

fn Describer.write_list(self, edit out: Text, first: Value, take rest: Value, depth: Int) {
  out.add("[")
  @write(edit out, first, depth + 1)
  loop {
    match @machine.view(rest) {
      :empty_list => return out.add("]")
      _ if out.size > @width => return out.add(", …]")
      :list(item, others) => {
        out.add(", ")
        @write(edit out, item, depth + 1)
        rest = others
      }
      else => {
        out.add(", ..")
        @write_operand(edit out, rest, depth)
        return out.add("]")
      }
    }
  }
}
