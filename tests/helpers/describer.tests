// A plain version of `describe` and `short_form`, which reads a value only through `view`.
import big { Integer }
import holes { Machine, Piece, Value }

const shown_depth = 6

// `phrases` has what's written before and after the subject of each piece that branches.
pub data Describer {
  machine: read Machine,
  phrases: Map<Piece, (Text, Text)>,
  marked: List<Piece>,
  width: Size,
  is_short: Bool = false,
}

data Terms { total: Integer? = none, others: List<Value> = [] }

pub fn Describer.describe(self, value: Value) -> Text {
  var out = ""
  @write(edit out, value, 0)
  out
}

fn Describer.write(self, edit out: Text, value: Value, depth: Int) {
  if out.size > @width { return out.add("…") }
  view = @machine.view(value)
  if depth > shown_depth and view is :list(_, _) | :calculation(_) | :branch(_, _) {
    return out.add("…")
  }

  match view {
    :number(number) => out.add_int(number)
    :boolean(boolean) => out.add("{boolean}")
    :text(text) => {
      start = text.first_bytes(@width - out.size)
      escaped = start.replace("\\", "\\\\").replace("\"", "\\\"").replace("\n", "\\n")
      out.add("\"{escaped}{if start.size < text.size { "…" } else { "" }}\"")
    }
    :empty_list => out.add("[]")
    :list(first, rest) => @write_list(edit out, first, rest, depth)
    :hole(visit) => out.add("{if @marked.has(visit.hole) { "!" } else { "?" }}{Int(visit.hole)}")
    :calculation(_) if @is_short and @sides(value) is not none => @write_sum(edit out, value, depth)
    :calculation(calculation) => match calculation.operator {
      :unary(operator) => {
        out.add(operator.symbol)
        @write_operand(edit out, calculation.operands[0], depth)
      }
      :binary(operator) => {
        @write_operand(edit out, calculation.operands[0], depth)
        out.add(" {operator.symbol} ")
        @write_operand(edit out, calculation.operands[1], depth)
      }
    }
    :branch(piece, subject) => {
      (before, after) = @phrases.get(piece) else panic("the piece branches")
      out.add(before)
      @write_operand(edit out, subject, depth)
      out.add(after)
    }
    :running => out.add("…")
    :abandoned => out.add("(out of memory)")
    :gone => out.add("(gone)")
  }
}

// A sum is an addition that's waiting for a side.
fn Describer.sides(self, value: Value) -> List<Value>? {
  :calculation(calculation) = @machine.view(value) else return none
  is_waiting = calculation.operands.any(side => @machine.view(side) is not :number(_))
  if calculation.operator == :binary(:add) and is_waiting { calculation.operands } else { none }
}

// Generated loops can double a sum, and then its terms are too many to list. So each value is
// gathered once, and only the first few other terms are kept.
fn Describer.terms(self, value: Value, edit known: Map<Value, Terms>) -> Terms {
  if known.get(value) is some(terms) { return terms }
  if @machine.view(value) is :number(number) { return Terms { total: Integer.from_int(number) } }
  sides = @sides(value) else return Terms { others: [value] }

  (left, right) = (@terms(sides[0], edit known), @terms(sides[1], edit known))
  total = match (left.total, right.total) {
    (some(a), some(b)) => some(a.add(b))
    else => left.total else right.total
  }

  known[value] = Terms { total, others: (left.others + right.others).first_items(10) }
  known[value]
}

fn Describer.write_sum(self, edit out: Text, sum: Value, depth: Int) {
  var known = Map<Value, Terms>()
  (terms, start) = (@terms(sum, edit known), out.size)
  if terms.total is some(total) {
    // A total may go past the width only as far as a number can, which is by a sign and 18 digits.
    digits = "{total}"
    out.add(if start + digits.size > @width + 19 { "…" } else { digits })
  }

  for index, term in terms.others {
    if out.size > start { out.add(" + ") }
    if index == 3 { return out.add("…") }
    @write_operand(edit out, term, depth)
  }
}

fn Describer.write_operand(self, edit out: Text, operand: Value, depth: Int) {
  is_compound = depth < shown_depth and @machine.view(operand) is :calculation(_) | :branch(_, _)
  if is_compound { out.add("(") }
  @write(edit out, operand, depth + 1)
  if is_compound { out.add(")") }
}

fn Describer.write_list(self, edit out: Text, first: Value, take rest: Value, depth: Int) {
  out.add("[")
  @write(edit out, first, depth + 1)
  loop {
    match @machine.view(rest) {
      :empty_list => return out.add("]")
      _ if out.size > @width => return out.add(", …]")
      :list(item, others) => {
        out.add(", ")
        @write(edit out, item, depth + 1)
        rest = others
      }
      else => {
        out.add(", ..")
        @write_operand(edit out, rest, depth)
        return out.add("]")
      }
    }
  }
}
