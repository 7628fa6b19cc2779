// Reads a machine, mostly as text that a test can compare.
import holes { Machine, Piece, Value, Variable }

// A line's result as text.
pub fn shown(machine: Machine, line: Variable) -> Text {
  machine.describe(machine.result(line) else panic("the line has no result"))
}

// The short form of a line's result.
pub fn short(machine: Machine, line: Variable, width: Size = 200) -> Text {
  machine.short_form(machine.result(line) else panic("the line has no result"), width)
}

// How an unmarked hole is shown.
pub fn blank(hole: Piece) -> Text { "?{Int(hole)}" }

// What each visit to a hole could see, as in "x=1 y=2".
pub fn seen(machine: Machine, hole: Piece) -> List<Text> {
  machine.visits(hole).map(visit => {
    bindings = machine.variables_at(visit)
    bindings.map(binding => "{binding.name}={machine.describe(binding.value)}").join(" ")
  })
}

// A value as text, if no part of it is missing or still to be worked out.
pub fn if_whole(m: Machine, value: Value) -> Text? {
  match m.view(value) {
    :list(first, rest) if if_whole(m, first) is none or if_whole(m, rest) is none => none
    :number(_) | :boolean(_) | :text(_) | :empty_list | :list(_, _) => m.describe(value)
    else => none
  }
}
