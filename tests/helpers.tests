import holes { Machine, Piece, Variable }

// A line's result as text.
pub fn shown(machine: Machine, line: Variable) -> Text {
  machine.describe(machine.result(line) else panic("the line has no result"))
}

// How an unmarked hole is shown.
pub fn blank(hole: Piece) -> Text { "?{Int(hole)}" }
