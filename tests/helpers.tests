import holes { Machine, Piece, Variable }

// A line's result as text.
pub fn shown(machine: Machine, line: Variable) -> Text {
  machine.describe(machine.result(line) else panic("the line has no result"))
}

// How an unmarked hole is shown.
pub fn blank(hole: Piece) -> Text { "?{Int(hole)}" }

// What each visit to a hole could see, as in "x=1 y=2".
pub fn seen(machine: Machine, hole: Piece) -> List<Text> {
  machine.visits(hole).map(visit => {
    bindings = machine.variables_at(visit)
    bindings.map(binding => "{binding.name}={machine.describe(binding.value)}").join(" ")
  })
}
