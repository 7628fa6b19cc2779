// A bytecode machine that runs unfinished programs around their holes.
//
// An editor builds pieces with the calls in building.stet, and makes lines of them with `line`.
// `run` works out all that it can, and `result`, `view`, `describe` and `short_form` read what it
// found. `visits` shows what each hole could see, and after `fill`, the next `run` resumes the work
// that waited for it. The other edits are in editing.stet.

pub module

part building, describing, editing, gathering, values, visits

import ./machine/checker { Checker }
import ./machine/graph { Types }
import ./machine/marks
import ./machine/numbers
import ./machine/operations
import ./machine/program { Program }
import ./machine/roots { Root }
import ./machine/runner { Runner }
import ./machine/settings
import ./machine/tree { Tree }

pub const max_number = numbers.max_number
pub const max_nesting = program.max_nesting

pub type Binary = program.Binary
pub type Fault = operations.Fault
pub type Function = program.Function
pub type Loop = program.Loop
pub type Mark = marks.Mark
pub type MemoryLimit = settings.MemoryLimit
pub type Number = numbers.Number
pub type Operator = operations.Operator
pub type Options = settings.Options
pub type Piece = program.Piece
pub type Progress = runner.Progress
pub type Refusal = program.Refusal
pub type Split = program.Split
pub type StepsPerTurn = settings.StepsPerTurn
pub type Type = program.Type
pub type Unary = program.Unary
pub type Variable = program.Variable

// A place that needs a piece of the expected type. If it's marked, `piece` is the one that was put
// there and doesn't fit.
pub data Hole { piece: Piece, expected: Type, mark: Mark? }

// A program, and all that has been worked out about it so far. Use a handle, such as a Piece, only
// with the machine that made it, or with a later copy of that machine.
pub type Machine {
  program: Program,
  checker: Checker,
  tree: Tree,
  runner: Runner,
  // The descriptions of the first few lines, until anything changes.
  prepared: List<Text> = [],
}

pub fn Machine.new(options: Options = Options {}) -> Machine {
  Machine {
    program: Program.new(),
    checker: Checker.new(),
    tree: Tree.new(),
    runner: Runner.new(options),
  }
}

// Adds a line just above another, or else at the end of the program. Returns the variable that the
// lines below know it by.
pub fn Machine.line(
  edit self,
  name: Str,
  take type: Type,
  piece: Piece,
  above: Variable? = none,
) -> Variable fails Refusal {
  claim if fails { identical(self, old self) }

  next = @line_below(above)
  variable = @program.add_line(name, type, piece)
  line = @checker.add_line(variable)
  @tree.order.insert(line, next)
  @enter([:line(line)])
  variable
}

// Puts a piece in one of `holes()`, and leaves the work that was waiting for it to the next `run`.
// The piece may have holes of its own, and if it doesn't fit, it becomes a marked hole. The
// blank or marked piece that was there is unused again.
pub fn Machine.fill(edit self, hole: Piece, piece: Piece) fails Refusal {
  claim if fails { identical(self, old self) }

  id = @checker.open.get(hole) else fail :not_a_hole(hole)
  @program.fill(hole, piece)
  content = @checker.fill(@program, edit @tree, id, piece)
  @make_room()
  @runner.fill(id, @checker.blanks[id].node, content)
  @prepared.clear()
}

// Works out all that it can in about this many steps, so a program that never ends can't hang the
// editor. The program can be read and edited between runs, whether or not they've finished.
pub fn Machine.run(edit self, steps: Size = 10_000_000) -> ignorable Progress {
  @prepared.clear()
  @checker.settle(@tree)
  progress = @runner.run(edit @tree, Types { program: @program, checker: @checker }, steps)
  if progress != :paused { @prepare_descriptions() }
  progress
}

// The steps that all runs have taken so far. A step is about one instruction, or one resumed piece.
pub fn Machine.steps(self) -> Int { @runner.graph.steps }

// The program's holes, whether or not they've been visited, in the order that they were built.
pub fn Machine.holes(self) -> List<Hole> {
  var holes = @checker.open.map((piece, id) => {
    blank = @checker.blanks[id]
    Hole { piece, expected: blank.expected, mark: blank.mark }
  })

  holes.sort_by(hole => Int(hole.piece))
  holes
}

// Returns none unless it's the variable of a line that's in the program.
fn Machine.number_of(self, variable: Variable) -> LineNumber? {
  line = try @checker.scopes.line_of(variable)
  if @tree.order.has(line) { line } else { none }
}

// The line that one is to be put above, or none if it goes at the end.
fn Machine.line_below(self, above: Variable?) -> LineNumber? fails Refusal {
  variable = try above
  @number_of(variable) else fail :not_a_line(variable)
}

// Puts lines and functions in the tree, and leaves the lines to be started by the next run.
fn Machine.enter(edit self, entered: [Root]) {
  @checker.enter(@program, edit @tree, entered)
  @make_room()
  for root in entered {
    if root is :line(line) { @runner.add_line(@tree, line, @checker.roots.node(root)) }
  }
}

// Tells the runner of the nodes and holes that the checker has just added.
fn Machine.make_room(edit self) {
  new_holes = @checker.blanks[@runner.graph.visits.hole_count()..].map(blank => blank.node)
  @runner.make_room(@tree, new_holes)
}
