// Reading the values of a run, which may be unfinished.
part of holes

import ./machine/graph { Snapshot }
import ./machine/words { CellId, Word, cell_of }

// Refers to a value in a machine. It stays good as holes are filled, and then shows more.
pub type Value { word: Word, pub readonly type: Type }

// The outermost layer of a value.
pub type View =
  | number(Number)
  | boolean(Bool)
  | text(Text)
  | empty_list
  | list(Value, Value)  // Its first item, and the rest of it.
  | hole(Visit)
  | calculation(Calculation)
  // A piece that can't choose what to run until this value is known.
  | branch(Piece, Value)
  // Nothing is missing, but the machine hasn't got to the end of it.
  | running
  // Its calls went too deep for `max_memory`.
  | abandoned

// An operator that's waiting for an operand or, if it has a fault, that will never have an answer.
pub data Calculation { piece: Piece, operator: Operator, operands: List<Value>, fault: Fault? }

// The value of a line. Returns none for a variable that isn't a line's.
pub fn Machine.result(self, line: Variable) -> Value? {
  word = @runner.graph.line_value(try @compiler.scopes.line_of(line))
  Value { word, type: @program.declaration(line).type }
}

pub fn Machine.view(self, value: Value) -> View {
  word = @runner.graph.follow(value.word)
  cell = cell_of(word) else return @view_known(word, value.type)
  match @runner.graph.work(cell) {
    :waiting(calculation) => :calculation(view_calculation(calculation, none))
    :stuck(calculation, fault) => :calculation(view_calculation(calculation, fault))
    :suspended(snapshot) => @view_suspended(cell, snapshot)
    :ready(_) => :running
    :abandoned => :abandoned
    :done(_) => panic("follow goes past each cell that's done")
  }
}

// Each calculation that has no answer, in the order that a run from the start meets them. A result
// may hold one too deep to be worth showing, so this is how to tell the child where it went wrong.
pub fn Machine.faults(self) -> List<Calculation> {
  @runner.graph.faults().map(cell => {
    :stuck(calculation, fault) = @runner.graph.work(cell) else panic("a stuck cell stays stuck")
    view_calculation(calculation, fault)
  })
}

fn Machine.view_known(self, word: Word, type: Type) -> View {
  match type {
    :number => :number(word)
    :boolean => :boolean(word != 0)
    :text => :text(@runner.graph.store.text(word))
    :list(item) => {
      pair = @runner.graph.store.pair(word) else return :empty_list
      :list(Value { word: pair.first, type: item }, Value { word: pair.rest, type })
    }
  }
}

fn view_calculation(calculation: graph.Calculation, fault: Fault?) -> Calculation {
  operator = calculation.operator
  left = Value { word: calculation.left, type: operator.takes() }
  right = Value { word: calculation.right, type: operator.takes() }
  operands: List<Value> = if operator is :unary(_) { [left] } else { [left, right] }
  Calculation { piece: calculation.source, operator, operands, fault }
}

fn Machine.view_suspended(self, cell: CellId, snapshot: Snapshot) -> View {
  region = @compiler.code.regions[snapshot.region]
  subject = region.subject else return :hole(@visit(region.source, cell))
  word = @runner.graph.saved_value(snapshot, subject)
  :branch(region.source, Value { word, type: @program.subject_type(region.source) })
}
