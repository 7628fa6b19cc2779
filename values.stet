// Reading the values of a run, which may be unfinished. machine/reading.stet tells apart the ways
// in which one can go missing.
part of holes

import ./machine/tree { Content }
import ./machine/words { Cell, LineNumber, Word, cell_of, is_known, pending }

// Refers to a value in a machine. It stays good as holes are filled, and then shows more. A line's
// result follows that line through any edit. Any other may be viewed as :gone once its line has
// been touched, or as :abandoned once the memory has filled.
pub type Value {
  word: Word,
  pub readonly type: Type,
  era: u32,
  // Set if it was read as a line's result.
  line: LineNumber? = none,
}

// The outermost layer of a value.
pub type View =
  | number(Number)
  | boolean(Bool)
  | text(Text)
  | empty_list
  | list(Value, Value)  // Its first item, and the rest of it.
  | hole(Visit)
  | calculation(Calculation)
  // A piece that can't choose what to run until this value is known.
  | branch(Piece, Value)
  // Nothing is missing, but the machine hasn't got to the end of it.
  | running
  // Its line didn't fit in `max_memory`, or it was lost in making room.
  | abandoned
  // It was kept from before an edit, which did away with it.
  | gone

// An operator that's waiting for an operand or, if it has a fault, that will never have an answer.
pub data Calculation { piece: Piece, operator: Operator, operands: List<Value>, fault: Fault? }

// The value of a line. Returns none for a variable that isn't a line's, or whose line is removed.
pub fn Machine.result(self, line: Variable) -> Value? {
  number = try @number_of(line)
  @line_value(number, @program.declaration(line).type)
}

pub fn Machine.view(self, value: Value) -> View {
  word = @word_of(value)
  cell = cell_of(word) else return @view_known(word, value.type)
  match @shown_work(cell) {
    :visit(id) => :hole(@visit_at(id, cell))
    :waiting(operator) => :calculation(@view_calculation(cell, operator, false))
    :stuck(operator) => :calculation(@view_calculation(cell, operator, true))
    :branch => {
      piece = @piece_of(cell)
      :branch(piece, @operand_value(cell, 0, @program.subject_type(piece)))
    }
    :running => :running
    :abandoned => :abandoned
    :gone => :gone
  }
}

// Each calculation that has no answer, in the order that a run from the start meets them. A result
// may hold one too deep to be worth showing, so this is how to tell the child where it went wrong.
pub fn Machine.faults(self) -> List<Calculation> {
  @runner.graph.faults(@tree).map(cell => {
    :stuck(operator) = @shown_work(cell) else panic("a stuck cell stays stuck")
    @view_calculation(cell, operator, true)
  })
}

inline fn Machine.value(self, word: Word, take type: Type) -> Value {
  Value { word, type, era: @runner.era }
}

inline fn Machine.line_value(self, line: LineNumber, take type: Type) -> Value {
  Value { word: @runner.graph.line_word(line), type, era: @runner.era, line }
}

// Follows a value that an editor holds. Most words mean something else in a later era.
inline fn Machine.word_of(self, value: Value) -> Word {
  if value.era == @runner.era and is_known(value.word) { return value.word }

  is_plain = value.type is :number | :boolean
  if value.line is some(line) {
    if is_plain and @runner.graph.kept_result(line) is some(result) { return result }
    return @shown(@runner.graph.line_word(line))
  }

  if value.era != @runner.era and not (is_plain and is_known(value.word)) {
    return pending(graph.lost)
  }

  @shown(value.word)
}

fn Machine.content_of(self, cell: Cell) -> read Content {
  @tree.node(@runner.graph.node_of(cell)).content
}

fn Machine.piece_of(self, cell: Cell) -> Piece { @content_of(cell).piece }

// What an editor is shown for a word of this era: a known value, or a cell that has none yet.
inline fn Machine.shown(self, word: Word) -> Word {
  if is_known(word) { return word }
  if @runner.graph.is_dropped(word) {
    pending(graph.gone)
  } else {
    @runner.graph.follow_ahead(@tree, word)
  }
}

// Takes a cell that `shown` gave. A hole stays in the tree until a run takes up its filling, but
// is no longer shown as one.
inline fn Machine.shown_work(self, cell: Cell) -> graph.Work {
  work = @runner.graph.recorded_work(@tree, cell)
  if work is :visit(hole) and @checker.blanks[hole].is_filled { :running } else { work }
}

inline fn Machine.shown_operand(self, cell: Cell, index: u32) -> Word {
  @shown(@runner.graph.recorded_operand(@tree, cell, index))
}

// An operand for the editor to keep. It's followed each time that it's read.
fn Machine.operand_value(self, cell: Cell, index: u32, take type: Type) -> Value {
  @value(@runner.graph.recorded_operand(@tree, cell, index), type)
}

fn Machine.view_known(self, word: Word, type: Type) -> View {
  match type {
    :number => :number(word)
    :boolean => :boolean(word != 0)
    :text => :text(@runner.graph.store.texts.text(word))
    :list(item) => {
      pair = @runner.graph.store.lists.pair(word) else return :empty_list
      :list(@value(pair.first, item), @value(pair.rest, type))
    }
  }
}

fn Machine.view_calculation(self, cell: Cell, operator: Operator, is_stuck: Bool) -> Calculation {
  content = @content_of(cell)
  operands = List.filled_by(content.part_count, index => {
    @operand_value(cell, u32(index), operator.takes())
  })

  fault = if is_stuck { some(operations.fault_of(operator, operands[1].word)) } else { none }
  Calculation { piece: content.piece, operator, operands, fault }
}
