// Programs of many lines, each of which takes a chosen part of the memory.
import holes { Function, Machine, Number, Options, Piece, Variable }
import ../../samples/pieces { repeated_sum }
import ./hungry { Hunger, hungry_piece }
import ./reading { if_whole, shown }

pub const max_memory = 100_000

pub type Load =
  // A loop that visits a blank, and takes about this many bytes until that's filled.
  | visits(Int)
  | recursion(Recursion)
  | hungry(Hunger)

// When a recursion needs the first line's value.
pub type Need = not_at_all | at_start | at_deepest

// It starts after `delay` passes of a loop.
pub data Recursion { bytes: Int, delay: Int, need: Need }

pub data Loaded { load: Load, variable: Variable, piece: Piece, blank: Piece }

// The first line comes to 0 after some visits, and isn't among `lines`.
pub type Loads {
  pub machine: Machine,
  pub readonly lines: List<Loaded> = [],
  pub readonly first: Variable,
  first_bytes: Int,
  steps_per_turn: Int,
}

pub fn Loads.new(first_bytes: Int, steps_per_turn: Int, limit: Int = max_memory) -> Loads {
  var m = Machine.new(Options { max_memory: limit, steps_per_turn })
  visits = visiting(edit m, first_bytes, m.hole())
  first = m.line("first", :number, m.let(m.variable("unused", :number), visits, m.number(0)))
  Loads { machine: m, first, first_bytes, steps_per_turn }
}

// A new machine with the first line and these.
pub fn Loads.afresh(self, lines: [Loaded], limit: Int) -> Loads {
  var fresh = Loads.new(@first_bytes, @steps_per_turn, limit)
  for line in lines { fresh.add(line.load) }
  fresh
}

pub fn Loads.add(edit self, load: Load) {
  blank = @machine.hole()
  piece = @build(load, blank)
  @lines.push(Loaded { load, variable: @machine.line("line", :number, piece), piece, blank })
}

pub fn Loads.remove(edit self, position: Int) {
  @machine.remove_line(@lines.remove(position).variable)
}

pub fn Loads.change(edit self, position: Int, load: Load) {
  blank = @machine.hole()
  piece = @build(load, blank)
  @machine.replace(@lines[position].piece, piece)
  @lines[position] = Loaded { ..@lines[position], load, piece, blank }
}

// Leaves a line taking nothing, by a filling if it has a blank.
pub fn Loads.mend(edit self, position: Int) {
  if @lines[position].load is not :visits(1..) { return @change(position, :visits(0)) }
  @machine.fill(@lines[position].blank, @machine.number(2))
  @lines[position].load = :visits(0)
}

// How many times each line has visited its blank, and its result if that's known.
pub fn Loads.outcomes(self) -> List<(Size, Text?)> {
  @lines.map(line => {
    result = @machine.result(line.variable) else panic("it's a line")
    (@machine.visits(line.blank).size, if_whole(@machine, result))
  })
}

pub fn Loads.is_given_up(self, line: Variable) -> Bool {
  shown(@machine, line) == "(out of memory)"
}

fn Loads.build(edit self, load: Load, blank: Piece) -> Piece {
  match load {
    :visits(bytes) => visiting(edit @machine, bytes, blank)
    :recursion(recursion) => recursing(edit @machine, recursion, @first)
    :hungry(hunger) => hungry_piece(edit @machine, hunger)
  }
}

fn visiting(edit m: Machine, bytes: Int, blank: Piece) -> Piece {
  repeated_sum(edit m, Number(bytes / 104), blank)
}

fn recursing(edit m: Machine, recursion: Recursion, first: Variable) -> Piece {
  var depth = m.number(Number(recursion.bytes / 24))
  if recursion.need == :at_start { depth = m.binary(depth, :add, m.get(first)) }
  last = if recursion.need == :at_deepest { m.get(first) } else { m.number(0) }
  delay = repeated_sum(edit m, Number(recursion.delay), m.number(0))
  m.let(m.variable("unused", :number), delay, m.call(add_descent(edit m), [depth, last]))
}

// Adds `f(n, last) = if n < 1 then last + 1 else -f(n - 1, last)`.
fn add_descent(edit m: Machine) -> Function {
  (n, last) = (m.variable("n", :number), m.variable("last", :number))
  f = m.function([n, last], :number)
  deeper = m.unary(:negate, m.call(f, [m.binary(m.get(n), :subtract, m.number(1)), m.get(last)]))
  deepest = m.binary(m.get(last), :add, m.number(1))
  m.fill(m.body(f), m.if_else(m.binary(m.get(n), :less, m.number(1)), deepest, deeper))
  f
}
