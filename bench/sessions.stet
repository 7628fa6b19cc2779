// Times 20 editing sessions, each of which builds the lesson a block at a time and shows all that
// it can after every edit. Build it with optimization. It takes these words as arguments:
//
//   by-line  finishes each line before it starts the next, and doesn't start all seven at once.
//   print    prints all that the editor shows, to compare two builds by.
import holes { Function, Loop, Machine, Piece, Split, Variable }
import random
import ./lesson { Block, Line, Name, Shape, Sizes }

const sessions = 20
const shown_visits = 20

// A hole, and the block that belongs in it.
data Gap { hole: Piece, block: Block, is_marked: Bool = false }

type Session {
  machine: Machine = Machine.new(),
  rng: random.Rng,
  variables: List<Variable> = [],
  functions: List<Function> = [],
  lines: List<Variable> = [],
  gaps: List<Gap> = [],
}

type Screen {
  is_printed: Bool,
  edits: Int = 0,
  unfinished_runs: Int = 0,
  visits: Int = 0,
  bytes: Int = 0,
  running: Duration = 0s,
}

fn main() {
  is_by_line = Env.args().any(word => word == "by-line")
  var screen = Screen { is_printed: Env.args().any(word => word == "print") }
  lines = lesson.lines(Sizes {})
  start = Clock.monotonic()
  for seed in 0..sessions {
    var session = Session { rng: random.new(seed) }
    for name in Name.all {
      session.variables.push(session.machine.variable(name.name, name.type))
    }

    for line in lines {
      session.add_line(line)
      session.refresh(edit screen)
      if is_by_line { session.fill_gaps(edit screen) }
    }

    session.fill_gaps(edit screen)
  }

  Log.line("{screen.edits} edits, {screen.unfinished_runs} runs out of memory")
  Log.line("{screen.visits} visits counted, {screen.bytes} bytes described")
  Log.line("{(Clock.monotonic() - start).ms()} ms, of which {screen.running.ms()} ms in `run`")
}

fn Session.add_line(edit self, line: Line) {
  if line.helper is some(helper) {
    parameters = helper.parameters.map(name => @variable(name))
    function = @machine.function(parameters, helper.result)
    @functions.push(function)
    @gaps.push(Gap { hole: @machine.body(function), block: helper.body })
  }

  hole = @machine.hole()
  @lines.push(@machine.line(line.name, line.type, hole))
  @gaps.push(Gap { hole, block: line.block })
}

fn Session.fill_gaps(edit self, edit screen: Screen) {
  while not @gaps.is_empty() {
    @fill(@gaps.swap_remove(@rng.below(@gaps.size)))
    @refresh(edit screen)
  }
}

fn Session.fill(edit self, gap: Gap) {
  if not gap.is_marked and @rng.below(10) == 0 {
    needs_text = @machine.holes().any(hole => hole.piece == gap.hole and hole.expected == :text)
    misfit = if needs_text { @machine.number(7) } else { @machine.text("seven") }
    @machine.fill(gap.hole, misfit)
    return @gaps.push(Gap { hole: misfit, block: gap.block, is_marked: true })
  }

  parts = gap.block.parts.map(_ => @machine.hole())
  piece = @build(gap.block.shape, parts)
  @machine.fill(gap.hole, piece)
  for index, block in gap.block.parts { @gaps.push(Gap { hole: parts[index], block }) }
}

fn Session.build(edit self, shape: Shape, parts: [Piece]) -> Piece {
  match shape {
    :number(number) => @machine.number(number)
    :boolean(boolean) => @machine.boolean(boolean)
    :text(text) => @machine.text(text)
    :get(name) => @machine.get(@variable(name))
    :line(line) => @machine.get(@lines[line])
    :unary(operator) => @machine.unary(operator, parts[0])
    :binary(operator) => @machine.binary(parts[0], operator, parts[1])
    :if_else => @machine.if_else(parts[0], parts[1], parts[2])
    :both => @machine.both(parts[0], parts[1])
    :call(function) => @machine.call(@functions[function], parts)
    :list => @machine.list(parts)
    :prepend => @machine.prepend(parts[0], parts[1])
    :repeat(each, so_far) => @machine.repeat(@cycle(each, so_far, parts))
    :for_each(each, so_far) => @machine.for_each(@cycle(each, so_far, parts))
    :split(head, tail) => @machine.split(Split {
      list: parts[0],
      if_empty: parts[1],
      first: @variable(head),
      rest: @variable(tail),
      if_items: parts[2],
    })
  }
}

fn Session.cycle(self, each: Name, so_far: Name, parts: [Piece]) -> Loop {
  [over, start, body] = parts else panic("a loop has three parts")
  Loop { each: @variable(each), over, so_far: @variable(so_far), start, body }
}

fn Session.variable(self, name: Name) -> Variable { @variables[Int(name)] }

fn Session.refresh(edit self, edit screen: Screen) {
  start = Clock.monotonic()
  var progress = @machine.run()
  while progress == :paused { progress = @machine.run() }
  screen.running += Clock.monotonic() - start
  screen.edits += 1
  screen.unfinished_runs += Int(progress != :finished)
  if screen.is_printed { Console.print("edit {screen.edits}: {progress}") }

  for line in @lines {
    screen.show(@machine.describe(@machine.result(line) else panic("it's a line")))
  }

  for fault in @machine.faults() { screen.show("fault at {Int(fault.piece)}") }
  for hole in @machine.holes() {
    visits = @machine.visits(hole.piece)
    screen.visits += visits.size
    if screen.is_printed { Console.print("{visits.size} visits to {Int(hole.piece)}") }
    for visit in visits.first_items(shown_visits) {
      for seen in @machine.variables_at(visit) { screen.show(@machine.describe(seen.value)) }
    }
  }
}

fn Screen.show(edit self, text: Str) {
  @bytes += text.size
  if @is_printed { Console.print(text) }
}
