// Enters the model's programs into a real machine, and reads its state back in the model's terms.
import holes { Calculation, Function, Loop, Machine, Options, Piece, Split, Value, Variable, Visit }
import ./describer { Describer }
import ./model { Blank, Passes, Report, Seen, Source, Term, compared_depth, max_text_length }
import ./reading { shown }

pub type Editor {
  pub machine: Machine,
  pieces: Map<Int, Piece> = Map(),
  nodes: Map<Piece, Int> = Map(),
  variables: Map<Int, Variable> = Map(),
  variable_numbers: Map<Variable, Int> = Map(),
  functions: List<Function> = [],
  lines: List<Variable> = [],
  // What the model doesn't have, and reports leave out.
  extra_lines: List<Variable> = [],
  extra_holes: Set<Piece> = Set(),
}

pub fn Editor.new(
  source: Source,
  steps_per_turn: Int = 1000,
  max_memory: Int = Options {}.max_memory,
) -> Editor {
  options = Options { max_memory, max_text_length, steps_per_turn }
  var editor = Editor { machine: Machine.new(options) }
  for number, type in source.variables {
    if source.lines.any(line => line.variable == number) { continue }
    editor.add_variable(number, editor.machine.variable("local", type))
  }

  for routine in source.functions {
    parameters = routine.parameters.map(parameter => editor.variables[parameter])
    editor.functions.push(editor.machine.function(parameters, routine.result))
  }

  for index, routine in source.functions {
    body = editor.build(source, routine.body)
    editor.machine.fill(editor.machine.body(editor.functions[index]), body)
  }

  editor.add_new_lines(source)
  editor
}

pub fn Editor.add_new_lines(edit self, source: Source) {
  for position in @lines.size..source.lines.size { @insert_line(source, position) }
}

// Enters the line that the source has just been given, which may be one that was removed.
pub fn Editor.insert_line(edit self, source: Source, position: Int) {
  line = source.lines[position]
  (piece, above) = (@build(source, line.node), @lines.get(position).map(next => copy next))
  if @variables.get(line.variable) is some(removed) {
    @machine.restore_line(removed, piece, above)
  } else {
    @add_variable(
      line.variable,
      @machine.line("line", source.variables[line.variable], piece, above),
    )
  }

  @lines.insert(position, @variables[line.variable])
}

pub fn Editor.remove_line(edit self, position: Int) {
  @machine.remove_line(@lines.remove(position))
}

// Takes a node that the source has just filled, having moved what was there to the node `loose`.
pub fn Editor.replace(edit self, source: Source, node: Int, loose: Int) {
  :filled(filling) = source.nodes[node] else panic("it has been filled")
  piece = @pieces.swap_remove(node) else panic("it was built")
  @machine.replace(piece, @build(source, filling))
  (@pieces[loose], @nodes[piece]) = (piece, loose)
}

// Each line's result as text, by its variable in the source.
pub fn Editor.descriptions(self) -> Map<Int, Text> {
  Map.of(@lines, line => (@variable_numbers[line], shown(@machine, line)))
}

fn Editor.add_variable(edit self, number: Int, variable: Variable) {
  (@variables[number], @variable_numbers[variable]) = (variable, number)
}

pub fn Editor.fill(edit self, source: Source, hole: Int, filling: Int) {
  piece = @build(source, filling)
  @machine.fill(@pieces.get(hole) else panic("the hole was built"), piece)
}

// Adds a last line that the model doesn't have, whose function calls itself without end. If the
// calls are nested they fill the memory, and otherwise they take none.
pub fn Editor.add_endless_line(edit self, is_nested: Bool) -> Variable {
  function = @machine.function([], :number)
  again = @machine.call(function, [])
  body = if is_nested { @machine.unary(:negate, again) } else { again }
  @machine.fill(@machine.body(function), body)
  @machine.line("endless", :number, @machine.call(function, []))
}

// Adds a line that the model doesn't have, and that none of its lines needs.
pub fn Editor.add_extra_line(edit self, piece: Piece) -> Variable {
  line = @machine.line("extra", :number, piece)
  @extra_lines.push(line)
  @note_extra_holes()
  line
}

// Adds the source's last line, which goes on to a number that the model doesn't have.
pub fn Editor.add_line_before(edit self, source: Source, extra: Piece) {
  last = source.lines[@lines.size]
  unused = @machine.variable("unused", source.variables[last.variable])
  piece = @machine.let(unused, @build(source, last.node), extra)
  @lines.push(@machine.line("line", :number, piece))
  @note_extra_holes()
}

fn Editor.note_extra_holes(edit self) {
  for hole in @machine.holes() {
    if not @nodes.has(hole.piece) { @extra_holes.add(hole.piece) }
  }
}

fn Editor.build(edit self, source: Source, node: Int) -> Piece {
  if source.nodes[node] is not :filled(_) and @pieces.get(node) is some(built) { return built }
  piece = match source.nodes[node] {
    :filled(filling) => return @build(source, filling)
    :hole => @machine.hole()
    :number(number) => @machine.number(number)
    :boolean(boolean) => @machine.boolean(boolean)
    :text(text) => @machine.text(text)
    :get(variable) => {
      // A line that hasn't been entered yet has no variable, and is as far out of scope as a new
      // one.
      known = @variables.get(variable) else @machine.variable("later", source.variables[variable])
      @machine.get(known)
    }
    :unary(operator, operand) => @machine.unary(operator, @build(source, operand))
    :binary(left, operator, right) => {
      @machine.binary(@build(source, left), operator, @build(source, right))
    }
    :let(variable, value, body) => {
      @machine.let(@variables[variable], @build(source, value), @build(source, body))
    }
    :if_else(condition, yes, no) => {
      @machine.if_else(@build(source, condition), @build(source, yes), @build(source, no))
    }
    :both(left, right) => @machine.both(@build(source, left), @build(source, right))
    :either(left, right) => @machine.either(@build(source, left), @build(source, right))
    :call(function, arguments) => {
      parts = arguments.map(argument => @build(source, argument))
      @machine.call(@functions[function], parts)
    }
    :list(items) => @machine.list(items.map(item => @build(source, item)))
    :prepend(item, list) => @machine.prepend(@build(source, item), @build(source, list))
    :repeat(passes) => @machine.repeat(@cycle(source, passes))
    :for_each(passes) => @machine.for_each(@cycle(source, passes))
    :split(cases) => @machine.split(Split {
      list: @build(source, cases.list),
      if_empty: @build(source, cases.if_empty),
      first: @variables[cases.first],
      rest: @variables[cases.rest],
      if_items: @build(source, cases.if_items),
    })
  }

  @pieces[node] = piece
  @nodes[piece] = node
  piece
}

fn Editor.cycle(edit self, source: Source, passes: Passes) -> Loop {
  Loop {
    each: @variables[passes.each],
    over: @build(source, passes.over),
    so_far: @variables[passes.so_far],
    start: @build(source, passes.start),
    body: @build(source, passes.body),
  }
}

pub fn Editor.report(self, depth: Int = compared_depth) -> Report {
  var visit_numbers = Map<Visit, Int>()
  for hole in @machine.holes() {
    for number, visit in @machine.visits(hole.piece) { visit_numbers[visit] = number }
  }

  results = @lines.map(line => {
    @term(@machine.result(line) else panic("the line has a result"), depth, visit_numbers)
  })

  holes = @machine.holes().filter(hole => not @extra_holes.has(hole.piece))
  blanks = Map.of(holes, hole => {
    visits = @machine.visits(hole.piece).map(visit => @seen_at(visit, depth, visit_numbers))
    (@node(hole.piece), Blank { expected: hole.expected, mark: hole.mark, visits })
  })

  faults = @machine.faults().map(fault => @calculation(fault, depth, visit_numbers))
  Report { depth, results, blanks, faults }
}

pub fn Editor.has_given_up(self) -> Bool {
  @lines.any(line => @machine.view(@machine.result(line) else panic("it's a line")) is :abandoned)
}

// The node of each hole that has been visited, and how many times.
pub fn Editor.visit_counts(self) -> List<(Int, Int)> {
  counts = @machine.holes().map(hole => (@node(hole.piece), @machine.visits(hole.piece).size))
  counts.filter(((_, count)) => count > 0)
}

pub fn Editor.results(self) -> List<Value> { @lines.filter_map(line => @machine.result(line)) }

// The values of the lines, and of the variables at each hole's last visit.
pub fn Editor.values(self) -> List<Value> {
  var values = @results()
  for hole in @machine.holes() {
    for visit in @machine.visits(hole.piece).last_items(1) {
      values.append(@machine.variables_at(visit).map(binding => binding.value))
    }
  }

  values
}

pub fn Editor.check_descriptions(self, source: Source, width: Size) {
  var phrases = Map<Piece, (Text, Text)>()
  for piece, node in @nodes {
    phrases[piece] = match source.nodes[node] {
      :if_else(_, _, _) => ("if ", " then … else …")
      :both(_, _) => ("", " and …")
      :either(_, _) => ("", " or …")
      :split(_) => ("split ", " into …")
      :repeat(_) => ("repeat ", " times …")
      :for_each(_) => ("for each local in ", " …")
      else => continue
    }
  }

  marked = @machine.holes().filter_map(hole => hole.mark.map(_ => hole.piece))
  plain = Describer { machine: @machine, phrases, marked, width }
  short = Describer { ..plain, is_short: true }
  values = @values()
  together = @machine.short_forms(values, width)
  for index, value in values {
    expect together[index] == @machine.short_form(value, width)
    expect @machine.short_form(value, width) == short.describe(value)
    expect @machine.describe(value, width) == plain.describe(value)
  }
}

fn Editor.seen_at(self, visit: Visit, depth: Int, visit_numbers: Map<Visit, Int>) -> List<Seen> {
  bindings = @machine.variables_at(visit).filter(binding => not @extra_lines.has(binding.variable))
  bindings.map(binding => Seen {
    variable: @variable_numbers.get(binding.variable) else panic("the variable was declared"),
    term: Frozen.of(@term(binding.value, depth, visit_numbers)),
  })
}

fn Editor.term(self, value: Value, depth: Int, visit_numbers: Map<Visit, Int>) -> Term {
  if depth == 0 { return :clipped }
  match @machine.view(value) {
    :number(number) => :number(number)
    :boolean(boolean) => :boolean(boolean)
    :text(text) => :text(text)
    :empty_list => :empty_list
    :list(first, rest) => :list(
      Frozen.of(@term(first, depth - 1, visit_numbers)),
      Frozen.of(@term(rest, depth - 1, visit_numbers)),
    )
    :hole(visit) => :hole(@node(visit.hole), visit_numbers.get(visit) else panic("it's listed"))
    :calculation(calculation) => @calculation(calculation, depth, visit_numbers)
    :branch(piece, subject) => {
      :branch(@node(piece), Frozen.of(@term(subject, depth - 1, visit_numbers)))
    }
    :running | :abandoned => :running
    :gone => panic("all that's read afresh is the program's as it stands")
  }
}

fn Editor.calculation(
  self,
  calculation: Calculation,
  depth: Int,
  visit_numbers: Map<Visit, Int>,
) -> Term {
  operands =
    calculation.operands.map(operand => Frozen.of(@term(operand, depth - 1, visit_numbers)))
  :calculation(@node(calculation.piece), operands, calculation.fault)
}

fn Editor.node(self, piece: Piece) -> Int { @nodes.get(piece) else panic("the piece was built") }
