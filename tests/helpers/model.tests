// A plain version of the machine, which walks a program's tree and always runs from the start. It
// shares only the names of types, operators, faults and marks with the real one.
import holes { Binary, Fault, Mark, Type, Unary }

// Nodes and variables are named by their positions in a Source.
pub type Node =
  | hole
  | filled(Int)
  | number(Int)
  | boolean(Bool)
  | text(Text)
  | get(Int)
  | unary(Unary, Int)
  | binary(Int, Binary, Int)
  | let(Int, Int, Int)
  | if_else(Int, Int, Int)
  | both(Int, Int)
  | either(Int, Int)
  | call(Int, List<Int>)
  | list(List<Int>)
  | prepend(Int, Int)
  | split(Cases)
  | repeat(Passes)
  | for_each(Passes)

pub data Cases { list: Int, if_empty: Int, first: Int, rest: Int, if_items: Int }
pub data Passes { each: Int, over: Int, so_far: Int, start: Int, body: Int }
pub data Line { variable: Int, node: Int }
pub data Routine { parameters: List<Int>, result: Type, body: Int }

pub data Source {
  nodes: List<Node> = [],
  variables: List<Type> = [],
  functions: List<Routine> = [],
  lines: List<Line> = [],
}

// Returns the new node's position.
pub fn Source.add(edit self, take node: Node) -> Int {
  @nodes.push(node)
  @nodes.size - 1
}

// Adds a last line, with a new variable.
pub fn Source.add_line(edit self, take type: Type, node: Int) {
  @lines.push(Line { variable: @variables.size, node })
  @variables.push(type)
}

// Empties a node's place, and returns a new node for what was there.
pub fn Source.take_out(edit self, node: Int) -> Int { @add(replace(edit @nodes[node], :hole)) }

pub fn Node.parts(self) -> List<Int> {
  match self {
    :hole | :number(_) | :boolean(_) | :text(_) | :get(_) => []
    :filled(part) | :unary(_, part) => [part]
    :binary(a, _, b) | :let(_, a, b) | :both(a, b) | :either(a, b) | :prepend(a, b) => [a, b]
    :if_else(condition, yes, no) => [condition, yes, no]
    :call(_, parts) | :list(parts) => parts
    :split(cases) => [cases.list, cases.if_empty, cases.if_items]
    :repeat(passes) | :for_each(passes) => [passes.over, passes.start, passes.body]
  }
}

// Each piece and mark that a line depends on: its own, and those of the functions that it calls and
// the lines that it uses, at any remove. An edit that leaves these the same doesn't touch it.
pub fn basis(source: Source, report: Report, line: Line) -> Map<Int, (Node, Mark?)> {
  var found = Map<Int, (Node, Mark?)>(), left: List<Int> = [line.node]
  while left.pop() is some(id) {
    if found.has(id) { continue }
    (node, mark) = (source.nodes[id], report.blanks.get(id)?.mark)
    found[id] = (node, mark)
    if mark is not none { continue }

    left.extend(node.parts())
    if node is :call(function, _) { left.push(source.functions[function].body) }
    for other in source.lines {
      if node == :get(other.variable) { left.push(other.node) }
    }
  }

  found
}

pub type Term =
  | number(Int)
  | boolean(Bool)
  | text(Text)
  | empty_list
  | list(Frozen<Term>, Frozen<Term>)
  | hole(Int, Int)  // The node, and which of its visits this is.
  | calculation(Int, List<Frozen<Term>>, Fault?)
  | branch(Int, Frozen<Term>)
  | clipped
  | running  // Only a machine that has stopped early shows this.

pub data Seen { variable: Int, term: Frozen<Term> }
pub data Blank { expected: Type, mark: Mark?, visits: List<List<Seen>> }

// All that can be seen of a run. Terms share their parts, so they're compared only to a depth.
pub data Report { depth: Int, results: List<Term>, blanks: Map<Int, Blank>, faults: List<Term> }

pub fn Report.visit_count(self) -> Int { @blanks.values().sum(blank => blank.visits.size) }

// How many times a run reached a piece, and how many of those had to wait for an operand.
pub data Work { reached: Int = 0, waiting: Int = 0 }

pub fn Work.finished(self) -> Int { @reached - @waiting }

pub data Run { report: Report, work: Work = Work {} }

pub const compared_depth = 7
pub const max_text_length = 6

pub fn run(source: Source, depth: Int = compared_depth) -> Report {
  run_counting(source, depth).report
}

pub fn run_counting(source: Source, depth: Int) -> Run {
  var state = Run { report: Report { depth, results: [], blanks: Map(), faults: [] } }
  var lines = List<Seen>()
  for function in source.functions {
    check(source, function.body, function.result, function.parameters, edit state.report.blanks)
  }

  for line in source.lines {
    above = lines.map(seen => seen.variable)
    check(source, line.node, source.variables[line.variable], above, edit state.report.blanks)
    term = evaluate(source, line.node, lines, edit state)
    state.report.results.push(clip(term, depth))
    lines.push(Seen { variable: line.variable, term: Frozen.of(term) })
  }

  state
}

fn clip(term: Term, depth: Int) -> Term {
  if depth == 0 { return :clipped }
  match term {
    :calculation(node, operands, fault) => {
      :calculation(node, operands.map(operand => Frozen.of(clip(operand, depth - 1))), fault)
    }
    :branch(node, subject) => :branch(node, Frozen.of(clip(subject, depth - 1)))
    :list(first, rest) => :list(Frozen.of(clip(first, depth - 1)), Frozen.of(clip(rest, depth - 1)))
    else => term
  }
}

// Finds the holes, and the pieces that don't fit.
fn check(source: Source, node: Int, expected: Type, scope: [Int], edit blanks: Map<Int, Blank>) {
  mark = mark_of(source, node, expected, scope)
  if mark is not none or source.nodes[node] is :hole {
    blanks[node] = Blank { expected, mark, visits: [] }
    return
  }

  match source.nodes[node] {
    :filled(filling) => check(source, filling, expected, scope, edit blanks)
    :unary(:negate | :as_text, operand) => check(source, operand, :number, scope, edit blanks)
    :unary(:is_not, operand) => check(source, operand, :boolean, scope, edit blanks)
    :unary(:length, operand) => check(source, operand, :text, scope, edit blanks)
    :binary(left, operator, right) => {
      type: Type = if operator is :join | :same_text { :text } else { :number }
      for operand in [left, right] { check(source, operand, type, scope, edit blanks) }
    }
    :let(variable, value, body) => {
      check(source, value, source.variables[variable], scope, edit blanks)
      check(source, body, expected, scope + [variable], edit blanks)
    }
    :if_else(condition, yes, no) => {
      check(source, condition, :boolean, scope, edit blanks)
      for side in [yes, no] { check(source, side, expected, scope, edit blanks) }
    }
    :both(left, right) | :either(left, right) => {
      for side in [left, right] { check(source, side, :boolean, scope, edit blanks) }
    }
    :call(function, arguments) => for index, parameter in source.functions[function].parameters {
      check(source, arguments[index], source.variables[parameter], scope, edit blanks)
    }
    :list(items) => for item in items { check(source, item, item_of(expected), scope, edit blanks) }
    :prepend(item, list) => {
      check(source, item, item_of(expected), scope, edit blanks)
      check(source, list, expected, scope, edit blanks)
    }
    :split(cases) => {
      check(source, cases.list, :list(source.variables[cases.first]), scope, edit blanks)
      check(source, cases.if_empty, expected, scope, edit blanks)
      check(source, cases.if_items, expected, scope + [cases.first, cases.rest], edit blanks)
    }
    :repeat(passes) | :for_each(passes) => {
      each = source.variables[passes.each]
      over: Type = if source.nodes[node] is :repeat(_) { :number } else { :list(each) }
      check(source, passes.over, over, scope, edit blanks)
      check(source, passes.start, expected, scope, edit blanks)
      check(source, passes.body, expected, scope + [passes.so_far, passes.each], edit blanks)
    }
    :hole | :number(_) | :boolean(_) | :text(_) | :get(_) => {}
  }
}

pub fn item_of(list: Type) -> Type {
  :list(item) = list else panic("it's the type of a list")
  item
}

fn mark_of(source: Source, node: Int, expected: Type, scope: [Int]) -> Mark? {
  found: Type = match source.nodes[node] {
    :get(variable) if not scope.has(variable) => return :out_of_scope
    :get(variable) => source.variables[variable]
    :call(function, arguments) => {
      routine = source.functions[function]
      if arguments.size != routine.parameters.size { return :wrong_argument_count }
      routine.result
    }
    :number(_) | :unary(:negate | :length, _) => :number
    :text(_) | :unary(:as_text, _) | :binary(_, :join, _) => :text
    :binary(_, :add | :subtract | :multiply | :divide | :remainder, _) => :number
    :boolean(_) | :unary(:is_not, _) | :binary(_, _, _) | :both(_, _) | :either(_, _) => :boolean
    :list(_) | :prepend(_, _) if expected is not :list(_) => return :unexpected_list
    :split(cases) if source.variables[cases.rest] != :list(source.variables[cases.first]) => {
      return :wrong_variable_type
    }
    :repeat(passes) if source.variables[passes.each] != :number => return :wrong_variable_type
    :repeat(passes) | :for_each(passes) => source.variables[passes.so_far]
    :list(_) | :prepend(_, _) | :split(_) => expected
    :hole | :filled(_) | :let(_, _, _) | :if_else(_, _, _) => expected
  }

  if found == expected { none } else { :wrong_type(found) }
}

fn evaluate(source: Source, node: Int, scope: [Seen], edit state: Run) -> Term {
  term = value_of(source, node, scope, edit state)
  state.work.reached += 1
  if term is :calculation(own, _, none) | :branch(own, _) and own == node {
    state.work.waiting += 1
  }

  term
}

fn value_of(source: Source, node: Int, scope: [Seen], edit state: Run) -> Term {
  depth = state.report.depth
  if edit state.report.blanks.get(node) is some(blank) {
    blank.visits.push(scope.map(seen => {
      Seen { ..seen, term: Frozen.of(clip(seen.term, depth)) }
    }))

    return :hole(node, blank.visits.size - 1)
  }

  match source.nodes[node] {
    :hole => panic("every hole is among the blanks")
    :filled(filling) => evaluate(source, filling, scope, edit state)
    :number(number) => :number(number)
    :boolean(boolean) => :boolean(boolean)
    :text(text) => :text(text)
    :get(variable) => {
      seen = scope.first_where(each => each.variable == variable) else panic("it isn't marked")
      seen.term
    }
    :unary(operator, operand) => match evaluate(source, operand, scope, edit state) {
      :number(number) => if operator == :negate { :number(-number) } else { :text("{number}") }
      :text(text) => :number(text.char_list().size)
      :boolean(boolean) => :boolean(not boolean)
      unknown => :calculation(node, [Frozen.of(unknown)], none)
    }
    :binary(left, operator, right) => {
      first = evaluate(source, left, scope, edit state)
      second = evaluate(source, right, scope, edit state)
      term = calculate(node, first, operator, second)
      if term is :calculation(_, _, some(_)) { state.report.faults.push(clip(term, depth)) }
      term
    }
    :let(variable, value, body) => {
      term = evaluate(source, value, scope, edit state)
      evaluate(source, body, bind(scope, variable, term), edit state)
    }
    :if_else(condition, yes, no) => match evaluate(source, condition, scope, edit state) {
      :boolean(is_true) => evaluate(source, if is_true { yes } else { no }, scope, edit state)
      unknown => :branch(node, Frozen.of(unknown))
    }
    :both(left, right) | :either(left, right) => match evaluate(source, left, scope, edit state) {
      :boolean(first) if first == (source.nodes[node] is :either(_, _)) => :boolean(first)
      :boolean(_) => evaluate(source, right, scope, edit state)
      unknown => :branch(node, Frozen.of(unknown))
    }
    :call(function, arguments) => {
      var inner = List<Seen>()
      for index, parameter in source.functions[function].parameters {
        inner = bind(inner, parameter, evaluate(source, arguments[index], scope, edit state))
      }

      evaluate(source, source.functions[function].body, inner, edit state)
    }
    :list(items) => {
      terms = items.map(item => evaluate(source, item, scope, edit state))
      var list: Term = :empty_list
      for term in reverse terms { list = :list(Frozen.of(term), Frozen.of(list)) }
      list
    }
    :prepend(item, list) => {
      first = evaluate(source, item, scope, edit state)
      :list(Frozen.of(first), Frozen.of(evaluate(source, list, scope, edit state)))
    }
    :repeat(passes) | :for_each(passes) => {
      var over = evaluate(source, passes.over, scope, edit state)
      var so_far = evaluate(source, passes.start, scope, edit state), count = 0
      loop {
        count += 1
        (each, left): (Term, Term) = match over {
          :number(times) if count <= times => (:number(count), over)
          :list(first, rest) => (first, rest)
          :number(_) | :empty_list => return so_far
          unknown => return :branch(node, Frozen.of(unknown))
        }

        inner = bind(bind(scope, passes.so_far, so_far), passes.each, each)
        so_far = evaluate(source, passes.body, inner, edit state)
        over = left
      }
    }
    :split(cases) => match evaluate(source, cases.list, scope, edit state) {
      :empty_list => evaluate(source, cases.if_empty, scope, edit state)
      :list(first, rest) => {
        inner = bind(bind(scope, cases.first, first), cases.rest, rest)
        evaluate(source, cases.if_items, inner, edit state)
      }
      unknown => :branch(node, Frozen.of(unknown))
    }
  }
}

fn bind(scope: [Seen], variable: Int, term: Term) -> List<Seen> {
  scope.filter(seen => seen.variable != variable) + [Seen { variable, term: Frozen.of(term) }]
}

fn calculate(node: Int, left: Term, operator: Binary, right: Term) -> Term {
  operands: List<Frozen<Term>> = [Frozen.of(left), Frozen.of(right)]
  if (left, right) is (:text(first), :text(second)) {
    if operator == :same_text { return :boolean(first == second) }
    joined = first + second
    if joined.char_list().size <= max_text_length { return :text(joined) }
    return :calculation(node, operands, :text_too_long)
  }

  (:number(a), :number(b)) = (left, right) else return :calculation(node, operands, none)
  answer: i128 = match operator {
    :add => i128(a) + b
    :subtract => i128(a) - b
    :multiply => i128(a) * b
    :divide | :remainder if b == 0 => return :calculation(node, operands, :division_by_zero)
    :divide => rounded_down(a, b)
    :remainder => a - rounded_down(a, b) * b
    :less => return :boolean(a < b)
    :at_most => return :boolean(a <= b)
    :equal => return :boolean(a == b)
    :not_equal => return :boolean(a != b)
    :at_least => return :boolean(a >= b)
    :greater => return :boolean(a > b)
    :join | :same_text => panic("numbers would have been marked")
  }

  digits = "{answer}".trim_prefix("-").size
  if digits > 18 { :calculation(node, operands, :number_too_big) } else { :number(Int(answer)) }
}

fn rounded_down(a: Int, b: Int) -> Int { a / b - Int(a % b != 0 and (a < 0) != (b < 0)) }
