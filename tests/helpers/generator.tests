// Makes random programs that mostly fit together, and random fillings for their holes.
import holes { Binary, Type, max_number }
import random
import ./model { Cases, Line, Node, Passes, Report, Routine, Source }

// What a piece in some place should be like.
data Context { type: Type, scope: List<Int>, calls: Calls }

// Every run has to end, so each function's first parameter counts down to 0, where calls stop.
type Calls = from_line | counting_down | forbidden

pub type Generator {
  pub readonly source: Source,
  rng: random.Rng,
  contexts: Map<Int, Context> = Map(),
  hole_chance: F64 = 0.2,
  // How many passes the last long loop has, if there is one.
  long_passes: Int? = none,
}

const types: List<Type> = [:number, :number, :boolean, :text, :list(:number), :list(:list(:number))]

// There are two variables of each type for lets to use, so that they often hide each other.
const local_count = 2 * types.size
const countdown = local_count
const counter = countdown

const arithmetic: List<Binary> = [:add, :add, :subtract, :multiply, :divide, :remainder]
const comparisons: List<Binary> = [:less, :at_most, :equal, :not_equal, :at_least, :greater]
const texts: List<Text> = ["", "1", "é", "1é", "-1", "abcd"]
const large_numbers: List<Int> = [max_number, -max_number, 1 << 31, -(1 << 31), 1 << 40]

// Holes that have been visited are the likeliest to be filled.
pub fn pick_hole(edit rng: random.Rng, report: Report) -> Int? {
  visited = report.blanks.filter_map((node, blank) => blank.visits.first().map(_ => node))
  rng.choice(if rng.chance(0.8) { visited } else { report.blanks.keys() })
}

pub fn Generator.new(seed: Int) -> Generator {
  variables = types + types + [Type.number]
  var generator = Generator { source: Source { variables }, rng: random.new(seed) }
  generator.add_functions()
  generator
}

fn Generator.add_functions(edit self) {
  for _ in 0..2 {
    parameters = [countdown] + List.filled_by(@rng.below(3), _ => @rng.below(local_count))
    body = @source.add(:hole)
    @source.functions.push(Routine { parameters, result: @pick(types), body })
  }

  for function in copy @source.functions {
    context = Context { type: function.result, scope: function.parameters, calls: :forbidden }
    is_last = @source.add(:binary(@source.add(:get(countdown)), :at_most, @source.add(:number(0))))
    last = @piece(context, 1)
    other = @piece(Context { ..context, calls: :counting_down }, 3)
    @source.nodes[function.body] = :filled(@source.add(:if_else(is_last, last, other)))
  }
}

pub fn Generator.add_line(edit self) {
  type = @pick(types)
  scope = @source.lines.map(line => line.variable)
  node = @piece(Context { type, scope, calls: :from_line }, 4)
  @source.add_line(type, node)
}

// Puts the last line's piece inside some lets, each of which makes a list of this many items.
pub fn Generator.bury_last_line(edit self, lets: Int, items: Int) {
  last = @source.lines.size - 1
  for _ in 0..lets {
    list = @source.add(:list(List.filled_by(items, item => @source.add(:number(item)))))
    node = @source.add(:let(@local_of(:list(:number)), list, @source.lines[last].node))
    @source.lines[last].node = node
  }
}

// Adds a loop whose body is a hole. From then on, most parts of a new piece are holes too.
pub fn Generator.add_empty_loop(edit self, passes: Int = 5) {
  @hole_chance = 0.75
  type = @pick(types)
  context = Context { type, scope: @source.lines.map(line => line.variable), calls: :from_line }
  node = @source.add(:repeat(@passes(context, :number, @source.add(:number(passes)), 0)))
  @contexts[node] = context
  @source.add_line(type, node)
}

// Adds a loop of this many passes around a hole. No other piece of a line sets `counter`, so all of
// the body can read it.
pub fn Generator.add_long_loop(edit self, passes: Int, may_call: Bool) {
  @long_passes = passes
  type = if @rng.chance(0.7) { Type.number } else { @pick(types) }
  scope = @source.lines.map(line => line.variable)
  context = Context { type, scope, calls: if may_call { :from_line } else { :forbidden } }
  so_far = @local_of(type)
  @hole_chance = 0.1
  start = @piece(context, 0)
  hole = @source.add(:hole)
  @contexts[hole] = context.seeing([so_far, counter])

  // Each pass's value has to show somewhere: in a total, or at a hole that's never filled.
  body = if type == :number and @rng.chance(0.5) {
    @source.add(:binary(@source.add(:get(so_far)), :add, hole))
  } else if @rng.chance(0.8) {
    @source.add(
      :let(@local_of(if type == :text { :boolean } else { :text }), @source.add(:hole), hole)
    )
  } else {
    hole
  }

  over = @source.add(:number(passes))
  node = @source.add(:repeat(Passes { each: counter, over, so_far, start, body }))
  @source.add_line(type, node)
}

// Adds a function whose body is a hole, for many lines to visit.
pub fn Generator.add_shared_function(edit self, passes: Int) {
  @long_passes = passes
  body = @source.add(:hole)
  @contexts[body] = Context { type: :number, scope: [counter], calls: :forbidden }
  @source.functions.push(Routine { parameters: [counter], result: :number, body })
}

// Adds a loop that calls that function. It often waits for a hole, or for a line above.
pub fn Generator.add_sharing_line(edit self) {
  scope = @source.lines.map(line => line.variable)
  context = Context { type: :number, scope, calls: :forbidden }
  @hole_chance = 0.3
  so_far = @local_of(:number)
  argument = @source.add(:binary(@source.add(:get(counter)), :add, @piece(context, 0)))
  call = @source.add(:call(@source.functions.size - 1, [argument]))
  body = @source.add(:binary(@source.add(:get(so_far)), :add, call))
  over = @source.add(:number(1 + @rng.below(@long_passes else panic("the function was added"))))
  start = @source.add(:number(0))
  cycle = @source.add(:repeat(Passes { each: counter, over, so_far, start, body }))
  is_wanted = @with_number(@piece(context, 0), :not_equal, 1)
  node = @source.add(:if_else(is_wanted, cycle, @piece(context, 0)))
  @source.add_line(:number, node)
}

pub fn Generator.can_fill(self, hole: Int) -> Bool { @contexts.has(hole) }

// Fills a hole in a long loop. It's often with a number or a condition that changes from pass to
// pass, or with a block that saves such a number or chooses by such a condition.
pub fn Generator.fill_in_long_loop(edit self, hole: Int, is_leaf: Bool) -> Int {
  context = copy @contexts.get(hole) else panic("only a random piece can be a hole")
  if not context.scope.has(counter) or @rng.chance(0.35) { return @fill_with_block(hole, is_leaf) }

  @hole_chance = 0.75
  first_new = @source.nodes.size
  filling = match context.type {
    :number if is_leaf => @changing_number()
    :boolean => @changing_condition()
    _ if is_leaf => return @fill_with_block(hole, true)
    :number if @rng.chance(0.4) => @source.add(@binary(context, @pick(arithmetic), :number, 0))
    _ if @rng.chance(0.4) => {
      variable = @local_of(:number)
      value = if @rng.chance(0.6) { @changing_number() } else { @part(context, :number, 0) }
      @source.add(:let(variable, value, @piece(context.seeing([variable]), 0)))
    }
    else => {
      condition = if @rng.chance(0.4) { @changing_condition() } else { @part(context, :boolean, 0) }
      @source.add(:if_else(condition, @piece(context, 0), @piece(context, 0)))
    }
  }

  // In a place that was meant for another type, the sides of a choice are marked.
  for node in first_new..=filling { _ = @contexts.get_or_insert(node, context) }
  @source.nodes[hole] = :filled(filling)
  filling
}

// Between them, these need each of a column's layouts, and make it change them partway.
fn Generator.changing_number(edit self) -> Int {
  count = @source.add(:get(counter))
  match @rng.below(6) {
    0 => @with_number(count, :multiply, @pick([-1, 3, 1 << 23, -(1 << 23), 1 << 50]))
    1 => @with_number(count, @pick([Binary.remainder, :divide]), @pick([2, 7, 17, 64, 100]))
    2 => @source.add(:binary(count, :multiply, @source.add(:get(counter))))
    3 => @source.add(
      :binary(@source.add(:number(9999)), :divide, @with_number(count, :subtract, @some_pass()))
    )
    4 => {
      square = @source.add(:binary(count, :multiply, @source.add(:get(counter))))
      ragged = @with_number(square, :remainder, 7)
      is_early = @with_number(@source.add(:get(counter)), :less, @pick([150, 1000]))
      @source.add(:if_else(is_early, ragged, @source.add(:get(counter))))
    }
    else => @source.add(:if_else(@changing_condition(), @changing_number(), count))
  }
}

fn Generator.changing_condition(edit self) -> Int {
  count = @source.add(:get(counter))
  if @rng.chance(0.5) { return @with_number(count, @pick(comparisons), @some_pass()) }
  left_over = @with_number(count, :remainder, @pick([2, 3, 19, 64, 97]))
  @with_number(left_over, @pick(comparisons), @rng.below(2))
}

// It's often next to the end of a block or of the loop.
fn Generator.some_pass(edit self) -> Int {
  passes = @long_passes else panic("a long loop was added")
  @pick([@rng.below(passes), 256, passes - passes % 256, passes]) + @rng.below(3) - 1
}

fn Generator.with_number(edit self, left: Int, operator: Binary, right: Int) -> Int {
  @source.add(:binary(left, operator, @source.add(:number(right))))
}

// Fills a hole with one block, and returns its node.
pub fn Generator.fill_with_block(edit self, hole: Int, is_leaf: Bool) -> Int {
  context = copy @contexts.get(hole) else panic("only a random piece can be a hole")
  @hole_chance = if is_leaf { 0.0 } else { 0.75 }
  filling = if is_leaf or @rng.chance(0.6) {
    @piece(context, Int(not is_leaf))
  } else {
    @source.add(@operation(context, 0))
  }

  @contexts[filling] = context
  @source.nodes[hole] = :filled(filling)
  filling
}

// Returns the node that now fills the hole.
pub fn Generator.fill(edit self, hole: Int) -> Int {
  context = copy @contexts.get(hole) else panic("only a random piece can be a hole")
  filling = @piece(context, @rng.below(3))
  @source.nodes[hole] = :filled(filling)
  filling
}

// The nodes that any random piece can replace, wherever they are.
pub fn Generator.replaceable(self) -> List<Int> {
  @contexts.keys().filter(node => @source.nodes[node] is not :filled(_))
}

// Leaves a hole in a node's place, and returns a new node for what was there.
pub fn Generator.take_out(edit self, node: Int) -> Int {
  loose = @source.take_out(node)
  @contexts[loose] = @contexts[node]
  loose
}

// Whether every run would still end with an unused piece in this place.
pub fn Generator.can_move(self, loose: Int, place: Int) -> Bool {
  @contexts[loose].calls == :forbidden or @contexts[loose].calls == @contexts[place].calls
}

pub fn Generator.suits(self, loose: Int, place: Int) -> Bool {
  @contexts[loose].type == @contexts[place].type
}

// Fills a hole with an unused piece, which is sometimes wrapped in a new one.
pub fn Generator.fill_with_loose(edit self, hole: Int, loose: Int) {
  context = copy @contexts[hole]
  @contexts[loose] = context
  filling = if @rng.chance(0.7) {
    loose
  } else {
    @source.add(:if_else(@part(context, :boolean, 1), loose, @piece(context, 0)))
  }

  @contexts[filling] = context
  @source.nodes[hole] = :filled(filling)
}

// Moves the last line up to this position, where some of its variables may be out of scope.
pub fn Generator.raise_last_line(edit self, position: Int) {
  @insert_line(position, @remove_line(@source.lines.size - 1))
}

pub fn Generator.remove_line(edit self, position: Int) -> Line { @source.lines.remove(position) }

pub fn Generator.insert_line(edit self, position: Int, line: Line) {
  @source.lines.insert(position, line)
}

fn Generator.piece(edit self, context: Context, depth: Int) -> Int {
  // Now and then, it's made for a place of another type.
  wanted = if @rng.chance(0.03) { Context { ..context, type: @pick(types) } } else { context }
  is_leaf = depth == 0 or @rng.chance(0.1)
  node = @source.add(if is_leaf { @leaf(wanted) } else { @compound(wanted, depth - 1) })
  @contexts[node] = context
  node
}

fn Generator.leaf(edit self, context: Context) -> Node {
  if @rng.chance(@hole_chance) { return :hole }
  if @rng.chance(0.02) { return :get(@rng.below(@source.variables.size)) }

  fitting = context.scope.filter(variable => @source.variables[variable] == context.type)
  if fitting.size > 0 and @rng.chance(0.7) { return :get(@pick(fitting)) }

  match context.type {
    :number => :number(if @rng.chance(0.05) { @pick(large_numbers) } else { @rng.below(9) - 2 })
    :boolean => :boolean(@rng.chance(0.5))
    :text => :text(@pick(texts))
    :list(item) => :list(List.filled_by(@rng.below(3), _ => @part(context, item, 0)))
  }
}

fn Generator.compound(edit self, context: Context, depth: Int) -> Node {
  match @rng.below(8) {
    0 => {
      variable = @rng.below(local_count)
      value = @part(context, copy @source.variables[variable], depth)
      :let(variable, value, @piece(context.seeing([variable]), depth))
    }
    1 => :if_else(@part(context, :boolean, depth), @piece(context, depth), @piece(context, depth))
    2 if context.calls != :forbidden => @call(context, depth)
    3 => {
      item = @pick([Type.number, :list(:number)])
      first = @local(item)
      rest = @local(:list(item))
      list = @part(context, :list(item), depth)
      if_items = @piece(context.seeing([first, rest]), depth)
      :split(Cases { list, if_empty: @piece(context, depth), first, rest, if_items })
    }
    4 => :repeat(@passes(context, :number, @small_number(context, depth), depth))
    5 => {
      item = @pick([Type.number, :list(:number)])
      :for_each(@passes(context, item, @part(context, :list(item), min(depth, 1)), depth))
    }
    else => @operation(context, depth)
  }
}

fn Generator.passes(edit self, context: Context, item: Type, over: Int, depth: Int) -> Passes {
  each = @local(item)
  so_far = @local(context.type)
  body = @piece(context.seeing([so_far, each]), depth)
  Passes { each, over, so_far, start: @piece(context, depth), body }
}

fn Generator.call(edit self, context: Context, depth: Int) -> Node {
  fitting = @source.functions.find_where(function => function.result == context.type)
  function = fitting else return @operation(context, depth)
  count = if context.calls == :from_line {
    @small_number(context, depth)
  } else {
    @source.add(:binary(@source.add(:get(countdown)), :subtract, @source.add(:number(1))))
  }

  var arguments: List<Int> = [count]
  for parameter in copy @source.functions[function].parameters[1..] {
    arguments.push(@part(context, copy @source.variables[parameter], depth))
  }

  if @rng.chance(0.03) { arguments.push(@source.add(:hole)) }
  :call(function, arguments)
}

// A piece that comes to 0, 1, 2 or 3, whatever fills its holes.
fn Generator.small_number(edit self, context: Context, depth: Int) -> Int {
  if @rng.chance(0.6) { return @source.add(:number(@rng.below(4))) }
  @source.add(:binary(@part(context, :number, depth), :remainder, @source.add(:number(4))))
}

fn Generator.operation(edit self, context: Context, depth: Int) -> Node {
  match context.type {
    :number if @rng.chance(0.1) => :unary(:negate, @piece(context, depth))
    :number if @rng.chance(0.1) => :unary(:length, @part(context, :text, depth))
    :number => @binary(context, @pick(arithmetic), :number, depth)
    :boolean if @rng.chance(0.1) => :unary(:is_not, @piece(context, depth))
    :boolean if @rng.chance(0.2) => @binary(context, :same_text, :text, depth)
    :boolean if @rng.chance(0.15) => :both(@piece(context, depth), @piece(context, depth))
    :boolean if @rng.chance(0.15) => :either(@piece(context, depth), @piece(context, depth))
    :boolean => @binary(context, @pick(comparisons), :number, depth)
    :text if @rng.chance(0.3) => :unary(:as_text, @part(context, :number, depth))
    :text => @binary(context, :join, :text, depth)
    :list(item) if @rng.chance(0.5) => :prepend(@part(context, item, depth), @piece(context, depth))
    :list(item) => :list(List.filled_by(@rng.below(4), _ => @part(context, item, depth)))
  }
}

fn Generator.binary(edit self, context: Context, operator: Binary, type: Type, depth: Int) -> Node {
  :binary(@part(context, type, depth), operator, @part(context, type, depth))
}

fn Generator.part(edit self, context: Context, type: Type, depth: Int) -> Int {
  @piece(Context { ..context, type }, depth)
}

// A variable that almost always has this type.
fn Generator.local(edit self, type: Type) -> Int {
  if @rng.chance(0.02) { return @rng.below(local_count) }
  @local_of(type)
}

fn Generator.local_of(edit self, type: Type) -> Int {
  @pick(
    List.filled_by(local_count, index => index).filter(local => @source.variables[local] == type)
  )
}

fn Generator.pick<T: Copy>(edit self, items: [T]) -> T { items[@rng.below(items.size)] }

fn Context.seeing(self, variables: [Int]) -> Context {
  Context { ..self, scope: @scope + variables }
}
