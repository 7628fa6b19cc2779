// Makes random programs that mostly fit together, and random fillings for their holes.
import holes { Binary, Type, max_number }
import random
import ./model { Line, Node, Source }

// What a piece in some place should be like.
data Context { type: Type, scope: List<Int> }

pub type Generator {
  pub readonly source: Source,
  rng: random.Rng,
  contexts: Map<Int, Context> = Map(),
}

const types: List<Type> = [:number, :number, :boolean]

// There are two variables of each type for lets to use, so that they often hide each other.
const local_count = 2 * types.size

const arithmetic: List<Binary> = [:add, :add, :subtract, :multiply, :divide, :remainder]
const comparisons: List<Binary> = [:less, :at_most, :equal, :not_equal, :at_least, :greater]
const large_numbers: List<Int> = [max_number, -max_number, 1 << 31, -(1 << 31), 1 << 40]

pub fn Generator.new(seed: Int) -> Generator {
  Generator { source: Source { variables: types + types }, rng: random.new(seed) }
}

pub fn Generator.add_line(edit self) {
  type = @pick(types)
  node = @piece(Context { type, scope: @source.lines.map(line => line.variable) }, 4)
  @source.lines.push(Line { variable: @source.variables.size, node })
  @source.variables.push(type)
}

// Returns the node that now fills the hole.
pub fn Generator.fill(edit self, hole: Int) -> Int {
  context = copy @contexts.get(hole) else panic("only a random piece can be a hole")
  filling = @piece(context, @rng.below(3))
  @source.nodes[hole] = :filled(filling)
  filling
}

fn Generator.piece(edit self, context: Context, depth: Int) -> Int {
  // Now and then, it's made for a place of another type.
  wanted = if @rng.chance(0.03) { Context { ..context, type: @pick(types) } } else { context }
  is_leaf = depth == 0 or @rng.chance(0.1)
  node = @add(if is_leaf { @leaf(wanted) } else { @compound(wanted, depth - 1) })
  @contexts[node] = context
  node
}

fn Generator.leaf(edit self, context: Context) -> Node {
  if @rng.chance(0.2) { return :hole }
  if @rng.chance(0.02) { return :get(@rng.below(@source.variables.size)) }

  fitting = context.scope.filter(variable => @source.variables[variable] == context.type)
  if fitting.size > 0 and @rng.chance(0.7) { return :get(@pick(fitting)) }

  match context.type {
    :number => :number(if @rng.chance(0.05) { @pick(large_numbers) } else { @rng.below(9) - 2 })
    :boolean => :boolean(@rng.chance(0.5))
  }
}

fn Generator.compound(edit self, context: Context, depth: Int) -> Node {
  match @rng.below(4) {
    0 => {
      variable = @rng.below(local_count)
      value = @part(context, copy @source.variables[variable], depth)
      :let(variable, value, @piece(context.seeing([variable]), depth))
    }
    1 => :if_else(@part(context, :boolean, depth), @piece(context, depth), @piece(context, depth))
    else => @operation(context, depth)
  }
}

fn Generator.operation(edit self, context: Context, depth: Int) -> Node {
  match context.type {
    :number if @rng.chance(0.1) => :unary(:negate, @piece(context, depth))
    :number => @binary(context, @pick(arithmetic), :number, depth)
    :boolean if @rng.chance(0.1) => :unary(:is_not, @piece(context, depth))
    :boolean => @binary(context, @pick(comparisons), :number, depth)
  }
}

fn Generator.binary(edit self, context: Context, operator: Binary, type: Type, depth: Int) -> Node {
  :binary(@part(context, type, depth), operator, @part(context, type, depth))
}

fn Generator.part(edit self, context: Context, type: Type, depth: Int) -> Int {
  @piece(Context { ..context, type }, depth)
}

fn Generator.add(edit self, take node: Node) -> Int {
  @source.nodes.push(node)
  @source.nodes.size - 1
}

fn Generator.pick<T: Copy>(edit self, items: [T]) -> T { items[@rng.below(items.size)] }

fn Context.seeing(self, variables: [Int]) -> Context {
  Context { ..self, scope: @scope + variables }
}
