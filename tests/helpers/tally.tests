// Makes random programs in which many suspended pieces only pass on the value of another, and
// random orders in which they find that out.
import random
import ./model { Node, Passes, Routine, Source }

// The variables and the function, by their positions in the Source.
const item = 0
const total = 1
const count = 2
const same = 0

// One line counts the items of a list that aren't 0, and the next uses the count in each pass of a
// loop. `fillings` has each hole, and the node to put there.
pub type Tally { pub source: Source, pub readonly fillings: List<(Int, Int)> = [], rng: random.Rng }

pub fn Tally.new(seed: Int, size: Int) -> Tally {
  source = Source { variables: [:number, :number] }
  var tally = Tally { source, rng: random.new(seed) }
  body = tally.source.add(:get(total))
  tally.source.functions.push(Routine { parameters: [total], result: :number, body })
  tally.add_count(size)
  tally.add_use(size)
  tally
}

fn Tally.add_count(edit self, size: Int) {
  is_zero = @source.add(:binary(@now_or_later(:get(item)), :equal, @source.add(:number(0))))
  unchanged = @now_or_later(match @rng.below(4) {
    0 => :call(same, [@source.add(:get(total))])
    1 => :if_else(@source.add(:boolean(true)), @source.add(:get(total)), @source.add(:number(0)))
    else => :get(total)
  })

  one_more = @source.add(:binary(@source.add(:get(total)), :add, @source.add(:number(1))))
  body = @source.add(:if_else(is_zero, unchanged, one_more))
  items = List.filled_by(size, _ => @source.add(:hole))
  for at in @order(size) {
    number = @source.add(:number(Int(@rng.below(size) == 0)))
    @fillings.push((items[at], number))
  }

  (over, start) = (@source.add(:list(items)), @now_or_later(:number(0)))
  @add_line(:for_each(Passes { each: item, over, so_far: total, start, body }))
}

fn Tally.add_use(edit self, size: Int) {
  (over, start) = (@source.add(:number(size)), @source.add(:number(0)))
  body = @source.add(:binary(@source.add(:get(total)), :add, @source.add(:get(count))))
  @add_line(:repeat(Passes { each: item, over, so_far: total, start, body }))
}

// Forward or backward, in one or more sweeps, or else shuffled.
fn Tally.order(edit self, size: Int) -> List<Int> {
  sweeps = 1 + @rng.below(3)
  var order = List.filled_by(size, at => at)
  if @rng.chance(0.6) { order.reverse() }
  order.sort_by(at => at % sweeps)
  if @rng.chance(0.2) { @rng.shuffle(edit order) }
  order
}

fn Tally.now_or_later(edit self, take node: Node) -> Int {
  piece = @source.add(node)
  if @rng.chance(0.5) { return piece }
  hole = @source.add(:hole)
  @fillings.push((hole, piece))
  hole
}

fn Tally.add_line(edit self, take node: Node) { @source.add_line(:number, @source.add(node)) }
