// Work that mustn't fill the memory, such as waiting for a value that's on its way.
import holes { Machine, Number, Options, Piece, Progress, Split, Variable }
import random
import ../../samples/pieces { repeated_sum, summing }
import ../helpers/machines { small_machine }
import ../helpers/reading { shown }

test "a call that's its function's last work takes no memory" {
  var m = small_machine()
  f = m.function([], :number)
  m.fill(m.body(f), m.call(f, []))
  _ = m.line("endless", :number, m.call(f, []))
  expect m.run(200_000) == :paused
}

test "work isn't suspended on a value that another line is about to have" {
  var m = small_machine()
  slow = m.line("slow", :number, repeated_sum(edit m, 10_000, m.number(1)))
  a = m.line("a", :number, repeated_sum(edit m, 10_000, m.get(slow)))
  expect m.run() == :finished and shown(m, a) == "100000000"
}

test "resumed work isn't suspended on a value that an earlier part of its line is about to have" {
  var m = small_machine()
  x = m.variable("x", :number)
  outer = m.hole()
  inner = m.hole()
  later = m.hole()
  a = m.line("a", :number, m.let(x, outer, later))
  m.run()
  m.fill(outer, m.binary(inner, :add, m.number(1)))
  m.run()

  // The visit to `inner` is the newer one, and is filled last, but has to run first.
  m.fill(later, repeated_sum(edit m, 10_000, m.get(x)))
  m.fill(inner, m.number(1))
  expect m.run() == :finished and shown(m, a) == "20000"
}

test "work isn't suspended on a value that's waiting for a slow line" {
  var m = small_machine()
  hole = m.hole()
  slow = m.line("slow", :number, hole)
  next = m.line("next", :number, m.binary(m.get(slow), :add, m.number(1)))
  m.run()

  m.fill(hole, repeated_sum(edit m, 10_000, m.number(1)))
  a = m.line("a", :number, repeated_sum(edit m, 10_000, m.get(next)))
  expect m.run() == :finished and shown(m, a) == "100010000"
}

// A Relay is a random program in which one hole's value reaches a long loop by way of other lines.
// There's memory for a few visits, but not for suspending the loop, which a run from the start
// never does.
type Filling = slow | endless_loop | endless_recursion

// The two holes are the first line's value, and the number of the long loop's passes.
type Relay { m: Machine, rng: random.Rng, lines: List<Variable> = [], source: Piece, passes: Piece }

fn Relay.new(seed: Int, filling: Filling?) -> Relay {
  var rng = random.new(seed)
  var m = Machine.new(Options { max_memory: 50_000, steps_per_turn: 1 << (2 + rng.below(7)) })
  source = if filling is some(kind) { piece_for(edit m, kind) } else { m.hole() }
  passes = if filling is none { m.hole() } else { m.number(1000) }
  var relay = Relay { m, rng, source, passes }
  relay.add_line(source)
  for _ in 0..relay.rng.below(5) { relay.add_line(relay.passing_on()) }

  // The loop reads a line, or a variable that its own line has suspended.
  value = relay.m.variable("value", :number)
  i = relay.m.variable("i", :number)
  cycle = relay.m.repeat(summing(edit relay.m, i, passes, relay.m.get(value)))
  relay.add_line(relay.m.let(value, relay.passing_on(), cycle))
  relay
}

fn Relay.add_line(edit self, piece: Piece) { @lines.push(@m.line("line", :number, piece)) }

// A piece that needs the last line, and perhaps another.
fn Relay.passing_on(edit self) -> Piece {
  last = @m.get(@lines[@lines.size - 1])
  other = @m.get(@lines[@rng.below(@lines.size)])
  (x, rest) = (@m.variable("x", :number), @m.variable("rest", :list(:number)))
  match @rng.below(7) {
    0 => last
    1 => @m.binary(last, :add, other)
    2 => @m.binary(other, :add, last)
    3 => @m.if_else(@m.binary(last, :greater, @m.number(0)), other, @m.number(1))
    4 => @m.repeat(summing(edit @m, x, @m.binary(last, :remainder, @m.number(7)), other))
    5 => {
      f = @m.function([x], :number)
      @m.fill(@m.body(f), @m.unary(:negate, @m.get(x)))
      @m.call(f, [last])
    }
    else => {
      list = @m.get(@m.line("list", :list(:number), @m.list([@m.unary(:negate, last)])))
      @m.split(Split { list, if_empty: other, first: x, rest, if_items: @m.get(x) })
    }
  }
}

// Runs it, and then sees whether a new line that needs no other is still worked out.
fn Relay.outcome(edit self) -> (Progress, List<Number?>) {
  @m.run(100_000)
  @add_line(repeated_sum(edit @m, 100, @m.number(1)))
  progress = @m.run(10_000)
  numbers = @lines.map(line => {
    result = @m.result(line) else panic("it's a line")
    if @m.view(result) is :number(number) { some(number) } else { none }
  })

  (progress, numbers)
}

fn piece_for(edit m: Machine, filling: Filling) -> Piece {
  if filling == :slow { return repeated_sum(edit m, 3000, m.number(1)) }

  f = m.function([], :number)
  again = m.call(f, [])
  m.fill(m.body(f), if filling == :endless_loop { again } else { m.unary(:negate, again) })
  m.call(f, [])
}

fn check_relay(seed: Int, filling: Filling) {
  var fresh = Relay.new(seed, filling), resumed = Relay.new(seed, none)
  resumed.m.run(resumed.rng.below(200))
  resumed.m.fill(resumed.source, piece_for(edit resumed.m, filling))
  resumed.m.run(resumed.rng.below(200))
  resumed.m.fill(resumed.passes, resumed.m.number(1000))
  expect resumed.outcome() == fresh.outcome()
}

test "a value that's on its way fills no memory, by any route" (seed: Int, filling: Filling) {
  check_relay(seed, filling)
}

test "a value that's on its way fills no memory in a fixed set of programs" {
  check_relay(each(0..40), each(Filling.all))
}
