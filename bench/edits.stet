// Times long sessions of edits at the default limits. It takes the name of one, so that each can
// have its peak memory measured, or else runs them all.
import holes { Machine, Number, Piece, Variable }
import ../samples/pieces { sum, summing }

type Session = long_loop | small_line | large_line | many_users | many_lines | shared_hole

fn main() {
  for session in Session.all {
    if not Env.args().all(word => word == session.name) { continue }
    var m = Machine.new()
    start = Clock.monotonic()
    line = match session {
      :long_loop => long_loop(edit m)
      :small_line => chain(edit m, depth: 1, users: 1, edits: 1_000_000)
      :large_line => chain(edit m, depth: 999, users: 1, edits: 10_000)
      :many_users => chain(edit m, depth: 1, users: 100_000, edits: 20)
      :many_lines => many_lines(edit m)
      :shared_hole => shared_hole(edit m)
    }

    Log.line("{session}: {(Clock.monotonic() - start).ms()} ms")
    Console.print("{session} {m.describe(m.result(line) else panic("it's a line"))}")
  }
}

// Changes the count of a loop of 100,000 visits a thousand times.
fn long_loop(edit m: Machine) -> Variable {
  (i, hole, count) = (m.variable("i", :number), m.hole(), m.number(100_000))
  line = m.line("total", :number, m.repeat(summing(edit m, i, count, hole)))
  count_up(edit m, count, 100_001, 101_000)
  m.fill(hole, m.get(i))
  finish(edit m)
  line
}

// Changes a number that's this deep in a line, which this many others need.
fn chain(edit m: Machine, depth: Int, users: Int, edits: Int) -> Variable {
  number = m.number(0)
  var piece = number
  for _ in 0..depth { piece = m.binary(piece, :add, m.number(1)) }
  var line = m.line("first", :number, piece)
  for _ in 0..users {
    line = m.line("next", :number, m.binary(m.get(line), :add, m.number(1)))
  }

  count_up(edit m, number, 1, edits)
  line
}

// Inserts 20,000 lines, each above the last, and then removes all but the first from the top.
fn many_lines(edit m: Machine) -> Variable {
  var lines: List<Variable> = [m.line("last", :number, m.number(0))]
  for _ in 0..20_000 {
    lines.push(m.line("line", :number, m.number(1), above: lines[lines.size - 1]))
    finish(edit m)
  }

  for line in reverse lines[1..] {
    m.remove_line(line)
    finish(edit m)
  }

  lines[0]
}

// Changes a line that visits a function's hole once, while another has visited it a million times.
fn shared_hole(edit m: Machine) -> Variable {
  (n, i, argument) = (m.variable("n", :number), m.variable("i", :number), m.number(0))
  f = m.function([n], :number)
  line = m.line("once", :number, m.call(f, [argument]))
  _ = m.line("often", :number, sum(edit m, i, 1_000_000, m.call(f, [m.get(i)])))
  count_up(edit m, argument, 1, 100)
  m.fill(m.body(f), m.get(n))
  finish(edit m)
  line
}

// Puts each of these numbers in a piece's place in turn, with a run after each.
fn count_up(edit m: Machine, piece: Piece, first: Int, last: Int) {
  var current = piece
  finish(edit m)
  for number in first..=last {
    next = m.number(Number(number))
    m.replace(current, next)
    current = next
    finish(edit m)
  }
}

fn finish(edit m: Machine) {
  while m.run() == :paused {}
  if m.run() != :finished { panic("each of these programs fits") }
}
