// Times each way of reading a run while long loops are resumed, and fails if it's far slower at
// some pause than it is before or after.
import holes { Loop, Machine, Piece, Value, Variable }
import ../samples/pieces { add_sum }

const passes = 30_000

// How each pass of a loop hands on its value so far, once its blanks are filled.
type Relay = directly | by_let | by_call | by_either_side | by_late_choice | by_inner_loop

type Reading = short_form | descriptions | views

// `total` adds up the loop's result many times, and each visit to `watcher` sees both.
data Scene { total: Value, watcher: Piece }

fn main() {
  for relay in Relay.all {
    for reading in Reading.all { check_relay(relay, reading) }
  }

  check_shared_blank()
}

fn check_relay(relay: Relay, reading: Reading) {
  var m = Machine.new(), fillings = List<(Piece, Piece)>()
  (each, so_far) = (m.variable("i", :number), m.variable("n", :number))
  body = add_body(edit m, relay, each, so_far, edit fillings)
  cycle = Loop { each, over: m.number(passes), so_far, start: m.hole(), body }
  relayed = m.line("relayed", :number, m.repeat(cycle))
  total = m.result(add_sum(edit m, 100_000, m.get(relayed))) else panic("it's a line")
  scene = Scene { total, watcher: m.hole() }
  add_sum(edit m, 10_000, scene.watcher)
  while m.run() == :paused {}

  before = least_time(() => scene.read(m, reading))
  for (blank, filling) in fillings { m.fill(blank, filling) }
  check_pauses("{relay} {reading}", m, 10_000, before, paused => scene.read(paused, reading))
}

// Lines take turns, so their visits to a function's blank arrive out of order.
fn check_shared_blank() {
  var m = Machine.new()
  f = m.function([], :number)
  for _ in 0..2 { add_sum(edit m, 500_000, m.call(f, [])) }
  blank = m.body(f)
  check_pauses("shared blank", m, 200_000, 0s, paused => paused.visits(blank).size)
}

fn check_pauses(
  name: Str,
  take m: Machine,
  steps: Size,
  before: Duration,
  read_run: fn(Machine) -> Int,
) {
  var done = copy m, worst = 0s
  while done.run() == :paused {}
  usual = max(before, least_time(() => read_run(done)))
  limit = 10 * usual + 200ms
  while worst <= limit and m.run(steps) == :paused {
    worst = max(worst, least_time(() => read_run(m)))
  }

  Log.line("{name}: {worst.ms()} ms at the worst pause, against {usual.ms()} ms")
  if worst > limit { panic("reading a paused run is too slow") }
}

// The better of two tries, since the computer may be busy.
fn least_time(read_run: fn() -> Int) -> Duration {
  times = [0, 1].map(_ => {
    start = Clock.monotonic()
    if read_run() == 0 { panic("nothing was read") }
    Clock.monotonic() - start
  })

  min(times[0], times[1])
}

// Returns how much it read.
fn Scene.read(self, m: Machine, reading: Reading) -> Int {
  if reading == :short_form { return m.short_form(@total).size }
  m.visits(@watcher).sum(visit => {
    m.variables_at(visit).sum(seen => {
      if reading == :views {
        Int(m.view(seen.value) is not :gone)
      } else {
        m.describe(seen.value).size
      }
    })
  })
}

fn add_body(
  edit m: Machine,
  relay: Relay,
  each: Variable,
  so_far: Variable,
  edit fillings: List<(Piece, Piece)>,
) -> Piece {
  (x, blank, other) = (m.variable("x", :number), m.hole(), m.hole())
  is_even = m.binary(m.binary(m.get(each), :remainder, m.number(2)), :equal, m.number(0))
  body = match relay {
    :directly => blank
    :by_let => m.let(x, blank, m.get(x))
    :by_call => {
      same = m.function([x], :number)
      fillings.push((m.body(same), m.get(x)))
      m.call(same, [blank])
    }
    :by_either_side => {
      fillings.push((other, m.get(so_far)))
      m.if_else(is_even, blank, other)
    }
    :by_late_choice => {
      fillings.push((other, is_even))
      m.if_else(other, blank, m.get(so_far))
    }
    :by_inner_loop => {
      m.repeat(Loop { each: x, over: m.number(2), so_far, start: m.get(so_far), body: blank })
    }
  }

  fillings.push((blank, m.get(so_far)))
  body
}
