import holes { Loop, Machine, Number, Piece }
import ./helpers/reading { shown }

// A piece that comes to 0, after counting down from `start`. From below 0, it practically never
// ends.
fn countdown(edit m: Machine, start: Number) -> Piece {
  n = m.variable("n", :number)
  f = m.function([n], :number)
  again = m.call(f, [m.binary(m.get(n), :subtract, m.number(1))])
  m.fill(m.body(f), m.if_else(m.binary(m.get(n), :equal, m.number(0)), m.number(0), again))
  m.call(f, [m.number(start)])
}

test "a program that never ends is paused" {
  var m = Machine.new()
  a = m.line("a", :number, countdown(edit m, -1))
  expect m.run(1000) == :paused and m.steps() == 1000
  expect m.view(m.result(a) else panic("a is a line")) is :running
}

test "a run can be taken one step at a time, and repeats none of them" {
  var m = Machine.new()
  a = m.line("a", :number, countdown(edit m, 50))
  var whole = copy m
  expect whole.run() == :finished and m.run(0) == :paused

  while m.run(1) == :paused {}
  expect shown(m, a) == "0" and m.steps() == whole.steps()
}

test "a filling takes the same few steps, however much work is around its hole" {
  costs = [10, 10_000].map(size => {
    var m = Machine.new()
    hole = m.hole()
    before = m.binary(countdown(edit m, size), :add, hole)
    a = m.line("a", :number, m.binary(before, :add, countdown(edit m, size)))
    _ = m.line("other", :number, m.binary(m.hole(), :add, m.number(1)))
    m.run()

    start = m.steps()
    m.fill(hole, m.number(7))
    m.run()
    expect shown(m, a) == "7"
    m.steps() - start
  })

  expect costs[0] == costs[1] and costs[0] < 10
}

test "a line that never ends holds up only the lines that need it" {
  var m = Machine.new()
  endless = m.line("endless", :number, countdown(edit m, -1))
  needy = m.line("needy", :number, m.binary(m.get(endless), :add, m.number(1)))
  hole = m.hole()
  other = m.line("other", :number, m.binary(countdown(edit m, 20_000), :add, hole))
  expect m.run(1_000_000) == :paused

  m.fill(hole, m.number(3))
  expect m.run(100_000) == :paused
  expect [endless, needy, other].map(line => shown(m, line)) == ["…", "…", "3"]
}

test "lines that wait for a slow one get their results in the end" {
  var m = Machine.new()
  var line = m.line("slow", :number, countdown(edit m, 50_000))
  for _ in 0..100 {
    line = m.line("next", :number, m.binary(m.get(line), :add, m.number(1)))
  }

  expect m.run() == :finished and shown(m, line) == "100"
}

test "a filling that's slow at each of many visits is paused between them" {
  var m = Machine.new()
  (each, so_far) = (m.variable("i", :number), m.variable("all", :list(:boolean)))
  hole = m.hole()
  long = "a".repeat(1000)
  text = m.binary(m.text(long), :join, m.unary(:as_text, m.binary(hole, :remainder, m.number(2))))
  body = m.prepend(m.binary(text, :same_text, m.text("{long}0")), m.get(so_far))
  cycle = Loop { each, over: m.number(300), so_far, start: m.list([]), body }
  a = m.line("a", :list(:boolean), m.repeat(cycle))
  m.run()

  m.fill(hole, m.get(each))
  start = m.steps()
  expect m.run(5000) == :paused and m.steps() - start < 12_000
  expect m.run() == :finished
  expected = List.filled_by(300, index => "{index % 2 == 0}").join(", ")
  expect m.describe(m.result(a) else panic("a is a line"), 5000) == "[{expected}]"
}
