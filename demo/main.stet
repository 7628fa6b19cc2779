// A child adds up what some sweets cost, and sees results after every edit. The program is:
//
//   prices  = [3, 8, 5]
//   total   = for each price in prices, starting with sum = 0: sum + ___
//   verdict = if total <= "twenty" then "I can buy them" else "I have to save up"
//   change  = 100 - 4 * 5
import holes { Hole, Loop, Machine, Variable }

data Line { name: Text, variable: Variable }

fn main() {
  var m = Machine.new()
  prices = m.line("prices", :list(:number), m.list([m.number(3), m.number(8), m.number(5)]))

  price = m.variable("price", :number)
  sum = m.variable("sum", :number)
  blank = m.hole()
  body = m.binary(m.get(sum), :add, blank)
  adding = Loop { each: price, over: m.get(prices), so_far: sum, start: m.number(0), body }
  total = m.line("total", :number, m.for_each(adding))

  twenty = m.text("twenty")
  is_cheap = m.binary(m.get(total), :at_most, twenty)
  choice = m.if_else(is_cheap, m.text("I can buy them"), m.text("I have to save up"))
  verdict = m.line("verdict", :text, choice)

  spent = m.binary(m.number(4), :multiply, m.number(5))
  change = m.line("change", :number, m.binary(m.number(100), :subtract, spent))

  lines = [
    Line { name: "total", variable: total },
    Line { name: "verdict", variable: verdict },
    Line { name: "change", variable: change },
  ]

  refresh("The unfinished program", edit m, lines)

  m.fill(blank, m.get(price))
  refresh("With price in the blank", edit m, lines)

  m.fill(twenty, m.number(20))
  refresh("With 20 in place of \"twenty\"", edit m, lines)
}

// What an editor does after each edit. If the run is only paused, it can show this and run again.
fn refresh(title: Str, edit m: Machine, lines: [Line]) {
  before = m.steps()
  progress = m.run()
  Console.print("{title} ({progress} in {m.steps() - before} steps)")
  for line in lines {
    result = m.result(line.variable) else panic("each of these is a line")
    Console.print("  {line.name} = {m.describe(result)}")
  }

  for hole in m.holes() { print_hole(m, hole) }
}

fn print_hole(m: Machine, hole: Hole) {
  Console.print(match hole.mark {
    none => "  ?{Int(hole.piece)} needs a {hole.expected}, and could see:"
    some(mark) => "  !{Int(hole.piece)} needs a {hole.expected}, is marked {mark}, and could see:"
  })

  for visit in m.visits(hole.piece) {
    seen = m.variables_at(visit).map(binding => "{binding.name} = {m.describe(binding.value)}")
    Console.print("    {seen.join("; ")}")
  }
}
