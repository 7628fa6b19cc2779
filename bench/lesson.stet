// A lesson's finished program, as the blocks that a child would drag in.
import holes { Binary, Number, Type, Unary }

pub table Name | type: Type {
  i            | :number
  n            | :number
  divisor      | :number
  total        | :number
  item         | :number
  first        | :number
  items        | :list(:number)
  rest         | :list(:number)
  song         | :text
}

// Lines and functions are named by their positions in the lesson.
pub type Shape =
  | number(Number)
  | boolean(Bool)
  | text(Text)
  | get(Name)
  | line(Int)
  | unary(Unary)
  | binary(Binary)
  | if_else
  | both
  | call(Int)
  | list
  | prepend
  | split(Name, Name)     // The first item, and the rest.
  | repeat(Name, Name)    // The count, and the value so far.
  | for_each(Name, Name)  // The item, and the value so far.

pub data Block { shape: Shape, parts: List<Block> = [] }
pub data Routine { parameters: List<Name>, result: Type, body: Block }

// `helper` is the function that the line calls.
pub data Line { name: Text, type: Type, block: Block, helper: Routine? = none }

pub data Sizes {
  passes: Number = 100_000,
  fibonacci: Number = 25,
  collatz: Number = 10_000,
  primes: Number = 20_000,
  items: Number = 1000,
  verses: Number = 5000,
}

pub fn lines(sizes: Sizes) -> List<Line> {
  [
    sum(sizes.passes),
    fibonacci(sizes.fibonacci),
    collatz(sizes.collatz),
    primes(sizes.primes),
    scrambled(sizes.items),
    sorted(),
    song(sizes.verses),
  ]
}

fn sum(passes: Number) -> Line {
  doubled = binary(get(:i), :multiply, number(2))
  term = if_else(divides(number(3), get(:i)), doubled, binary(get(:i), :subtract, number(1)))
  Line { name: "sum", type: :number, block: tally(passes, binary(get(:total), :add, term)) }
}

fn fibonacci(n: Number) -> Line {
  calls = [1, 2].map(back => call(0, [binary(get(:n), :subtract, number(back))]))
  body = if_else(binary(get(:n), :less, number(2)), get(:n), binary(calls[0], :add, calls[1]))
  helper = Routine { parameters: [:n], result: :number, body }
  Line { name: "fibonacci", type: :number, block: call(0, [number(n)]), helper }
}

fn collatz(last: Number) -> Line {
  tripled = binary(binary(number(3), :multiply, get(:n)), :add, number(1))
  next = if_else(divides(number(2), get(:n)), binary(get(:n), :divide, number(2)), tripled)
  again = call(1, [next, binary(get(:total), :add, number(1))])
  body = if_else(binary(get(:n), :equal, number(1)), get(:total), again)
  helper = Routine { parameters: [:n, :total], result: :number, body }
  block = tally(last, binary(get(:total), :add, call(1, [get(:i), number(0)])))
  Line { name: "collatz", type: :number, block, helper }
}

fn primes(last: Number) -> Line {
  again = call(2, [get(:n), binary(get(:divisor), :add, number(1))])
  tried = if_else(divides(get(:divisor), get(:n)), Block { shape: :boolean(false) }, again)
  is_past = binary(binary(get(:divisor), :multiply, get(:divisor)), :greater, get(:n))
  body = if_else(is_past, Block { shape: :boolean(true) }, tried)
  helper = Routine { parameters: [:n, :divisor], result: :boolean, body }

  is_prime = block(:both, [binary(get(:i), :at_least, number(2)), call(2, [get(:i), number(2)])])
  counted = if_else(is_prime, binary(get(:total), :add, number(1)), get(:total))
  Line { name: "primes", type: :number, block: tally(last, counted), helper }
}

fn scrambled(size: Number) -> Line {
  item = binary(binary(get(:i), :multiply, number(7919)), :remainder, number(1009))
  body = block(:prepend, [item, get(:items)])
  cycle = block(:repeat(:i, :items), [number(size), block(:list, []), body])
  Line { name: "scrambled", type: :list(:number), block: cycle }
}

fn sorted() -> Line {
  here = block(:prepend, [get(:item), get(:items)])
  later = block(:prepend, [get(:first), call(3, [get(:item), get(:rest)])])
  placed = if_else(binary(get(:item), :at_most, get(:first)), here, later)
  body = block(:split(:first, :rest), [get(:items), block(:list, [get(:item)]), placed])
  helper = Routine { parameters: [:item, :items], result: :list(:number), body }

  inserted = call(3, [get(:item), get(:items)])
  cycle = block(:for_each(:item, :items), [Block { shape: :line(4) }, block(:list, []), inserted])
  Line { name: "sorted", type: :list(:number), block: cycle, helper }
}

fn song(verses: Number) -> Line {
  verse = binary(block(:unary(:as_text), [get(:i)]), :join, text(" green bottles\n"))
  cycle = block(:repeat(:i, :song), [number(verses), text(""), binary(get(:song), :join, verse)])
  Line { name: "song", type: :text, block: cycle }
}

fn tally(times: Number, take body: Block) -> Block {
  block(:repeat(:i, :total), [number(times), number(0), body])
}

fn divides(take divisor: Block, take n: Block) -> Block {
  binary(binary(n, :remainder, divisor), :equal, number(0))
}

fn number(value: Number) -> Block { Block { shape: :number(value) } }

fn text(value: Str) -> Block { Block { shape: :text(value) } }

fn get(name: Name) -> Block { Block { shape: :get(name) } }

fn call(function: Int, take arguments: List<Block>) -> Block { block(:call(function), arguments) }

fn binary(take left: Block, operator: Binary, take right: Block) -> Block {
  block(:binary(operator), [left, right])
}

fn if_else(take condition: Block, take yes: Block, take no: Block) -> Block {
  block(:if_else, [condition, yes, no])
}

fn block(take shape: Shape, take parts: List<Block>) -> Block { Block { shape, parts } }
