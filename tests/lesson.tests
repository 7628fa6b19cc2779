// The benchmark's lesson, at a small size, built a block at a time and compared with the model.
import random
import ../bench/lesson { Block, Name, Shape, Sizes }
import ./helpers/editor { Editor }
import ./helpers/model { Cases, Node, Passes, Routine, Source }

const small = Sizes { passes: 7, fibonacci: 4, collatz: 3, primes: 9, items: 4, verses: 3 }

fn node_of(shape: Shape, parts: [Int]) -> Node {
  match shape {
    :number(number) => :number(number)
    :boolean(boolean) => :boolean(boolean)
    :text(text) => :text(text.first_bytes(1))
    :get(name) => :get(Int(name))
    :line(line) => :get(Name.all.size + line)
    :unary(operator) => :unary(operator, parts[0])
    :binary(operator) => :binary(parts[0], operator, parts[1])
    :if_else => :if_else(parts[0], parts[1], parts[2])
    :both => :both(parts[0], parts[1])
    :call(function) => :call(function, parts)
    :list => :list(parts)
    :prepend => :prepend(parts[0], parts[1])
    :repeat(each, so_far) => :repeat(passes_of(each, so_far, parts))
    :for_each(each, so_far) => :for_each(passes_of(each, so_far, parts))
    :split(head, tail) => :split(Cases {
      list: parts[0],
      if_empty: parts[1],
      first: Int(head),
      rest: Int(tail),
      if_items: parts[2],
    })
  }
}

fn passes_of(each: Name, so_far: Name, parts: [Int]) -> Passes {
  Passes { each: Int(each), over: parts[0], so_far: Int(so_far), start: parts[1], body: parts[2] }
}

test "the lesson agrees with the model after every block" {
  set_time_limit(120s)
  var rng = random.new(each(0..4)), source = Source { variables: Name.all.map(name => name.type) }
  var gaps = List<(Int, Block)>()
  for line in lesson.lines(small) {
    if line.helper is some(helper) {
      body = source.add(:hole)
      parameters = helper.parameters.map(name => Int(name))
      source.functions.push(Routine { parameters, result: helper.result, body })
      gaps.push((body, helper.body))
    }

    node = source.add(:hole)
    source.add_line(line.type, node)
    gaps.push((node, line.block))
  }

  var editor = Editor.new(source)
  while not gaps.is_empty() {
    (hole, block) = gaps.swap_remove(rng.below(gaps.size))
    parts = block.parts.map(_ => source.add(:hole))
    for index, part in block.parts { gaps.push((parts[index], part)) }
    filling = source.add(node_of(block.shape, parts))
    source.nodes[hole] = :filled(filling)
    editor.fill(source, hole, filling)
    expect editor.machine.run() == :finished
    expect editor.report() == model.run(source)
    editor.check_descriptions(source, 200)
  }
}
