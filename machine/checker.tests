import ./tree { Status }

test "a piece is inert until one of its calculations has no hole left" {
  var program = Program.new(), checker = Checker.new(), tree = Tree.new()
  [a, b, c] = List.filled_by(3, _ => program.build(:hole)) else panic("there are three")
  sum = program.build(:binary(:add, program.build(:binary(:multiply, a, b)), c))
  tree.order.insert(checker.add_line(program.add_line("line", :number, sum)), none)
  line: Root = :line(0)
  checker.enter(program, edit tree, [line])
  root = checker.roots.node(line)

  nodes = [a, b, c].map(hole => checker.blanks[checker.open[hole]].node)
  in_order = [nodes[0], nodes[1], tree.node(root).content.first_part, nodes[2], root]
  for i, first in in_order {
    for j, second in in_order { expect tree.comes_first(first, second) == (i < j) }
  }

  expect tree.unfinished_under(root).size == 5
  var statuses = List<Status>()
  for hole in 0..2 {
    two = program.build(:number(2))
    content = checker.fill(program, edit tree, u32(hole), two)
    tree.fill(nodes[hole], content)
    statuses.push(tree.node(root).status)
  }

  expect statuses == [:inert, :active] and not tree.node(root).is_shallow
}
