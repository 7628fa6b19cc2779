import ./program { Piece }
import ./tree { Content }
import ./words { pending, unset }

type Picks = List<(u8, u8)> where it.size <= 12

// Two expressions, each of which is a node and then its two operands.
fn two_sums() -> Tree {
  var tree = Tree.new()
  for _ in 0..2 {
    sum = tree.reserve(Piece(0), none, 0)
    for _ in 0..2 { tree.reserve(Piece(0), sum, 0) }
    tree.set(sum, Content {
      piece: Piece(0),
      kind: :binary(:add),
      first_part: sum + 1,
      part_count: 2,
    })
  }

  tree
}

test "cells are ordered by their paths from the top" (picks: Picks) {
  tree = two_sums()
  var rows = Rows.new(), cells = List<(Cell, List<Int>)>()
  rows.make_room(tree)
  for index, (parent, site) in picks {
    outer = cells.get(Int(parent) % (cells.size + 1))
    origin = Origin { word: outer.map(((cell, _)) => pending(cell)) else unset, line: 0 }
    path = (outer.map(((_, steps)) => copy steps) else []) + [index]
    sum = rows.add(tree, 3 * u32(site % 2), false, origin, [index])
    cells.push((sum, path))
    for part in 1..=2 {
      operand = Cell { ..sum, node: sum.node + u32(part) }
      expect rows.saved(operand, 0) == index
      cells.push((operand, path + [part - 3]))
    }
  }

  // A last number puts each cell after all that's under it.
  for (a, to_a) in cells {
    for (b, to_b) in cells {
      expect rows.comes_first(tree, a, b) == (to_a + [picks.size] < to_b + [picks.size])
    }
  }
}
