import ./program { Piece }
import ./rows { Origin }
import ./words { pending, unset }

test "visits that lines make in any order are listed by line" (arrivals: List<(u8, Bool)>) {
  var tree = Tree.new(), rows = Rows.new(), lists = VisitLists.new()
  hole = tree.reserve(Piece(0), none, 0)
  roots = List.filled_by(5, _ => tree.reserve(Piece(0), none, 0))
  for root in roots { tree.order.insert(root, none) }
  rows.make_room(tree)
  lists.add_hole(hole)
  lines = roots.map(root => rows.add(tree, root, false, Origin { word: unset, line: root }, []))

  for (pick, ends_run) in arrivals {
    line = lines[pick % 5]
    origin = Origin { word: pending(line), line: line.node }
    lists.add(0, rows.add(tree, hole, false, origin, []).row)
    if ends_run and pick > 100 { lists.put_in_order(tree, rows) }
  }

  expected = List.filled_by(arrivals.size, row => row).sorted_by(row => arrivals[row].0 % 5)
  expect lists.map(tree, rows, 0, row => Int(row)) == expected
  expect lists.close(tree, rows, 0).map_small(row => Int(row)) == expected
}
