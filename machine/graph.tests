// The numbers of a cell's ancestors and then its own, with a last one that puts it after its
// children.
fn path(cells: [Cell], cell: CellId) -> List<Int> {
  var numbers: List<Int> = [cells.size], next: CellId? = cell
  while next is some(id) {
    numbers.insert(0, Int(id))
    next = cells[Int(id)].parent
  }

  numbers
}

type Picks = List<u8> where it.size <= 12

test "cells are ordered by their paths from the top" (picks: Picks) {
  var cells = List<Cell>()
  for index, pick in picks {
    parent = Int(pick) % (index + 1)
    cells.push(Cell {
      work: :abandoned,
      line: 0,
      parent: if parent < index { CellId(parent) } else { none },
    })
  }

  ids = List.filled_by(cells.size, index => CellId(index))
  for a in ids {
    for b in ids {
      expect comes_first(cells, a, b) == (path(cells, a) < path(cells, b))
    }
  }
}
