import ./words { RowNumber }

test "a line's cells come out in order, however they go in" (rows: List<u8>) {
  var agenda = Agenda.new(), taken = List<Cell>()
  agenda.add_line()
  cells = Set.of(rows).keys().map(row => Cell { node: 0, row: RowNumber(row) })
  for cell in cells { agenda.add(0, cell, is_before) }
  while not agenda.is_empty() {
    first = agenda.first(is_before)
    agenda.remove_first(first, is_before)
    taken.push(first)
  }

  expect taken == cells.sorted_by(cell => cell.row)
}

fn is_before(a: Cell, b: Cell) -> Bool { a.row < b.row }
