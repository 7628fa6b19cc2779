import random

test "a few words that come late are placed with few comparisons" (seed: Int) {
  var rng = random.new(seed), column = Column.new(), comparisons = 0
  early = List.filled_by(5000, at => u32(2 * at))
  late = List.filled_by(4, _ => u32(2 * rng.below(4999) + 1))
  for word in early + late { column.push(word) }

  sorted = reordered(column, u32(early.size), (a, b) => {
    comparisons += 1
    a < b
  })

  expect sorted?.map_small(word => word) == (early + late).sorted()
  expect comparisons < 30 * late.size
}

expect reordered(Column.new(), 0, (a, b) => a < b) is none
