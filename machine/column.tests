import random
import ./numbers { max_number }

const edges: List<Word> = [
  0,
  1,
  -1,
  (1 << 31) - 1,
  1 << 31,
  -(1 << 30),
  -(1 << 30) + 6,
  -(1 << 30) + 7,
  3 << 30,
  (3 << 30) - 1,
  max_number,
  -max_number,
  unset,
  unset + note_count - 1,
  unset + note_count,
]

test "a column reads as a plain list does, however it's written" (seed: Int) {
  var rng = random.new(seed), column = Column.new(), plain = List<Word>()
  choices = rng.sample(edges, 3)
  step = rng.below(4) - 1
  odd = F64(rng.below(4)) / 10.0
  for _ in 0..rng.below(120) {
    at = if rng.chance(odd) { rng.below(1 << rng.below(10)) } else { plain.size }
    word = if rng.chance(odd) { choices[rng.below(3)] } else { 5 + step * at }
    column.set(u32(at), word)
    plain.grow_to(at + 1, unset)
    plain[at] = word
    if column.counts_from() is some(first) {
      expect plain == List.filled_by(plain.size, index => first + index)
    }
  }

  expect List.filled_by(column.size, at => column.get(u32(at))) == plain
  expect column.get(column.size) == unset
  if plain.all(word => 0 <= word < 1 << 31) { expect column.map_small(word => Int(word)) == plain }
}

test "a loop's values take no room, and a few that are far apart take little" {
  var counted = Column.new(), rare = Column.new()
  counted.push(max_number)
  for pass in 0..1000 { counted.push(-3 * pass) }
  for bit in 0..20 { rare.set(u32(1 << bit), bit) }
  expect counted.layout is :steps(_) and rare.layout is :scattered(_)
}
