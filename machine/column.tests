import random
import ./numbers { max_number }

const edges: List<Word> = [
  0,
  1,
  -1,
  (1 << 31) - 1,
  1 << 31,
  -(1 << 30),
  -(1 << 30) + 6,
  -(1 << 30) + 7,
  3 << 30,
  (3 << 30) - 1,
  max_number,
  -max_number,
  unset,
  unset + note_count - 1,
  unset + note_count,
]

test "a column reads as a plain list does, however it's written" (seed: Int) {
  var rng = random.new(seed), column = Column.new(), plain = List<Word>()
  choices = rng.sample(edges, 3)
  step = rng.below(4) - 1
  odd = F64(rng.below(4)) / 10.0
  for _ in 0..rng.below(120) {
    at = if rng.chance(odd) { rng.below(1 << rng.below(10)) } else { plain.size }
    word = if rng.chance(odd) { choices[rng.below(3)] } else { 5 + step * at }
    column.set(u32(at), word)
    plain.grow_to(at + 1, unset)
    plain[at] = word
    if column.counts_from() is some(first) {
      expect plain == List.filled_by(plain.size, index => first + index)
    }
  }

  if plain.last() is some(last) and unset + 9 < last < max_number - 9 {
    more = List.filled_by(rng.below(5), index => last + step * (index + 1))
    column.extend_by(step, u32(more.size))
    plain.append(more)
  }

  positions = List.filled_by(rng.below(9), _ => u32(rng.below(plain.size + 9)))
  var block = positions.map(_ => if rng.chance(odd) { choices[0] } else { rng.below(9) })
  column.set_all(positions, block, word => word != 3)
  for index, word in block {
    if word == 3 { continue }
    plain.grow_to(Int(positions[index]) + 1, unset)
    plain[positions[index]] = word
  }

  column.get_all(positions.map(at => at + 2), 2, edit block)
  expect block == positions.map(at => plain.get(at) else unset)
  expect List.filled_by(column.size, at => column.get(u32(at))) == plain
  expect column.get(column.size) == unset
  if plain.all(word => 0 <= word < 1 << 31) { expect column.map_small(word => Int(word)) == plain }
}

test "a loop's values take no room, and a few that are far apart take little" {
  var counted = Column.new(), rare = Column.new()
  counted.push(max_number)
  for pass in 0..1000 { counted.push(-3 * pass) }
  for bit in 0..20 { rare.set(u32(1 << bit), bit) }
  expect counted.layout is :steps(_) and rare.layout is :scattered(_)
}

test "runs of any lengths are read back, and long ones take little room" (lengths: List<u8>) {
  var column = Column.new(), plain = List<Word>()
  for run, length in lengths {
    for pass in 0..length { plain.push(run % 3 * pass) }
  }

  for word in plain { column.push(word) }
  expect List.filled_by(column.size, at => column.get(u32(at))) == plain
  expect column.layout is :steps(_) or lengths.any(length => length < 40)
}

test "a long column goes back to steps after a ragged start" {
  var column = Column.new()
  plain = List.filled_by(retry_size + 9, at => if at < 1000 { at * at % 7 } else { at })
  for word in plain { column.push(word) }
  expect column.layout is :steps(_) and column.map_small(word => Int(word)) == plain
}
