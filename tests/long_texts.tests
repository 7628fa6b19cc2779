// Comparing long texts takes only the steps that it needs, and other lines go on meanwhile.
import holes { Loop, Machine, Number, Options, Piece, Variable }
import random
import ../samples/pieces { add_comparison, add_growing_comparisons, add_slow, stars }
import ./helpers/machines { settle }
import ./helpers/reading { shown }

test "growing texts that differ in their first letter compare quickly" {
  set_time_limit(120s)
  var m = Machine.new()
  f = add_growing_comparisons(edit m)
  differing = m.line("differing", :number, m.call(f, [m.number(100_000), m.text("a"), m.text("b")]))
  expect m.run(20_000_000) == :finished and shown(m, differing) == "0"

  equal = m.line("equal", :number, m.call(f, [m.number(1000), m.text("a"), m.text("a")]))
  expect m.run(20_000_000) == :finished and shown(m, equal) == "1000"
}

test "an endless loop that compares long texts doesn't hold up another line" {
  set_time_limit(120s)
  var m = Machine.new()
  texts = List.filled_by(each(1, 2), _ => m.variable("s", :text))
  g = m.function(texts, :number)
  is_same = m.binary(m.get(texts[0]), :same_text, m.get(texts[texts.size - 1]))
  m.fill(m.body(g), m.if_else(is_same, m.call(g, texts.map(text => m.get(text))), m.number(0)))
  _ = m.line("endless", :number, m.call(g, texts.map(_ => stars(edit m, 1_000_000))))

  // It takes 90 million steps by itself.
  slow = add_slow(edit m, 35)
  expect m.run(200_000_000) == :paused and shown(m, slow) == "9227465"
}

test "a comparison that waited among many variables is resumed a step at a time" {
  var m = Machine.new()
  (s, blank, last) = (m.variable("s", :text), m.hole(), each("*", "+"))
  var piece = m.let(s, blank, m.binary(stars(edit m, 100), :same_text, m.get(s)))
  for _ in 0..5 {
    piece = m.let(m.variable("other", :number), m.number(1), piece)
  }

  is_same = m.line("is_same", :boolean, piece)
  expect m.run() == :finished

  m.fill(blank, m.text("*".repeat(99) + last))
  while m.run(1) == :paused { expect shown(m, is_same) != "{last != "*"}" }
  expect shown(m, is_same) == "{last == "*"}"
}

test "at any pause of a long comparison, its line can be changed or another added" {
  var m = Machine.new()
  last = m.text("a")
  same = add_comparison(edit m, 1000, last)
  while m.run(100) == :paused {
    var changed = copy m, longer = copy m
    changed.replace(last, changed.text("b"))
    expect settle(edit changed) == :finished and shown(changed, same) == "false"

    two = longer.line("two", :number, longer.binary(longer.number(1), :add, longer.number(1)))
    expect settle(edit longer) == :finished
    expect shown(longer, same) == "true" and shown(longer, two) == "2"
  }

  expect shown(m, same) == "true"
}

// Texts of up to eight characters are compared at once, and each of these takes four bytes.
test "emoji compare exactly at the longest short text and just past it, at once or resumed" {
  var m = Machine.new()
  (count, last, is_resumed, hole) = (each(8, 9), each("😀", "😁"), each(false, true), m.hole())
  joined = m.binary(m.text("😀".repeat(count - 1)), :join, m.text(last))
  right = if is_resumed { hole } else { joined }
  same = m.line("same", :boolean, m.binary(m.text("😀".repeat(count)), :same_text, right))
  expect settle(edit m) == :finished

  if is_resumed { m.fill(hole, joined) }
  expect settle(edit m) == :finished and shown(m, same) == "{last == "😀"}"
}

// How a loop adds two stars to a text.
type Growth = at_end | at_start | at_both_ends

// A piece for this many stars, made in any way.
fn random_stars(edit m: Machine, edit rng: random.Rng, count: Int) -> Piece {
  if rng.chance(0.2) { return m.text("★".repeat(count)) }
  if rng.chance(0.3) {
    left = rng.below(count + 1)
    sides = [left, count - left].map(part => random_stars(edit m, edit rng, part))
    return m.binary(sides[0], :join, sides[1])
  }

  (each, so_far) = (m.variable("i", :number), m.variable("t", :text))
  body = match Growth.all[rng.below(3)] {
    :at_end => m.binary(m.get(so_far), :join, m.text("★★"))
    :at_start => m.binary(m.text("★★"), :join, m.get(so_far))
    :at_both_ends => m.binary(m.binary(m.text("★"), :join, m.get(so_far)), :join, m.text("★"))
  }

  (over, start) = (m.number(Number(count / 2)), m.text("★".repeat(count % 2)))
  m.repeat(Loop { each, over, so_far, start, body })
}

// Adds a line of 20,000 stars, with one more letter after `before` of them.
fn add_text(edit m: Machine, edit rng: random.Rng, before: Int, letter: Str) -> Variable {
  sides = [before, 20_000 - before].map(count => random_stars(edit m, edit rng, count))
  m.line("text", :text, m.binary(sides[0], :join, m.binary(m.text(letter), :join, sides[1])))
}

test "a comparison is exact, and its steps go by where the texts first differ" (seed: Int) {
  set_time_limit(120s)
  var rng = random.new(seed), m = Machine.new()
  (before, other) = (rng.below(20_000 >> rng.below(15)), ["★", "☆", "a"][rng.below(3)])
  texts = ["★", other].map(letter => add_text(edit m, edit rng, before, letter))
  blank = m.hole()
  is_same = m.line("is_same", :boolean, m.binary(m.get(texts[0]), :same_text, blank))
  if rng.chance(0.5) { m.run() }
  m.fill(blank, m.get(texts[1]))

  var without = copy m
  without.remove_line(is_same)
  without.run()
  while m.run(1 << (8 + rng.below(12))) == :paused {}
  expect shown(m, is_same) == "{other == "★"}"
  expect m.steps() - without.steps() < 500 + 30 * if other == "★" { 20_000 } else { before }
}

test "a line gets every second turn, however another compares texts" (seed: Int, is_resumed: Bool) {
  set_time_limit(120s)
  var rng = random.new(seed), m = Machine.new(Options { steps_per_turn: 1 << (8 + rng.below(5)) })
  texts = [0, 1].map(_ => add_text(edit m, edit rng, rng.below(20_000), "★"))
  m.run()

  (each, so_far) = (m.variable("i", :number), m.variable("is_same", :boolean))
  (left, right, blank) = (m.variable("s", :text), m.variable("t", :text), m.hole())
  body = m.binary(m.get(left), :same_text, blank)
  cycle = m.repeat(Loop { each, over: m.number(500), so_far, start: m.boolean(true), body })
  piece = m.let(left, m.get(texts[0]), m.let(right, m.get(texts[1]), cycle))
  _ = m.line("comparing", :boolean, piece)
  if is_resumed { m.run() }
  m.fill(blank, m.get(right))

  // It takes 66,000 steps by itself.
  slow = add_slow(edit m, 20)
  m.run(160_000)
  expect shown(m, slow) == "6765"
}
