import random

test "the start of a text is the same however it was joined" (seed: Int) {
  var texts = Texts.new(), rng = random.new(seed)
  var plain: List<Text> = ["", "a", "é€", "b".repeat(255), "c".repeat(256)]
  var words = plain.map(text => texts.add_text(text))
  for _ in 0..12 {
    (left, right) = (rng.below(plain.size), rng.below(plain.size))
    plain.push(plain[left] + plain[right])
    words.push(texts.join(words[left], words[right]))
  }

  for index, text in plain {
    expect texts.text(words[index]) == text
    for size in [0, 3, 255, 256, 257, text.size] {
      var start = ""
      is_whole = texts.read_start(words[index], size, letters => start.add(letters))
      expect start == text.first_bytes(size) and is_whole == (text.size <= size)
    }
  }
}

test "a text that grew a letter at a time is read in order, with few joins opened for each" {
  var texts = Texts.new(), text = "", rng = random.new(1)
  var word = texts.add_text("")
  chance_at_end = each(1.0, 0.99, 0.5, 0.0)
  for number in 0..5000 {
    digit = texts.add_digits(number % 7)
    (word, text) = if rng.chance(chance_at_end) {
      (texts.join(word, digit), "{text}{number % 7}")
    } else {
      (texts.join(digit, word), "{number % 7}{text}")
    }
  }

  expect texts.text(word) == text
  var cursor = Cursor.new(word)
  while texts.move_on(edit cursor) { expect replace(edit cursor.opened, 0) < 40 }
}

test "two texts are the same just if their letters are, however they were joined" (seed: Int) {
  var texts = Texts.new(), rng = random.new(seed), steps = 0
  var plain: List<Text> = ["", "", "a", "a", "aa", "😀", "😀😀", "😁"]
  var words = plain.map(text => texts.add_text(text))
  for _ in 0..30 {
    (left, right) = (rng.below(plain.size), rng.below(plain.size))
    plain.extend([plain[left] + plain[right], plain[left] + plain[right]])
    words.extend([texts.join(words[left], words[right]), texts.add_text(plain[plain.size - 1])])
  }

  for index, left in words {
    for other, right in words {
      is_same = plain[index] == plain[other]
      var comparison = Comparison.new(left, right, edit steps)
      expect comparison.go_on(texts, edit steps, Int.max_value()) == is_same
      expect texts.is_long_comparison(left, right)
        or texts.compare_short(left, right, edit steps) == is_same
    }
  }
}
