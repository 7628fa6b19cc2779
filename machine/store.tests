import random

test "a pair of any size is read back as it was made" (halves: List<(Int, Int)>) {
  var store = Store.new()
  lists = halves.map(((first, rest)) => store.prepend(first, rest))
  for index, (first, rest) in halves { expect store.pair(lists[index]) == Pair { first, rest } }
}

test "the start of a text is the same however it was joined" (seed: Int) {
  var store = Store.new(), rng = random.new(seed)
  var texts: List<Text> = ["", "a", "é€", "b".repeat(255), "c".repeat(256)]
  var words = texts.map(text => store.add_text(text))
  for _ in 0..12 {
    (left, right) = (rng.below(texts.size), rng.below(texts.size))
    texts.push(texts[left] + texts[right])
    words.push(store.join(words[left], words[right]))
  }

  for index, text in texts {
    expect store.text(words[index]) == text
    for size in [0, 3, 255, 256, 257, text.size] {
      var start = ""
      is_whole = store.read_start(words[index], size, letters => start.add(letters))
      expect start == text.first_bytes(size) and is_whole == (text.size <= size)
    }
  }
}

test "a text that grew a letter at a time is read in order, with few joins opened for each" {
  var store = Store.new(), text = "", rng = random.new(1)
  var word = store.add_text("")
  chance_at_end = each(1.0, 0.99, 0.5, 0.0)
  for number in 0..5000 {
    digit = store.add_digits(number % 7)
    (word, text) = if rng.chance(chance_at_end) {
      (store.join(word, digit), "{text}{number % 7}")
    } else {
      (store.join(digit, word), "{number % 7}{text}")
    }
  }

  expect store.text(word) == text
  var cursor = Cursor.new(word)
  while store.move_on(edit cursor) { expect replace(edit cursor.opened, 0) < 40 }
}

test "two texts are the same just if their letters are, however they were joined" (seed: Int) {
  var store = Store.new(), rng = random.new(seed), steps = 0
  var texts: List<Text> = ["", "", "a", "a", "aa", "😀", "😀😀", "😁"]
  var words = texts.map(text => store.add_text(text))
  for _ in 0..30 {
    (left, right) = (rng.below(texts.size), rng.below(texts.size))
    texts.extend([texts[left] + texts[right], texts[left] + texts[right]])
    words.extend([store.join(words[left], words[right]), store.add_text(texts[texts.size - 1])])
  }

  for index, left in words {
    for other, right in words {
      is_same = texts[index] == texts[other]
      var comparison = Comparison.new(left, right, edit steps)
      expect comparison.go_on(store, edit steps, Int.max_value()) == is_same
      expect store.is_slow_to_compare(left, right) or store.is_same_text(left, right) == is_same
    }
  }
}

test "an emptied store has the program's texts, and nothing that a run made" (texts: List<Text>) {
  var store = Store.new()
  words = texts.map(text => {
    word = store.add_text(text)
    _ = store.prepend(store.join(word, store.add_digits(7)), empty_list)
    word
  })

  emptied = store.emptied()
  expect words.map(word => emptied.text(word)) == texts and emptied.bytes() == 0
}
