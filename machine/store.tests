import ./lists { empty_list }

test "an emptied store has the program's texts, and nothing that a run made" (texts: List<Text>) {
  var store = Store {}
  words = texts.map(text => {
    word = store.texts.add_text(text)
    _ = store.lists.prepend(store.texts.join(word, store.texts.add_digits(7)), empty_list)
    word
  })

  emptied = store.emptied()
  expect words.map(word => emptied.texts.text(word)) == texts and emptied.bytes() == 0
}
