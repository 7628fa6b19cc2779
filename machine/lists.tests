test "a pair of any size is read back as it was made" (halves: List<(Int, Int)>) {
  var lists = Lists.new()
  made = halves.map(((first, rest)) => lists.prepend(first, rest))
  for index, (first, rest) in halves { expect lists.pair(made[index]) == Pair { first, rest } }
}
