// What tests can measure in a graph, and steps don't show.

// The most cells that reading one value has to go through.
pub fn longest_chain(graph: Graph) -> Int {
  var longest = 0
  for cells in graph.nodes {
    for row in 0..cells.results.size {
      var word = cells.results.get(row), length = 0
      while cell_of(word) is some(next) { (word, length) = (graph.result(next), length + 1) }
      longest = max(longest, length)
    }
  }

  longest
}

// The least room that the cells can be taking now.
pub fn room_taken(graph: Graph) -> Int {
  graph.nodes.sum(cells => {
    column.room_taken(cells.results)
      + column.room_taken(cells.waiting)
      + column.room_taken(cells.forwarded)
  })
}
