// What tests can measure in a column.

// The least room that its words can be taking now.
pub fn room_taken(column: Column) -> Int {
  match column.layout {
    :steps(_) => 0
    :narrow(narrow) => 4 * narrow.codes.size
    :wide(all) => 8 * all.size
    :scattered(map) => 32 * map.value.size
  }
}
