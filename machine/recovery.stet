// What happens when the memory fills. Lines share their rows and their lists, so one line's can't
// be freed. Instead the run starts over, without the line that took the most.
part of runner

// What's kept from an earlier run may take this fraction of the limit, on top of it.
const kept_share = 32

// What a line takes, in bytes.
data Usage { line: LineNumber, values: Int, calls: Int = 0 }

fn Usage.total(self) -> Int { @values + @calls }

// The memory is checked between turns, so a run can go over its limit by about this much.
fn Runner.overshoot(self) -> Int { bytes_per_step * @options.steps_per_turn }

// How many bytes too many there are. Calls get the overshoot on top, so that whether a recursion
// fits doesn't depend on where its turns happen to end.
fn Runner.excess(self) -> Int {
  @graph.bytes() + max(@paused_bytes - @overshoot(), 0) - @options.max_memory
}

fn Runner.keep_to_limit(edit self, tree: Tree, types: Types) {
  @graph.measure_cells()
  while @excess() > 0 { @free_memory(tree, types) }
}

fn Runner.free_memory(edit self, tree: Tree, types: Types) {
  usages = @usages()

  // A filling frees nothing, so a line that's been resumed may take far more than it needs.
  is_fresh = @resumed.is_empty()
  if not is_fresh and not (usages.first() is some(largest) and @is_to_blame(tree, largest)) {
    return @start_over(tree, types)
  }

  count = if is_fresh {
    count_over(usages.map(usage => usage.total()), @excess() - 1)
  } else {
    1
  }

  chosen = usages[..count else usages.size]
  for usage in chosen { @given_up.add(usage.line) }
  if chosen.any(usage => usage.values > 0) { return @start_over(tree, types) }

  // Calls can be freed by themselves, so the other lines needn't notice.
  for usage in chosen { @graph.give_up(usage.line) }
  @paused.retain((cell, _) => not @given_up.has(@graph.rows.line_of(cell)))
  @paused_bytes = @paused.map((_, thread) => thread.bytes()).sum()
}

// The lines that take any memory, largest first.
fn Runner.usages(self) -> List<Usage> {
  var usages = List.filled_by(@taken.size, line => Usage { line: u32(line), values: @taken[line] })
  for cell, thread in @paused { usages[@graph.rows.line_of(cell)].calls += thread.bytes() }
  usages.retain(usage => usage.total() > 0)
  usages.sort_by(usage => -usage.total())
  usages
}

// Whether the line takes over half the memory, and would in a run from the start.
fn Runner.is_to_blame(self, tree: Tree, usage: Usage) -> Bool {
  usage.total() > @options.max_memory / 2 + @overshoot()
    and not tree.may_reach(usage.line, line => @graph.line_node(line), @resumed)
}

// How many of the first sizes it takes to come to more than `amount`, if they ever do.
fn count_over(sizes: [Int], amount: Int) -> Size? {
  var sum = 0
  for index, size in sizes {
    sum += size
    if sum > amount { return index + 1 }
  }

  none
}

// Drops what has been worked out, and leaves the lines to be started as on a fresh machine.
fn Runner.start_over(edit self, tree: Tree, types: Types) {
  @graph = Graph.after(Earlier { graph: @graph, tree, types }, @options.max_memory / kept_share)
  (@compiler, @thread) = (Compiler.new(), Thread.new())
  (@paused, @paused_bytes) = (Map(), 0)
  @taken.fill(0)
  @resumed.clear()
  @era += 1

  @edits.retain(next => next is :filling(_, _, _))
  for line in 0..u32(@taken.size) {
    if @given_up.has(line) { @graph.give_up(line) } else { @edits.push_back(:line(line)) }
  }
}
