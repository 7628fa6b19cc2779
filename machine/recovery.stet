// What happens when the memory fills. Lines share their rows and their lists, so one line's can't
// be freed. Instead the run starts over, without the line that took the most.
part of runner

// How many bytes too many there are.
fn Runner.excess(self) -> Int {
  @budget.counted(@graph.bytes(), @paused.bytes) - @budget.limit
}

fn Runner.free_bytes(self) -> Int { -@excess() }

fn Runner.check_memory(edit self) {
  @graph.measure_cells()
  @is_full = @excess() > if @is_under_way() { @budget.leeway() } else { 0 }
  if @is_full { @graph.start_survey() }
}

fn Runner.recover(edit self, tree: Tree, types: Types, until: Int) {
  if not @graph.go_on_surveying(tree, until) { return }
  @free_memory(tree, types)
  @check_memory()
}

// Gives up the largest lines, unless it takes a run from the start to tell which those are.
fn Runner.free_memory(edit self, tree: Tree, types: Types) {
  usages = @usages()
  if not @has_leftovers() {
    // It takes as many as will free the whole excess.
    count = count_over(usages.map(usage => usage.total()), @excess() - 1) else usages.size
    @give_up(tree, types, usages, count)
  } else if usages.first() is some(largest) and @is_surely_too_large(types.checker, largest) {
    @give_up(tree, types, usages, 1)
  } else {
    @start_over(tree, types)
  }
}

// Whether the largest line can be given up at once, though there are leftovers in the memory.
fn Runner.is_surely_too_large(self, checker: Checker, largest: Usage) -> Bool {
  // A line that fits in half the memory is never given up on a guess.
  if not @budget.halved().is_too_small_for(largest) { return false }

  // If dropped lines have left much behind, it may fit once that's freed.
  if @ledger.left_behind > @budget.leeway() { return false }

  // Usages leave out most of what fillings have added, so a line is only sure to be the largest if
  // it takes more than all the rest.
  if 2 * largest.total() <= @graph.bytes() + @paused.bytes { return false }

  // A filling frees nothing, so a line that's been resumed may take far more than it needs.
  not @ledger.resumed_roots(checker).has(:line(largest.line))
}

// Whether the memory may hold work that a run from the start wouldn't.
fn Runner.has_leftovers(self) -> Bool { @ledger.has_resumed() or @graph.rows.has_dropped() }

// Gives up this many of the largest lines.
fn Runner.give_up(edit self, tree: Tree, types: Types, usages: [Usage], count: Size) {
  chosen = usages[..count]
  @make_wait(tree, usages, chosen)
  if chosen.any(usage => usage.values > 0) { return @start_over(tree, types) }

  // Calls can be freed by themselves, so the other lines needn't notice.
  for usage in chosen { @graph.give_up(usage.line) }
  @paused.retain(cell => not @waitlist.has(@graph.rows.line_of(cell)))
}

// The lines that take any memory, largest first.
fn Runner.usages(self) -> List<Usage> {
  taken = @ledger.taken
  var usages = List.filled_by(taken.size, line => Usage { line: u32(line), values: taken[line] })
  for cell, thread in @paused.threads { usages[@graph.rows.line_of(cell)].calls += thread.bytes() }
  usages.retain(usage => usage.total() > 0)
  usages.sort_by(usage => -usage.total())
  usages
}

// Leaves the lines that haven't been given up to be started, as on a fresh machine.
fn Runner.start_over(edit self, tree: Tree, types: Types) {
  @discard_run(tree, types)
  for line in tree.order.lines {
    if @waitlist.has(line) { @graph.give_up(line) } else { @start_later(line) }
  }
}

// Frees all that has been worked out, apart from what's kept for readers, and starts no line.
fn Runner.discard_run(edit self, tree: Tree, types: Types) {
  @graph = Graph.after(Earlier { graph: @graph, tree, types }, @budget.room_for_copies())
  (@compiler, @thread, @paused) = (Compiler.new(), Thread.new(), PausedThreads.new())
  @ledger = @ledger.emptied()
  @waitlist.end_attempt()
  @edits.retain(next => next is :filling(_, _, _))
  @era += 1
}

// Whether the memory would be full with this many more bytes.
pub fn Runner.is_full_with(self, bytes: Int) -> Bool { @excess() + bytes > 0 }

// A runner for another tree of the same program. Every line has to be added to it, even one that
// was given up here.
pub fn Runner.emptied(self, tree: Tree) -> Runner {
  era = @era + 1
  Runner {
    graph: @graph.emptied(tree),
    era,
    first_era: era,
    budget: @budget,
    steps_per_turn: @steps_per_turn,
    turn_ends: @turn_ends,
  }
}
