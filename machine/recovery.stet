// What happens when the memory fills. Lines share their rows and their lists, so one line's can't
// be freed. Instead the run starts over, without the line that took the most.
//
// That line is started again when an edit touches a line that's to blame, or fills a hole that is.
// Until then, the lines that were blamed would take over half the memory on a fresh machine too. It
// also gets another chance when the others are done, since they may only have crowded it out for a
// while.
//
// A run only ends out of memory if the program is known not to fit in half of it. Either some lines
// take over half, or a run of the whole program from the start has filled it.
part of runner

// What's kept from an earlier run may take this fraction of the limit, on top of it.
const kept_share = 32

// A second chance needs this fraction of the limit on top of what the line took, or it would mostly
// fail, or just push out another line.
const spare_share = 16

// A line is retried by itself, but meets the others again if the run starts over meanwhile. Without
// a limit, one that wakes too many recursions at once would be retried for ever.
const max_retries = 4

// A run that's under way may go this fraction of the limit over it.
const leeway_share = 16

// The lines that filled the memory. They'd do so again, unless one of them is dropped or one of
// these holes is filled.
data Blame { lines: Set<LineNumber>, holes: Set<HoleId>, is_over_half: Bool }

// A line that has been given up waits for an edit to what's blamed, or for this much free memory
// when the others are done.
data Wait { blame: Frozen<Blame>, room: Int? }

// A run of every line from the start. A failure counts until there's an edit to what's blamed.
type FreshRun = untried | started | failed(Frozen<Blame>)

// What a line takes, in bytes.
data Usage { line: LineNumber, values: Int, calls: Int = 0 }

fn Usage.total(self) -> Int { @values + @calls }

// The memory is checked between turns, so a run can take about this much more unseen.
fn Runner.overshoot(self) -> Int { bytes_per_step * @options.steps_per_turn }

// How many bytes too many there are. Calls get the overshoot on top, since a fresh machine could
// make that many and return from them within one turn, unseen.
fn Runner.excess(self) -> Int {
  @graph.bytes() + max(@paused_bytes - @overshoot(), 0) - @options.max_memory
}

// With this, a line is only given up once it has taken all that it needs, or clearly more than
// there is. So it isn't tried again in vain just because a small edit frees a little.
fn Runner.leeway(self) -> Int { @options.max_memory / leeway_share }

fn Runner.check_memory(edit self) {
  @graph.measure_cells()
  @is_full = @excess() > if @is_under_way() { @leeway() } else { 0 }
  if @is_full { @graph.start_survey() }
}

fn Runner.recover(edit self, tree: Tree, types: Types, until: Int) {
  if not @graph.go_on_surveying(tree, until) { return }
  @free_memory(tree, types)
  @check_memory()
}

fn Runner.free_memory(edit self, tree: Tree, types: Types) {
  usages = @usages()
  if @resumed.is_empty() and not @graph.rows.has_dropped() {
    count = count_over(usages.map(usage => usage.total()), @excess() - 1) else usages.size
    return @give_up(tree, types, usages, count)
  }

  // A filling frees nothing, so a line that's been resumed may take far more than it needs, and
  // its usage leaves most of that out. Only another line that takes more than all the rest is sure
  // to be the largest. And if dropped lines have left much behind, it may fit once that's freed.
  is_certain = usages.first() is some(largest)
    and @is_over_half(largest)
    and @left_behind <= @options.max_memory / spare_share
    and 2 * largest.total() > @graph.bytes() + @paused_bytes
    and not tree.may_reach(largest.line, line => @graph.line_node(line), @resumed)

  if is_certain { @give_up(tree, types, usages, 1) } else { @start_over(tree, types) }
}

// Gives up this many of the largest lines.
fn Runner.give_up(edit self, tree: Tree, types: Types, usages: [Usage], count: Size) {
  // Lines' calls don't add up as their values do, since they may come at different times.
  values = usages.map(usage => usage.values)
  enough = if @is_over_half(usages[0]) { some(1) } else { count_over(values, @half()) }
  largest = usages[..max(count, enough else usages.size)].map(usage => usage.line)
  holes = @graph.holes_behind(tree, largest)
  blame = Frozen.of(Blame { lines: Set.of(largest), holes, is_over_half: enough is not none })
  if @fresh_run is :started { @fresh_run = :failed(blame) }

  chosen = usages[..count]
  for usage in chosen {
    @given_up[usage.line] = Wait { blame, room: @room_to_retry(usage, blame.is_over_half) }
  }

  if chosen.any(usage => usage.values > 0) { return @start_over(tree, types) }

  // Calls can be freed by themselves, so the other lines needn't notice.
  for usage in chosen { @graph.give_up(usage.line) }
  @paused.retain((cell, _) => not @given_up.has(@graph.rows.line_of(cell)))
  @paused_bytes = @paused.map((_, thread) => thread.bytes()).sum()
}

// Returns none if the line has had all its chances.
fn Runner.room_to_retry(self, usage: Usage, needs_over_half: Bool) -> Int? {
  retries = @retries.get(usage.line) else 0
  if needs_over_half {
    return if retries == 0 { usage.total() + @options.max_memory / spare_share } else { none }
  }

  // The program may fit, once lines' calls no longer come at the same time.
  if retries < max_retries { 0 } else { none }
}

fn Runner.note_edit(edit self) {
  @retries.clear()
  if @fresh_run is :started { @fresh_run = :untried }
}

// Starts the lines that an edit may have helped.
fn Runner.retry_helped(edit self, is_helped: fn(Blame) -> Bool) {
  if @fresh_run is :failed(blame) and is_helped(blame) { @fresh_run = :untried }
  helped =
    @given_up.filter_map((line, wait) => if is_helped(wait.blame) { some(line) } else { none })
  for line in helped { @retry(line) }
}

// Gives a second chance to a line that there's now room for. The smallest goes first, so that one
// that turns out to be endless is the largest by the time that it fills the memory.
fn Runner.retry_smallest(edit self) {
  chances = @given_up.filter_map((line, wait) => wait.room.map(room => (room, line)))
  (room, line) = chances.min() else return
  if room > @left_behind - @excess() { return }
  @retries.increment(line)
  @retry(line)
}

// Calls that came together here may come at different times on a fresh machine.
fn Runner.may_fit_afresh(self) -> Bool {
  not @given_up.is_empty()
    and @fresh_run is :untried
    and not @given_up.any((_, wait) => wait.blame.is_over_half)
}

fn Runner.run_afresh(edit self, tree: Tree, types: Types) {
  @given_up.clear()
  @start_over_unsurveyed(tree, types)
  (@fresh_run, @turn_ends) = (:started, @graph.steps + @options.steps_per_turn)
}

fn Runner.retry(edit self, line: LineNumber) {
  _ = @given_up.swap_remove(line)
  @graph.take_back(line)
  @start_later(line)
}

fn Runner.start_later(edit self, line: LineNumber) {
  @edits.push_back(:line(line, @graph.line_node(line)))
}

// The lines that take any memory, largest first.
fn Runner.usages(self) -> List<Usage> {
  var usages = List.filled_by(@taken.size, line => Usage { line: u32(line), values: @taken[line] })
  for cell, thread in @paused { usages[@graph.rows.line_of(cell)].calls += thread.bytes() }
  usages.retain(usage => usage.total() > 0)
  usages.sort_by(usage => -usage.total())
  usages
}

// What the line would count for against the limit, if it were alone.
fn Runner.counted(self, usage: Usage) -> Int { usage.values + max(usage.calls - @overshoot(), 0) }

fn Runner.half(self) -> Int { @options.max_memory / 2 }

// Whether the line alone would fill a machine with half the limit.
fn Runner.is_over_half(self, usage: Usage) -> Bool {
  usage.values > @half() or @counted(usage) > @half() + @leeway() / 2
}

// How many of the first sizes it takes to come to more than `amount`, if they ever do.
fn count_over(sizes: [Int], amount: Int) -> Size? {
  var sum = 0
  for index, size in sizes {
    sum += size
    if sum > amount { return index + 1 }
  }

  none
}

// Drops what has been worked out, and leaves the lines to be started as on a fresh machine.
fn Runner.start_over(edit self, tree: Tree, types: Types) {
  @graph = Graph.after(Earlier { graph: @graph, tree, types }, @options.max_memory / kept_share)
  (@compiler, @thread) = (Compiler.new(), Thread.new())
  (@paused, @paused_bytes) = (Map(), 0)
  @taken.fill(0)
  @left_behind = 0
  @resumed.clear()
  @era += 1

  @edits.retain(next => next is :filling(_, _, _))
  for line in tree.order.lines {
    if @given_up.has(line) { @graph.give_up(line) } else { @start_later(line) }
  }
}

// With no line about to be given up, there's nothing new to keep. What an earlier survey found may
// have been dropped since.
fn Runner.start_over_unsurveyed(edit self, tree: Tree, types: Types) {
  @graph.start_survey()
  @start_over(tree, types)
}

// Whether the memory would be full with this many more bytes.
pub fn Runner.is_full_with(self, bytes: Int) -> Bool { @excess() + bytes > 0 }

// A runner for another tree of the same program. Every line has to be added to it, even one that
// was given up here.
pub fn Runner.emptied(self, tree: Tree) -> Runner {
  era = @era + 1
  Runner {
    graph: @graph.emptied(tree),
    era,
    first_era: era,
    options: @options,
    turn_ends: @turn_ends,
  }
}
