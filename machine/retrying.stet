// When a line that has been given up is started again.
//
// That's at once if an edit touches a line that's to blame, or fills a hole that is. Otherwise it's
// when the others are done, if they leave room for what it had taken.
//
// The last resort is to run the whole program a line at a time. If a machine with half the limit
// can finish it, then its values take at most half, and so do any one line's calls. So this
// finishes.
part of runner

// `chosen` is the first few of `usages`, which are being given up.
fn Runner.make_wait(edit self, tree: Tree, usages: [Usage], chosen: [Usage]) {
  @waitlist.count_failure(@excess())
  needs = chosen.map(usage => (usage.line, @needed_bytes(usage)))
  @waitlist.add(needs, Frozen.of(@blame(tree, usages, chosen)))
}

fn Runner.needed_bytes(self, usage: Usage) -> Int {
  @waitlist.needed_bytes(usage.line, @budget.counted_alone(usage))
}

// Blames as few lines as it can, so that edits to the others stay quick.
fn Runner.blame(self, tree: Tree, usages: [Usage], chosen: [Usage]) -> Blame {
  over_half = @count_over_half(usages)
  var count = max(chosen.size, over_half else usages.size)

  // The lines that one of these woke take nothing while they wait, so editing them frees no room.
  if chosen.any(usage => @needed_bytes(usage) > @budget.counted_alone(usage)) {
    totals = usages.map(usage => usage.total())
    count = max(count, count_over(totals, @budget.limit) else usages.size)
  }

  lines = usages[..count].map(usage => usage.line)
  holes = @graph.holes_behind(tree, lines)
  is_over_half = over_half is not none or @is_trial_over_half(usages)
  Blame { lines: Set.of(lines), holes, is_over_half }
}

// How many of the largest lines it takes to fill a machine with half the limit, if they'd be sure
// to. Lines' calls don't add up as their values do, since they may come at different times.
fn Runner.count_over_half(self, usages: [Usage]) -> Size? {
  half = @budget.halved()
  if half.is_too_small_for(usages[0]) { return 1 }
  count_over(usages.map(usage => usage.values), half.limit)
}

// Whether the line on trial, with one that it has woken, would fill a machine with half the limit.
fn Runner.is_trial_over_half(self, usages: [Usage]) -> Bool {
  line = @waitlist.line_on_trial() else return false
  both = usages.filter(usage => usage.line == line or usage.line == @graph.running.line)
  @budget.halved().is_past_peak(both)
}

// An edit ends the last resort, and the lines that it hadn't got to all start together.
fn Runner.note_edit(edit self) { @waitlist.note_edit(start => @edits.push_back(:line(start))) }

// Starts the lines that an edit may have helped.
fn Runner.retry_helped(edit self, is_helped: fn(Blame) -> Bool) {
  for line in @waitlist.take_helped(is_helped) { @retry(line) }
}

// Takes a run with no work left, and gives it some if a given-up line may fit. The smallest goes
// first, so that one that turns out to be endless is the largest by the time it fills the memory.
fn Runner.try_again(edit self, tree: Tree, types: Types) {
  (needed_bytes, line) = @waitlist.smallest() else return

  // No line is about to be given up, so starting over has nothing new to keep. What an earlier
  // survey found may have been dropped since.
  @graph.start_survey()

  if @should_free_leftovers(types.checker, needed_bytes) {
    @start_over(tree, types)

    // If there are other lines, this is called again once they're done.
    if @has_work() { return }
  }

  if needed_bytes <= @free_bytes() {
    @waitlist.start_trial(line, @free_bytes())
    @retry(line)
  } else if @waitlist.has_last_resort() {
    @start_last_resort(tree, types)
  }
}

// Whether to start over, in the hope of having this much memory free.
fn Runner.should_free_leftovers(self, checker: Checker, needed_bytes: Int) -> Bool {
  missing = needed_bytes - @free_bytes()
  if missing <= 0 or not @has_leftovers() { return false }

  // The last resort would start over anyway, and this way lines still take turns.
  @waitlist.has_last_resort() or @ledger.may_free(@graph, checker, missing)
}

// The lines that are done go first, since any of the others may turn out never to end.
fn Runner.start_last_resort(edit self, tree: Tree, types: Types) {
  lines = tree.order.lines.sorted_by(line => @graph.is_busy(line))
  @discard_run(tree, types)
  @waitlist.start_last_resort(lines.map(line => @start_of(line)))
}

// Takes a line that has just left the waitlist.
fn Runner.retry(edit self, line: LineNumber) {
  @graph.take_back(line)
  @start_later(line)
}
