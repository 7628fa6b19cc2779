// When a line that has been given up is started again.
//
// That's at once if an edit touches a line that's to blame, or fills a hole that is. Otherwise it's
// when the others are done, if they leave room for what it had taken.
//
// The last resort is to run the whole program a line at a time. If a machine with half the limit
// can finish it, then its values take at most half, and so do any one line's calls. So this
// finishes.
part of runner

// The lines that filled the memory. They'd do so again, unless one of them is dropped or one of
// these holes is filled. `is_over_half` is set if no machine with half the limit could finish them.
data Blame { lines: Set<LineNumber>, holes: Set<HoleId>, is_over_half: Bool }

// A line that has been given up waits for an edit to what's blamed, or for this much free memory
// when the others are done.
data Wait { blame: Frozen<Blame>, room: Int }

// A line that's being tried by itself, and the memory that was free when it started.
data Trial { line: LineNumber, room: Int }

// `added` is what the latest of a line's failed trials took, with the lines that it woke.
data Failures { count: Int = 0, added: Int = 0 }

// A failure counts until there's an edit to what's blamed.
type LastResort = untried | started | failed(Frozen<Blame>)

// `chosen` is the first few of `usages`, which are being given up.
fn Runner.make_wait(edit self, tree: Tree, usages: [Usage], chosen: [Usage]) {
  if @trial is some(trial) {
    added = trial.room + @excess()
    edit failures = @failures.get_or_insert(trial.line, Failures {})
    failures = Failures { count: failures.count + 1, added }
  }

  blame = Frozen.of(@blame(tree, usages, chosen))
  if @last_resort is :started { @last_resort = :failed(blame) }
  for usage in chosen {
    @given_up[usage.line] = Wait { blame, room: @room_to_retry(usage) }
  }

  @trial = none
}

// A line may fit only while those that need it wait, and would then be tried for ever. So it needs
// room for them too once it has failed twice. The first time may have got one of them given up.
fn Runner.room_to_retry(self, usage: Usage) -> Int {
  failures = @failures.get(usage.line) else Failures {}
  max(@budget.counted_alone(usage), if failures.count >= 2 { failures.added } else { 0 })
}

// Blames as few lines as it can, so that edits to the others stay quick.
fn Runner.blame(self, tree: Tree, usages: [Usage], chosen: [Usage]) -> Blame {
  // Lines' calls don't add up as their values do, since they may come at different times.
  (values, half) = (usages.map(usage => usage.values), @budget.halved())
  over_half = if half.is_too_small_for(usages[0]) {
    some(1)
  } else {
    count_over(values, half.limit)
  }

  var count = max(chosen.size, over_half else usages.size)

  // The lines that one of these woke take nothing while they wait, so editing them frees no room.
  if chosen.any(usage => @room_to_retry(usage) > @budget.counted_alone(usage)) {
    totals = usages.map(usage => usage.total())
    count = max(count, count_over(totals, @budget.limit) else usages.size)
  }

  lines = usages[..count].map(usage => usage.line)
  holes = @graph.holes_behind(tree, lines)
  is_over_half = over_half is not none or @is_trial_over_half(usages)
  Blame { lines: Set.of(lines), holes, is_over_half }
}

// Whether the line on trial, with one that it has woken, would fill a machine with half the limit.
fn Runner.is_trial_over_half(self, usages: [Usage]) -> Bool {
  trial = @trial else return false
  both = usages.filter(usage => usage.line == trial.line or usage.line == @graph.running.line)
  @budget.halved().is_past_peak(both)
}

// What was tried before an edit says nothing of the program after it.
fn Runner.note_edit(edit self) {
  @trial = none
  @failures.clear()
  while @unstarted.pop_front() is some(next) { @edits.push_back(next) }
  if @last_resort is :started { @last_resort = :untried }
}

// Starts the lines that an edit may have helped.
fn Runner.retry_helped(edit self, is_helped: fn(Blame) -> Bool) {
  if @last_resort is :failed(blame) and is_helped(blame) { @last_resort = :untried }
  helped =
    @given_up.filter_map((line, wait) => if is_helped(wait.blame) { some(line) } else { none })
  for line in helped { @retry(line) }
}

// Takes a run with no work left, and gives it some if a given-up line may fit. The smallest goes
// first, so that one that turns out to be endless is the largest by the time it fills the memory.
fn Runner.try_again(edit self, tree: Tree, types: Types) {
  if not @unstarted.is_empty() { return }

  (needed, line) = @given_up.map((line, wait) => (wait.room, line)).min() else return
  has_last_resort =
    @last_resort is :untried and not @given_up.any((_, wait) => wait.blame.is_over_half)
  if needed > @room()
      and @has_leftovers()
      and (has_last_resort or @ledger.may_free(@graph, types.checker, needed - @room())) {
    @start_over_unsurveyed(tree, types)
    if @has_work() { return }
  }

  if needed <= @room() {
    @trial = Trial { line, room: @room() }
    @retry(line)
  } else if has_last_resort {
    @start_one_by_one(tree, types)
  }
}

// The lines that are done go first, since any of the others may turn out never to end.
fn Runner.start_one_by_one(edit self, tree: Tree, types: Types) {
  lines = tree.order.lines.sorted_by(line => @graph.is_busy(line))
  @given_up.clear()
  @start_over_unsurveyed(tree, types)
  @edits.clear()
  for line in lines { @unstarted.push_back(:line(line, @graph.line_node(line))) }
  @last_resort = :started
}

fn Runner.room(self) -> Int { -@excess() }

fn Runner.retry(edit self, line: LineNumber) {
  _ = @given_up.swap_remove(line)
  @graph.take_back(line)
  @start_later(line)
}
