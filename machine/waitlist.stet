// The lines that have been given up, what each is waiting for, and what's being done to bring them
// back. The runner reports each event here, and retrying.stet acts on what it finds.
import ./tree { HoleId }
import ./words { LineNumber, NodeId }

// The lines that filled the memory. They'd do so again, unless one of them is dropped or one of
// these holes is filled. `is_over_half` is set if no machine with half the limit could finish them.
pub data Blame { lines: Set<LineNumber>, holes: Set<HoleId>, is_over_half: Bool }

// A line that has been given up waits for an edit to what's blamed, or for enough free memory when
// the others are done.
data Wait { blame: Frozen<Blame>, needed_bytes: Int }

// A line to start, and its root as of now. An edit may drop that root before the line's turn comes.
pub data Start { line: LineNumber, root: NodeId }

// `free_bytes` is how much memory was free when the line started.
data Trial { line: LineNumber, free_bytes: Int }

// What's being tried. It ends at an edit, or when the run starts over.
type Attempt =
  | nothing
  // One line, after the others were done. It also ends when any line is given up.
  | trial(Trial)
  // The whole program, a line at a time. These have still to be started.
  | last_resort(Deque<Start>)

// `added_bytes` is what the latest of a line's failed trials took, with the lines that it woke.
data Failures { count: Int = 0, added_bytes: Int = 0 }

pub type Waitlist {
  waits: Map<LineNumber, Wait> = Map(),
  attempt: Attempt = :nothing,
  // The trials that have filled the memory since the last edit.
  failures: Map<LineNumber, Failures> = Map(),
  // Set from when the last resort fills the memory until there's an edit to what was blamed.
  last_resort_blame: Frozen<Blame>? = none,
}

pub fn Waitlist.new() -> Waitlist { Waitlist {} }

pub fn Waitlist.is_empty(self) -> Bool { @waits.is_empty() }

pub fn Waitlist.has(self, line: LineNumber) -> Bool { @waits.has(line) }

pub inline fn Waitlist.remove(edit self, line: LineNumber) { _ = @waits.swap_remove(line) }

// The least memory that any line is waiting for, and that line.
pub fn Waitlist.smallest(self) -> (Int, LineNumber)? {
  @waits.map((line, wait) => (wait.needed_bytes, line)).min()
}

// Adds the lines that are given up together, each with the memory that it's to wait for.
pub fn Waitlist.add(edit self, needs: [(LineNumber, Int)], blame: Frozen<Blame>) {
  for (line, needed_bytes) in needs { @waits[line] = Wait { blame, needed_bytes } }
  match @attempt {
    :nothing => {}
    :trial(_) => @attempt = :nothing
    :last_resort(_) => if @last_resort_blame is none { @last_resort_blame = blame }
  }
}

// Removes and returns the lines that an edit may have helped. If it may have helped the last
// resort, that can be tried again too.
pub fn Waitlist.take_helped(edit self, is_helped: fn(Blame) -> Bool) -> List<LineNumber> {
  if @last_resort_blame is some(blame) and is_helped(blame) { @last_resort_blame = none }
  helped = @waits.filter_map((line, wait) => if is_helped(wait.blame) { some(line) } else { none })
  for line in helped { @remove(line) }
  helped
}

// What was tried before an edit says nothing of the program after it. Passes on each line that the
// last resort had still to start.
pub inline fn Waitlist.note_edit(edit self, start: fn(Start)) {
  while @take_unstarted() is some(next) { start(next) }
  @end_attempt()
  @failures.clear()
}

pub fn Waitlist.end_attempt(edit self) { @attempt = :nothing }

pub fn Waitlist.start_trial(edit self, line: LineNumber, free_bytes: Int) {
  @remove(line)
  @attempt = :trial(Trial { line, free_bytes })
}

pub fn Waitlist.line_on_trial(self) -> LineNumber? {
  if @attempt is :trial(trial) { trial.line } else { none }
}

// If a line is on trial, notes that it has filled the memory, to this many bytes over the limit.
pub fn Waitlist.count_failure(edit self, excess: Int) {
  :trial(trial) = @attempt else return
  edit failures = @failures.get_or_insert(trial.line, Failures {})
  failures = Failures { count: failures.count + 1, added_bytes: trial.free_bytes + excess }
}

// The memory that a line has to wait for, if it has taken `own_bytes`.
//
// A line may fit only while those that need it wait, and would then be tried for ever. So it needs
// room for them too once it has failed twice. The first time may have got one of them given up.
pub fn Waitlist.needed_bytes(self, line: LineNumber, own_bytes: Int) -> Int {
  failures = @failures.get(line) else Failures {}
  if failures.count >= 2 { max(own_bytes, failures.added_bytes) } else { own_bytes }
}

// Whether the last resort may finish the program: it hasn't failed, and the program isn't known to
// need over half the memory.
pub fn Waitlist.has_last_resort(self) -> Bool {
  @last_resort_blame is none and not @waits.any((_, wait) => wait.blame.is_over_half)
}

// Takes all the program's lines, in the order to start them. None of them counts as given up.
pub fn Waitlist.start_last_resort(edit self, starts: [Start]) {
  var unstarted = Deque<Start>()
  for start in starts { unstarted.push_back(start) }
  @waits.clear()
  @attempt = :last_resort(unstarted)
}

pub fn Waitlist.has_unstarted(self) -> Bool {
  @attempt is :last_resort(unstarted) and not unstarted.is_empty()
}

// The next line for the last resort to start.
pub inline fn Waitlist.take_unstarted(edit self) -> Start? {
  if edit @attempt is :last_resort(unstarted) { unstarted.pop_front() } else { none }
}
