// How much memory a run may take, and how it's counted. Every amount is in bytes.
import ./settings { Options }
import ./words { LineNumber }

// About the most memory that a step takes.
const most_bytes_per_step = 64

// A run that's under way may go this fraction of the limit over it.
const leeway_share = 16

// What's kept from an earlier run may take this fraction of the limit, on top of it.
const kept_share = 32

// What a line takes. Its calls are freed as they return, but its values stay for the whole run.
pub data Usage { line: LineNumber, values: Int, calls: Int = 0 }

pub fn Usage.total(self) -> Int { @values + @calls }

pub type Budget {
  // A run has to end within this.
  pub readonly limit: Int,
  // The memory is checked between turns, so a run can take about this much before it's seen.
  pub readonly one_turn: Int,
}

pub fn Budget.new(options: Options) -> Budget {
  Budget { limit: options.max_memory, one_turn: most_bytes_per_step * options.steps_per_turn }
}

// With this, a line is only given up once it has taken all that it needs, or clearly more than
// there is. So it isn't tried again in vain just because a small edit frees a little.
pub fn Budget.leeway(self) -> Int { @limit / leeway_share }

// The most that a run may take while it's under way.
pub fn Budget.peak(self) -> Int { @limit + @leeway() }

pub fn Budget.room_for_copies(self) -> Int { @limit / kept_share }

// That of a machine with half the memory. Whatever it could finish, this one has to.
pub fn Budget.halved(self) -> Budget { Budget { ..self, limit: @limit / 2 } }

// What counts against the limit. One turn's worth of calls is free, since a fresh machine could
// make that many and return from them unseen.
pub fn Budget.counted(self, values: Int, calls: Int) -> Int { values + max(calls - @one_turn, 0) }

// What the line would count for if it were alone.
pub fn Budget.counted_alone(self, usage: Usage) -> Int { @counted(usage.values, usage.calls) }

// Whether a run would be stopped on the way if these lines took this much at the same time.
pub fn Budget.is_past_peak(self, usages: [Usage]) -> Bool {
  usages.sum(usage => @counted_alone(usage)) > @peak()
}

// Whether the line couldn't finish even alone.
pub fn Budget.is_too_small_for(self, usage: Usage) -> Bool {
  usage.values > @limit or @is_past_peak([usage])
}

// How many of the first sizes it takes to come to more than `amount`, if they ever do.
pub fn count_over(sizes: [Int], amount: Int) -> Size? {
  var sum = 0
  for index, size in sizes {
    sum += size
    if sum > amount { return index + 1 }
  }

  none
}
