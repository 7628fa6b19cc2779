// Words that come in runs of equal steps, as the values of an inner loop do.
import ./words { Word, unset }

// Beyond the first few, runs have to be this long on average, or a plain list would be smaller.
const free_runs = 32
const min_run = 16

const stride = 64

// A loop's first value is often unlike the rest, so it needn't be in step.
data Run { start: u32 = 0, first: Word = unset, second: Word = unset, step: Int = 0 }

// `landmarks` has the run that each multiple of `stride` is in.
data Earlier { runs: List<Run> = [], landmarks: List<u32> = [] }

// The last run has no end, so its owner keeps count of the words.
pub type Steps { last: Run = Run {}, latest: Word = unset, earlier: Box<Earlier>? = none }
  claim if @earlier is some(box) { box.value.lead_up_to(@last.start) } else { @last.start == 0 }

pub fn Steps.new() -> Steps { Steps {} }

// A word belongs to the last run that starts at or before it.
pub spec fn Steps.word_at(self, at: Int) -> Int {
  if at < @last.start and @earlier is some(box) { return word_in(box.value.runs, at) }
  @last.word_at(at)
}

// Whether it's ready for another word after this many.
pub spec fn Steps.ends_at(self, size: Int) -> Bool {
  (@last.start < size or @last.start == size == 0)
    and (size - @last.start <= 2 or @latest == @last.word_at(size - 1))
}

spec fn Steps.starts_as(self, other: Steps, size: Int) -> Bool {
  every at in 0..size { @word_at(at) == other.word_at(at) }
}

spec fn Steps.is_pushed(self, before: Steps, size: Int, word: Word) -> Bool {
  @starts_as(before, size) and @word_at(size) == word and @ends_at(size + 1)
}

// Returns none if the words have too many runs.
pub fn Steps.of(size: u32, word_at: fn(u32) -> Word) -> Steps? {
  claim if result is some(found) {
    found.ends_at(size) and every at in 0..size { found.word_at(at) == word_at(at) }
  }

  var steps = Steps {}
  for at in 0..size {
    if not steps.push(at, word_at(at), size) { return none }
  }

  steps
}

pub inline fn Steps.get(self, at: u32) -> Word {
  claim result == @word_at(at)

  if at >= @last.start { @last.get(at) } else { @get_earlier(at) }
}

// Adds a word at the end, if it's what the last run would have next.
pub inline fn Steps.go_on(edit self, size: u32, word: Word) -> Bool {
  proved require @ends_at(size)
  claim if result { @is_pushed(old self, size, word) } else { identical(self, old self) }

  is_next = word - @latest == @last.step and Int(size) - @last.start > 2
  if is_next { @latest = word }
  is_next
}

// Adds words that go on in steps of this size, if the last run does.
pub fn Steps.go_on_by(edit self, size: u32, step: Int, count: u32) -> Bool {
  proved require @ends_at(size)
  claim if result { @ends_at(size + count) } else { identical(self, old self) }
  claim @starts_as(old self, size)
  claim if result {
    every at in size..size + count { @word_at(at) == @word_at(at - 1) + step }
  }

  is_next = step == @last.step and Int(size) - @last.start > 2
  if is_next { @latest += step * count }
  is_next
}

// Returns false if the word can't be stored in steps. The first `size` words are then as they were.
pub fn Steps.put(edit self, size: u32, at: u32, word: Word) -> Bool {
  spec end = if result { max(size, at + 1) } else { size }

  proved require @ends_at(size)
  claim if result { @word_at(at) == word and @ends_at(end) }
  claim every other in 0..end {
    if other != at or not result {
      @word_at(other) == if other < size { (old self).word_at(other) } else { unset }
    }
  }

  if at == @last.start {
    @last.first = word
    return true
  }

  (at == size or (at == size + 1 and @push(size, unset, at))) and @push(at, word, at)
}

pub fn Steps.counts_from(self, size: u32) -> Word? {
  claim if result is some(first) {
    every at in 0..size { @word_at(at) == first + at }
  }

  is_counting = (size < 2 or @last.second == @last.first + 1) and (size < 3 or @last.step == 1)
  if @last.start == 0 and is_counting { @last.first } else { none }
}

// `planned` is the size that the number of runs has to suit.
fn Steps.push(edit self, size: u32, word: Word, planned: u32) -> Bool {
  proved require @ends_at(size)
  claim if result { @is_pushed(old self, size, word) } else { @starts_as(old self, size) }

  match size - @last.start {
    0 => @last.first = word
    1 => @last.second = word
    2 => (@last.step, @latest) = (word - @last.second, word)
    else => return @go_on(size, word) or @start_run(size, word, planned)
  }

  true
}

fn Steps.start_run(edit self, start: u32, first: Word, planned: u32) -> Bool {
  proved require @last.start < start
  claim if result { @is_pushed(old self, start, first) } else { @starts_as(old self, start) }

  if @earlier is none { @earlier = Box.of(Earlier {}) }
  edit box = @earlier else panic("it was just made")
  edit earlier = box.value
  if earlier.runs.size >= free_runs + planned / min_run { return false }

  earlier.landmarks.grow_to(Int(start).ceil_div(stride), u32(earlier.runs.size))
  earlier.runs.push(replace(edit @last, Run { start, first }))
  true
}

fn Steps.get_earlier(self, at: u32) -> Word {
  proved require at < @last.start
  claim result == @word_at(at)

  earlier = (@earlier else panic("the first run starts at 0")).value
  var run = Int(earlier.landmarks[at / stride])
  while earlier.runs.get(run + 1) is some(next) and next.start <= at { run += 1 }

  proof is_in_run(earlier.runs, run, at)
  earlier.runs[run].get(at)
}

inline fn Run.get(self, at: u32) -> Word {
  if at == @start { @first } else { @second + @step * (Int(at) - @start - 1) }
}

spec fn Run.word_at(self, at: Int) -> Int {
  if at == @start { @first } else { @second + @step * (at - @start - 1) }
}

spec fn word_in(runs: [Run], at: Int) -> Int {
  last = runs.last() else return unset
  if at >= last.start { last.word_at(at) } else { word_in(runs[..runs.size - 1], at) }
}

// Whether the runs are in order, and a search from a landmark can't start too late.
spec fn Earlier.lead_up_to(self, end: Int) -> Bool {
  every index, run in @runs {
    run.start < end and every before in 0..index { @runs[before].start < run.start }
  }
    and @landmarks.size == end.ceil_div(stride)
    and every index, run in @landmarks { run < @runs.size and @runs[run].start <= index * stride }
}

proof fn is_in_run(runs: [Run], run: Int, at: Int) {
  require 0 <= run < runs.size and runs[run].start <= at
  require every later in run + 1..runs.size { at < runs[later].start }
  claim word_in(runs, at) == runs[run].word_at(at)

  if run < runs.size - 1 { is_in_run(runs[..runs.size - 1], run, at) }
}
