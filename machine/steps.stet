// Words that come in runs of equal steps, as the values of an inner loop do.
import ./words { Word, unset }

// Beyond the first few, runs have to be this long on average, or a plain list would be smaller.
const free_runs = 32
const min_run = 16

const stride = 64

// A loop's first value is often unlike the rest, so it needn't be in step.
data Run { start: u32 = 0, first: Word = unset, second: Word = unset, step: Int = 0 }

// `landmarks` has the run that each multiple of `stride` is in.
data Earlier { runs: List<Run> = [], landmarks: List<u32> = [] }

// The last run has no end, so its owner keeps count of the words.
pub type Steps { last: Run = Run {}, latest: Word = unset, earlier: Box<Earlier>? = none }

pub fn Steps.new() -> Steps { Steps {} }

// Returns none if the words have too many runs.
pub fn Steps.of(size: u32, word_at: fn(u32) -> Word) -> Steps? {
  var steps = Steps {}
  for at in 0..size {
    if not steps.push(at, word_at(at), size) { return none }
  }

  steps
}

pub inline fn Steps.get(self, at: u32) -> Word {
  if at >= @last.start { @last.get(at) } else { @get_earlier(at) }
}

// Adds a word at the end, if it's what the last run would have next.
pub inline fn Steps.go_on(edit self, size: u32, word: Word) -> Bool {
  is_next = word - @latest == @last.step and Int(size) - @last.start > 2
  if is_next { @latest = word }
  is_next
}

// Adds words that go on in steps of this size, if the last run does.
pub fn Steps.go_on_by(edit self, size: u32, step: Int, count: u32) -> Bool {
  is_next = step == @last.step and Int(size) - @last.start > 2
  if is_next { @latest += step * count }
  is_next
}

// Returns false if the word can't be stored in steps. The first `size` words are then as they were.
pub fn Steps.put(edit self, size: u32, at: u32, word: Word) -> Bool {
  if at == @last.start {
    @last.first = word
    return true
  }

  (at == size or (at == size + 1 and @push(size, unset, at))) and @push(at, word, at)
}

pub fn Steps.counts_from(self, size: u32) -> Word? {
  is_counting = (size < 2 or @last.second == @last.first + 1) and (size < 3 or @last.step == 1)
  if @last.start == 0 and is_counting { @last.first } else { none }
}

// `planned` is the size that the number of runs has to suit.
fn Steps.push(edit self, size: u32, word: Word, planned: u32) -> Bool {
  match size - @last.start {
    0 => @last.first = word
    1 => @last.second = word
    2 => (@last.step, @latest) = (word - @last.second, word)
    else => return @go_on(size, word) or @start_run(size, word, planned)
  }

  true
}

fn Steps.start_run(edit self, start: u32, first: Word, planned: u32) -> Bool {
  if @earlier is none { @earlier = Box.of(Earlier {}) }
  edit box = @earlier else panic("it was just made")
  edit earlier = box.value
  if earlier.runs.size >= free_runs + planned / min_run { return false }

  earlier.landmarks.grow_to(Int(start).ceil_div(stride), u32(earlier.runs.size))
  earlier.runs.push(replace(edit @last, Run { start, first }))
  true
}

fn Steps.get_earlier(self, at: u32) -> Word {
  earlier = (@earlier else panic("the first run starts at 0")).value
  var run = Int(earlier.landmarks[at / stride])
  while earlier.runs.get(run + 1) is some(next) and next.start <= at { run += 1 }
  earlier.runs[run].get(at)
}

inline fn Run.get(self, at: u32) -> Word {
  if at == @start { @first } else { @second + @step * (Int(at) - @start - 1) }
}
