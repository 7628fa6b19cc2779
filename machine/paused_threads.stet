// The threads that stopped partway through their cells, and the memory that their calls take.
import ./interpreter { Thread }
import ./words { Cell }

pub type PausedThreads {
  pub readonly threads: Map<Cell, Thread> = Map(),
  pub readonly bytes: Int = 0,
}

pub fn PausedThreads.new() -> PausedThreads { PausedThreads {} }

pub fn PausedThreads.is_empty(self) -> Bool { @threads.is_empty() }

// Most runs have none, and then this saves hashing the cell.
pub inline fn PausedThreads.has(self, cell: Cell) -> Bool { not @is_empty() and @threads.has(cell) }

pub inline fn PausedThreads.add(edit self, cell: Cell, take thread: Thread) {
  @bytes += thread.bytes()
  @threads[cell] = thread
}

pub fn PausedThreads.remove(edit self, cell: Cell) -> Thread {
  thread = @threads.swap_remove(cell) else panic("the cell was paused")
  @bytes -= thread.bytes()
  thread
}

pub fn PausedThreads.retain(edit self, is_wanted: fn(Cell) -> Bool) {
  @threads.retain((cell, _) => is_wanted(cell))
  @bytes = @threads.map((_, thread) => thread.bytes()).sum()
}
