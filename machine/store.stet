// The lists and texts of a run. Nothing is freed while the run lasts, since any saved variable may
// refer to it.

import ./lists { Lists }
import ./texts { Texts }

pub data Store { lists: Lists = Lists.new(), texts: Texts = Texts.new() }

// A store for another run of the same program.
pub fn Store.emptied(self) -> Store { Store { texts: @texts.emptied() } }

// An estimate of what the run has made.
pub fn Store.bytes(self) -> Int { @lists.bytes() + @texts.bytes() }
