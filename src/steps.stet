// The work that searches have done. It's counted and not timed, so it's the same whenever they run.
// Looking at a node is one step.
pub type Steps { pub readonly count: Int = 0 }

pub fn Steps.new() -> Steps { Steps {} }

pub inline fn Steps.add(edit self, more: Int) { @count = @count.saturating_add(more) }
