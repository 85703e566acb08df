// What each task waits on, and a way to rule a wait out. A method that changes shared state wakes
// the tasks that it may unblock.
import tasks

pub const sender = tasks.Notify.new()
pub const consumer = tasks.Notify.new()
pub const notices = tasks.Notify.new()
pub const side_task = tasks.Notify.new()
const producers = tasks.Notify.new()

// Each producer has its own, so that a batch wakes only those whose messages it took.
pub fn producer(position: Size) -> tasks.Notify { producers.derive(position) }

// Tasks switch only at waits, so no other task runs during `step`.
pub fn without_waiting<R: Owned>(step: nonblocking fn() -> R) -> R { step() }
