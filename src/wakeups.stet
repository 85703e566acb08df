// What each task waits on. A method that changes shared state wakes the tasks that it may unblock.
import tasks

pub const sender = tasks.Notify.new()
pub const consumer = tasks.Notify.new()
pub const producers = tasks.Notify.new()
