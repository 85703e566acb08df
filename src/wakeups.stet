// What each task waits on. A method that changes shared state wakes the tasks that it may unblock.
import tasks

pub const sender = tasks.Notify.new()
pub const consumer = tasks.Notify.new()
pub const answers = tasks.Notify.new()
const helpers = tasks.Notify.new()
const producers = tasks.Notify.new()

// Each producer has its own, so that a batch wakes only those whose messages it took.
pub fn producer(position: Size) -> tasks.Notify { producers.derive(position) }

// Tasks switch only at waits, so no other task runs during `step`.
pub fn without_waiting<R: Owned>(step: nonblocking fn() -> R) -> R { step() }

shared port Work = Progress { finish, has_finished }

type Progress { is_done: Bool = false }

fn Progress.finish(edit self) {
  @is_done = true
  helpers.wake_all()
}

fn Progress.has_finished(self) -> Bool { @is_done }

// Runs `helper` beside `work`, and cancels it when `work` returns. Unlike with `tasks.cancel_when`,
// a cancel of the caller only reaches `work`.
pub fn with_helper<R: Owned>(work: fn() -> R, helper: concurrent fn()) -> R {
  (outcome, _) = with Work = Progress {} {
    tasks.all(
      () => {
        result = work()
        Work.finish()
        result
      },
      () => tasks.uncanceled(forever, () => {
        _ = tasks.cancel_when(() => helpers.wait_until(() => Work.has_finished()), helper)
      }),
    )
  }

  outcome
}
