// Runs some work with a second task beside it. A cancel of the caller, as at a stop signal, only
// reaches the work, so the side task can finish what the work has left for it.
import tasks
import ./wakeups

// Runs `work` and then `mark_end`, which has to make `side` return in the end. Returns the result
// of `work` once it has. If `side` fails, `work` is canceled.
pub fn run<R: Owned, E>(work: fn() -> R, mark_end: fn(), side: concurrent fn() fails E) -> R {
  (outcome, _) = tasks.all(
    () => {
      result = work()
      mark_end()
      result
    },
    () => tasks.uncanceled(forever, side),
  )

  outcome
}

shared port Work = Progress { finish, has_finished }

type Progress { is_done: Bool = false }

fn Progress.finish(edit self) {
  @is_done = true
  wakeups.side_task.wake_all()
}

fn Progress.has_finished(self) -> Bool { @is_done }

fn wait_for_work() { _ = wakeups.side_task.wait_until(() => Work.has_finished()) }

// This is `run` for a side task that never returns by itself. It's canceled when `work` returns.
pub fn run_during<R: Owned>(work: fn() -> R, side: concurrent fn()) -> R {
  with Work = Progress {} {
    run(work, () => Work.finish(), () => tasks.cancel_when(wait_for_work, side))
  }
}
