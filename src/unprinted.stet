// Holds the answers to the operator's signals until they're printed, so that a stalled standard
// error doesn't hold up the next change.
import ./side_task
import ./wakeups

// Memory mustn't grow with periods, and no period's report may be dropped, so signals wait for
// room.
const capacity = 1000

pub type Answer =
  | interim(Text)  // A report so far, which a later one makes out of date.
  | lasting(Text)

fn Answer.text(self) -> Text {
  match self {
    :interim(text) | :lasting(text) => text
  }
}

pub shared port Unprinted = AnswerQueue { add, take_oldest, close, is_full, is_idle }

pub type AnswerQueue { answers: Deque<Answer> = Deque(), is_closed: Bool = false }

pub fn AnswerQueue.new() -> AnswerQueue { AnswerQueue {} }

pub fn AnswerQueue.add(edit self, take answer: Answer) {
  // This keeps a monitor that asks for reports from using up the room for changes.
  if answer is :interim(_) and @answers.last() is some(:interim(_)) { _ = @answers.pop_back() }
  @answers.push_back(answer)
  wakeups.answers.wake_all()
}

pub fn AnswerQueue.take_oldest(edit self) -> Answer? {
  wakeups.answers.wake_all()
  @answers.pop_front()
}

pub fn AnswerQueue.close(edit self) {
  @is_closed = true
  wakeups.answers.wake_all()
}

pub fn AnswerQueue.is_full(self) -> Bool { @answers.size >= capacity }

pub fn AnswerQueue.is_idle(self) -> Bool { @answers.is_empty() and not @is_closed }

// Queues an answer, and then waits for room for the next. A cancel ends only the wait.
pub fn queue(take answer: Answer) {
  Unprinted.add(answer)
  _ = wakeups.answers.wait_until(() => not Unprinted.is_full())
}

fn print_until_closed(print: fn(Str)) {
  while wakeups.answers.wait_until(() => not Unprinted.is_idle())
      and Unprinted.take_oldest() is some(answer) {
    print(answer.text())
  }
}

// Runs `work`, and returns its result once each answer that it queued has been printed, in order.
// A cancel only reaches `work`.
pub fn with_printer<R: Owned>(print: concurrent fn(Str), work: fn() -> R) -> R {
  side_task.run(work, () => Unprinted.close(), () => print_until_closed(print))
}
